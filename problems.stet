// Why the register refuses a call. A call that's refused changes nothing.

import ./spans { Time }

pub type Problem = invalid_time | clock_runs_backward(Time)

pub Problem is Shown {
  fn text(self) -> Text {
    match self {
      :invalid_time => "a time has to be in the years 1000 to 9999"
      :clock_runs_backward(time) =>
        "the clock check at {Moment.from_seconds(time)} contradicts an earlier one"
    }
  }
}
