// Why the register refuses a call. A call that's refused changes nothing.

import ./spans { Span, Time }

pub type Problem =
  | empty_name
  | empty_list
  | invalid_time
  | invalid_span
  // It holds the dates of the card that's in the way.
  | card_overlaps(Span)
  | card_shares_no_photo
  | unknown_card
  | photo_conflict(Text)
  | unknown_photo(Text)
  | clock_runs_backward(Time)
  | clock_drifts_too_far(Time)
  | invalid_agreement
  | invalid_quiet_gap
  | alias_conflict(Text)
  // It holds the name in the middle of the chain.
  | alias_chain(Text)

pub Problem is Shown {
  fn text(self) -> Text {
    match self {
      :empty_name => "a name or an id can't be empty"
      :empty_list => "a list of species or photographs can't be empty"
      :invalid_time => "a time has to be in the years 1000 to 9999"
      :invalid_span => "a span has to end after it starts, and be in the years 1000 to 9999"
      :card_overlaps(other) =>
        "the camera held another card from {date(other.start)} to {date(other.end)}"
      :card_shares_no_photo =>
        "the camera already has a card with those dates, and this one shares no photograph with it"
      :unknown_card => "the camera has no card with those dates"
      :photo_conflict(id) => "photograph {id} already has another card or another stamp"
      :unknown_photo(id) => "photograph {id} isn't on any card"
      :clock_runs_backward(time) => "the clock check at {date(time)} contradicts an earlier one"
      :clock_drifts_too_far(time) =>
        "by the check at {date(time)}, the clock has gained or lost more than an hour plus a tenth "
          + "of the time since the one before"
      :invalid_agreement => "agreement needs at least 1 vote, and from 51 to 100 percent"
      :invalid_quiet_gap => "the quiet gap has to be more than zero"
      :alias_conflict(name) => "\"{name}\" can't count as two different names"
      :alias_chain(name) => "a name counts as \"{name}\", so that can't count as another"
    }
  }
}

export fn Problem.message(self) -> Text { "{self}" }

fn date(time: Int) -> Moment { Moment.from_seconds(time) }
