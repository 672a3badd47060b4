// Runs a camera a second at a time, and gives the register an honest log of it. The times that come
// back are compared with what really happened, so no rule for choosing them is repeated here.

import ../camtrap { Card, Frame, Register }
import ../clock { ClockCheck }
import ../spans { Span }
import ../tags { Agreement }

type Seconds = Int where 1 <= it <= 8
type Jump = Int where -12 <= it <= 12

// What interrupts the camera. Each but the first puts it out of action for a while.
type Event =
  | clock_is_moved(Jump)
  | clock_runs_on(Seconds)
  | clock_stands_still(Seconds)
  | clock_resets(Seconds)

data Field {
  now: Int = 100,
  shown: Int = 100,
  // The true time and the stamp of each photograph.
  photos: List<(Int, Int)> = [],
  outages: List<Span> = [],
  checks: List<ClockCheck> = [],
}

// The camera takes a photograph in every second that it works.
fn Field.watch(edit self, seconds: Seconds) {
  for _ in 0..seconds {
    @photos.push((@now, @shown))
    @now += 1
    @shown += 1
  }
}

fn Field.interrupt(edit self, event: Event) {
  (lost, shown) = match event {
    :clock_is_moved(by) => (0, @shown + by)
    :clock_runs_on(seconds) => (Int(seconds), @shown + seconds)
    :clock_stands_still(seconds) => (Int(seconds), @shown)
    :clock_resets(seconds) => (Int(seconds), 0)
  }

  if lost > 0 { @outages.push(Span { start: @now, end: @now + lost }) }
  @now += lost
  @shown = shown
  @checks.push(ClockCheck { actual: @now, shown, was_set: event is not :clock_runs_on(_) })
}

test "a photograph gets a time at which the working camera really showed its stamp" (
  first: Seconds,
  rest: List<(Event, Seconds)>,
) {
  var field = Field {}
  field.watch(first)
  for (event, seconds) in rest {
    field.interrupt(event)
    field.watch(seconds)
  }

  var register = Register()
  frames = field.photos.map(((time, stamp)) => Frame { id: "{time}", stamp })
  _ = register.upload(Card { camera: "oak", span: Span { start: 100, end: field.now }, frames })
  register.set_outages("oak", field.outages)
  register.set_clock_checks("oak", field.checks)

  // So a stamp that only one photograph has gets exactly its true time.
  found = register.needs_opinion(Agreement { min_votes: 1, min_percent: 100 })
  times = Map.of(found, each => (copy each.photo, each.time))
  for frame in frames { expect field.photos.has((times[frame.id], frame.stamp)) }

  // A wrong time is always marked, and a stamp that only one photograph has never is.
  stamps = Map.of(frames, frame => (copy frame.id, frame.stamp))
  for each in found {
    expect each.is_in_doubt or each.photo == "{each.time}"
    expect each.is_in_doubt == (frames.count(frame => frame.stamp == stamps[each.photo]) > 1)
  }
}
