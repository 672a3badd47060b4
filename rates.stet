// Visits per working camera day.

part rates_laws

import ./camera { Camera }
import ./spans { Span }
import ./visits { Visit }

const seconds_per_day = 86_400.0

pub data SpeciesRate { species: Text, visits: Int, per_day: F64 }

// What one camera saw in a period, or what all of them did.
pub data Tally {
  working_seconds: Int,
  working_days: F64,
  // Those that visited in the period, in order of name.
  species: List<SpeciesRate>,
  // Visits at any date that no period counts, since they have no photograph in working time. They
  // often mean that a clock check is missing.
  uncounted_visits: Int,
  // Of the visits that count in the period, those with any photograph whose time is in doubt, even
  // one outside the period.
  visits_in_doubt: Int,
  // Photographs from the period's working time that need another opinion, so the rates may change.
  waiting: Int,
}

pub data CameraTally { camera: Text, tally: Tally }

pub data Rates {
  // Every camera that has a card, in order of name.
  cameras: List<CameraTally>,
  // All the visits over all the working days, including those of cameras that saw nothing.
  overall: Tally,
  // Every camera that has an outage or a clock check and no card, in order of name, whatever the
  // period. Its card may be still to come, or its name may be misspelled.
  cameras_with_no_card: List<Text>,
}

// A visit counts at one moment, so that it's never counted in two periods that don't overlap.
fn counted_at(visit: Visit) -> Int? { visit.shots.first_where(shot => shot.in_working_time)?.time }

// Whether the visit's first photograph in working time is in the period.
spec fn counts_in(visit: Visit, period: Span) -> Bool {
  any at, shot in visit.shots {
    shot.in_working_time
      and period.has(shot.time)
      and every i in 0..at { not visit.shots[i].in_working_time }
  }
}

// With no camera, these three cover all of them.
spec fn visit_count(visits: [Visit], camera: Text?, species: Text, period: Span) -> Int {
  visits.count(
    visit => is_at(visit, camera) and visit.species == species and counts_in(visit, period)
  )
}

spec fn uncounted_count(visits: [Visit], camera: Text?) -> Int {
  visits.count(visit => is_at(visit, camera) and not visit.shots.any(shot => shot.in_working_time))
}

spec fn in_doubt_count(visits: [Visit], camera: Text?, period: Span) -> Int {
  visits.count(visit => is_at(visit, camera) and counts_in_doubt(visit, period))
}

spec fn counts_in_doubt(visit: Visit, period: Span) -> Bool {
  counts_in(visit, period) and any shot in visit.shots { shot.is_in_doubt }
}

spec fn is_at(visit: Visit, camera: Text?) -> Bool { camera is none or camera == visit.camera }

data Counts { visits: Map<Text, Int> = Map(), uncounted: Int = 0, in_doubt: Int = 0 }

spec fn Counts.are_of(self, visits: [Visit], camera: Text?, period: Span) -> Bool {
  @uncounted == uncounted_count(visits, camera)
    and @in_doubt == in_doubt_count(visits, camera, period)
    and every species: Text {
      count = visit_count(visits, camera, species, period)
      (@visits.get(species) else 0) == count and @visits.has(species) == (count > 0)
    }
}

// Each species that visited has one row, with just its own visits, and no other species has any.
spec fn Tally.has_true_counts(self, visits: [Visit], camera: Text?, period: Span) -> Bool {
  @uncounted_visits == uncounted_count(visits, camera)
    and @visits_in_doubt == in_doubt_count(visits, camera, period)
    and (every rate in @species {
      rate.visits == visit_count(visits, camera, rate.species, period)
    })
    and every name: Text {
      @species.count(rate => rate.species == name)
        == Int(visit_count(visits, camera, name, period) > 0)
    }
}

pub spec fn Rates.has_true_counts(self, visits: [Visit], period: Span) -> Bool {
  @overall.has_true_counts(visits, none, period)
    and every row in @cameras { row.tally.has_true_counts(visits, row.camera, period) }
}

// Every camera that has a card has one row, and no other has any.
pub spec fn are_rows_for(rows: [CameraTally], cameras: Map<Text, Camera>) -> Bool {
  every name: Text {
    rows.count(row => row.camera == name)
      == Int(cameras.get(name) is some(camera) and not camera.cards.is_empty())
  }
}

// Every camera that has a log and no card is named once, and no other is.
pub spec fn are_those_with_no_card(names: [Text], cameras: Map<Text, Camera>) -> Bool {
  names.is_sorted() and every name: Text {
    names.count(each => each == name)
      == Int(cameras.get(name) is some(camera) and camera.cards.is_empty() and camera.has_log())
  }
}

fn Counts.add(edit self, visit: Visit, period: Span) {
  claim @uncounted == old @uncounted + Int(not visit.shots.any(shot => shot.in_working_time))
  claim @in_doubt == old @in_doubt + Int(counts_in_doubt(visit, period))
  claim every species: Text {
    @visits.get(species)
      == if species == visit.species and counts_in(visit, period) {
        min(((old @visits).get(species) else 0) + 1, Int.max_value())
      } else {
        (old @visits).get(species)
      }
  }

  match counted_at(visit) {
    some(time) => if period.has(time) {
      @visits.increment(visit.species)
      if visit.shots.any(shot => shot.is_in_doubt) { @in_doubt += 1 }
    }
    none => @uncounted += 1
  }
}

// Each rate is its visits over the working days, which are never none.
pub spec fn Tally.has_true_rates(self) -> Bool {
  identical(@working_days, F64(@working_seconds) / 86_400.0) and every rate in @species {
    @working_seconds > 0 and is_daily_rate(rate.per_day, rate.visits, @working_seconds)
  }
}

spec fn is_daily_rate(per_day: F64, visits: Int, seconds: Int) -> Bool {
  opaque
  per_day.is_finite() and per_day == F64(visits) / (F64(seconds) / 86_400.0)
}

fn days(seconds: Int) -> F64 { F64(seconds) / seconds_per_day }

fn daily_rate(visits: Int, seconds: Int) -> F64 {
  claim if 0 <= visits <= 1 << 56 and seconds > 0 { is_daily_rate(result, visits, seconds) }

  F64(visits) / days(seconds)
}

fn Counts.tally(self, working_seconds: Int, waiting: Int) -> Tally {
  proved require every _, count in @visits { 0 <= count <= 1 << 56 and working_seconds > 0 }
  claim result.has_true_rates()
  claim result.working_seconds == working_seconds and result.uncounted_visits == @uncounted
  claim result.visits_in_doubt == @in_doubt and result.waiting == waiting
  claim every rate in result.species { @visits.get(rate.species) == rate.visits }
  claim every name: Text {
    result.species.count(rate => rate.species == name) == Int(@visits.has(name))
  }

  var rates = @visits.map((species, visits) => SpeciesRate {
    species,
    visits,
    per_day: daily_rate(visits, working_seconds),
  })

  rates.sort_by(rate => rate.species[..])
  Tally {
    working_seconds,
    working_days: days(working_seconds),
    species: rates,
    uncounted_visits: @uncounted,
    visits_in_doubt: @in_doubt,
    waiting,
  }
}

// Each camera is credited with just the seconds that it spent watching, and the total is theirs.
pub spec fn Rates.has_true_effort(self, cameras: Map<Text, Camera>, period: Span) -> Bool {
  @overall.working_seconds == @cameras.sum(row => row.tally.working_seconds)
    and every row in @cameras { row.has_true_effort(cameras, period) }
}

spec fn CameraTally.has_true_effort(self, cameras: Map<Text, Camera>, period: Span) -> Bool {
  cameras.get(@camera) is some(camera)
    and @tally.working_seconds == camera.seconds_watching(period.start, period.end)
}

// The visit's camera has a card, and was watching at each shot that's marked as in working time.
pub spec fn was_watched(visit: Visit, cameras: Map<Text, Camera>) -> Bool {
  cameras.get(visit.camera) is some(camera)
    and not camera.cards.is_empty()
    and every shot in visit.shots { shot.in_working_time == camera.is_watching(shot.time) }
}

// `waiting` has the number of photographs that are waiting at each camera that has any.
pub fn Rates.of(
  cameras: Map<Text, Camera>,
  visits: [Visit],
  waiting: Map<Text, Int>,
  period: Span,
) -> Rates {
  // So a visit only counts in a working second, and no rate divides by zero.
  proved require every visit in visits { was_watched(visit, cameras) }
  claim result.has_true_effort(cameras, period)
  claim are_rows_for(result.cameras, cameras)
  claim are_those_with_no_card(result.cameras_with_no_card, cameras)
  claim result.overall.has_true_rates()
    and every row in result.cameras { row.tally.has_true_rates() }
  claim result.has_true_counts(visits, period)
  claim result.overall.waiting == result.cameras.sum(row => row.tally.waiting)
    and every row in result.cameras { row.tally.waiting == (waiting.get(row.camera) else 0) }

  rows = camera_rows(cameras, visits, waiting, period)
  total_seconds = rows.sum(row => row.tally.working_seconds)
  prove every visit in visits {
    if counts_in(visit, period) { total_seconds > 0 }
  } by {
    counted_visit_was_watched(visit, cameras, period)
  }

  var overall = Counts {}
  for at, visit in visits {
    invariant overall.are_of(visits[..at], none, period)

    overall.add(visit, period)
  }

  total_waiting = rows.sum(row => row.tally.waiting)
  Rates {
    cameras: rows,
    overall: overall.tally(total_seconds, total_waiting),
    cameras_with_no_card: cameras_with_no_card(cameras),
  }
}

fn cameras_with_no_card(cameras: Map<Text, Camera>) -> List<Text> {
  claim are_those_with_no_card(result, cameras)

  var names = List<Text>()
  for name, camera in cameras {
    if camera.cards.is_empty() and camera.has_log() { names.push(name) }
  }

  names.sort()
  names
}

fn camera_rows(
  cameras: Map<Text, Camera>,
  visits: [Visit],
  waiting: Map<Text, Int>,
  period: Span,
) -> List<CameraTally> {
  proved require every visit in visits { was_watched(visit, cameras) }
  claim are_rows_for(result, cameras)
  claim every row in result { row.is_true(cameras, visits, period) }
  claim every row in result { row.tally.waiting == (waiting.get(row.camera) else 0) }

  var by_camera = counts_by_camera(visits, period), rows = List<CameraTally>()
  for name, camera in cameras {
    invariant every row in rows { row.is_true(cameras, visits, period) }
    invariant every other: Text {
      if _rest.has(other) {
        (by_camera.get(other) else Counts {}).are_of(visits, other, period)
      }
    }

    if camera.cards.is_empty() { continue }
    counts = by_camera.swap_remove(name) else Counts {}
    tally = counts.tally(camera.working_seconds(period), waiting.get(name) else 0)
    rows.push(CameraTally { camera: name, tally })
  }

  rows.sort_by(row => row.camera[..])
  rows
}

spec fn CameraTally.is_true(
  self,
  cameras: Map<Text, Camera>,
  visits: [Visit],
  period: Span,
) -> Bool {
  @has_true_effort(cameras, period)
    and @tally.has_true_counts(visits, @camera, period)
    and @tally.has_true_rates()
}

fn counts_by_camera(visits: [Visit], period: Span) -> Map<Text, Counts> {
  claim every name: Text {
    (result.get(name) else Counts {}).are_of(visits, name, period)
  }

  var by_camera = Map<Text, Counts>()
  for at, visit in visits {
    invariant every name: Text {
      (by_camera.get(name) else Counts {}).are_of(visits[..at], name, period)
    }

    by_camera.get_or_insert(visit.camera, Counts {}).add(visit, period)
  }

  by_camera
}
