// Visits per working camera day.

import ./camera { Camera }
import ./spans { Span }
import ./visits { Visit }

const seconds_per_day = 86_400.0

pub data SpeciesRate { species: Text, visits: Int, per_day: F64 }

// What one camera saw in a period, or what all of them did.
pub data Tally {
  working_seconds: Int,
  working_days: F64,
  // Those that visited in the period, in order of name.
  species: List<SpeciesRate>,
  // Visits at any date that no period counts, since they have no photograph in working time. They
  // often mean that a clock check is missing.
  uncounted_visits: Int,
}

pub data CameraTally { camera: Text, tally: Tally }

pub data Rates {
  // Every camera that has a card, in order of name.
  cameras: List<CameraTally>,
  // All the visits over all the working days, including those of cameras that saw nothing.
  overall: Tally,
}

// A visit counts at one moment, so that it's never counted in two periods that don't overlap.
fn counted_at(visit: Visit) -> Int? { visit.shots.first_where(shot => shot.in_working_time)?.time }

data Counts { visits: Map<Text, Int> = Map(), uncounted: Int = 0 }

fn Counts.add(edit self, visit: Visit, period: Span) {
  match counted_at(visit) {
    some(time) => if period.has(time) { @visits.increment(visit.species) }
    none => @uncounted += 1
  }
}

// A visit only counts in a working second, so no rate divides by zero.
fn Counts.tally(self, working_seconds: Int) -> Tally {
  working_days = F64(working_seconds) / seconds_per_day
  var rates = @visits.map((species, visits) => SpeciesRate {
    species,
    visits,
    per_day: F64(visits) / working_days,
  })

  rates.sort_by(rate => rate.species[..])
  Tally { working_seconds, working_days, species: rates, uncounted_visits: @uncounted }
}

// Each camera is credited with just the seconds that it spent watching, and the total is theirs.
pub spec fn Rates.has_true_effort(self, cameras: Map<Text, Camera>, period: Span) -> Bool {
  @overall.working_seconds == @cameras.sum(row => row.tally.working_seconds)
    and every row in @cameras { row.has_true_effort(cameras, period) }
}

spec fn CameraTally.has_true_effort(self, cameras: Map<Text, Camera>, period: Span) -> Bool {
  cameras.get(@camera) is some(camera)
    and @tally.working_seconds == camera.seconds_watching(period.start, period.end)
}

pub fn Rates.of(cameras: Map<Text, Camera>, visits: [Visit], period: Span) -> Rates {
  claim result.has_true_effort(cameras, period)
  claim every name: Text {
    result.cameras.count(row => row.camera == name)
      == Int(cameras.get(name) is some(camera) and not camera.cards.is_empty())
  }

  var overall = Counts {}, by_camera = Map<Text, Counts>()
  for visit in visits {
    overall.add(visit, period)
    by_camera.get_or_insert(visit.camera, Counts {}).add(visit, period)
  }

  var rows = List<CameraTally>()
  for name, camera in cameras {
    invariant every row in rows { row.has_true_effort(cameras, period) }

    if camera.cards.is_empty() { continue }
    counts = by_camera.swap_remove(name) else Counts {}
    rows.push(CameraTally { camera: name, tally: counts.tally(camera.working_seconds(period)) })
  }

  rows.sort_by(row => row.camera[..])
  total_seconds = rows.sum(row => row.tally.working_seconds)
  Rates { cameras: rows, overall: overall.tally(total_seconds) }
}
