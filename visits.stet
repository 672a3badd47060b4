// Groups photographs of one species at one camera into visits, which quiet gaps separate.

import ./spans { TrueTime }

// A photograph in a visit, with its true time.
pub data Shot {
  photo: Text,
  time: TrueTime,
  // The camera held a card at that time, and wasn't out of action.
  in_working_time: Bool,
  // The time is a guess. That's only a warning, and the shot is grouped and counted like any other.
  is_in_doubt: Bool,
  // Whoever ruled on the photograph.
  expert: Text?,
}

// One of the species in a photograph.
pub data Sighting { camera: Text, species: Text, shot: Shot }

// Its shots are in order of time, and there's at least one.
pub data Visit { camera: Text, species: Text, shots: List<Shot> }

// The animal was never away for as long as the quiet gap.
pub spec fn Visit.is_unbroken(self, quiet_gap: Int) -> Bool {
  @shots.size > 0
    and every i in 1..@shots.size { 0 <= @shots[i].time - @shots[i - 1].time < quiet_gap }
}

// If the visits are of one species at one camera, a whole quiet gap comes before the later one.
pub spec fn are_apart(earlier: Visit, later: Visit, quiet_gap: Int) -> Bool {
  earlier.camera != later.camera or earlier.species != later.species or every a in earlier.shots {
    every b in later.shots { b.time - a.time >= quiet_gap }
  }
}

// Each visit is as long as the quiet gap allows, and no longer.
pub spec fn are_grouped(visits: [Visit], quiet_gap: Int) -> Bool {
  (every visit in visits { visit.is_unbroken(quiet_gap) }) and every j in 0..visits.size {
    every i in 0..j { are_apart(visits[i], visits[j], quiet_gap) }
  }
}

// How many times a photograph appears in the visits of one species.
pub spec fn appearances(visits: [Visit], photo: Str, species: Str) -> Int {
  visits.sum(visit => if visit.species == species {
    visit.shots.count(shot => shot.photo == photo)
  } else {
    0
  })
}

pub spec fn times_sighted(sightings: [Sighting], photo: Str, species: Str) -> Int {
  sightings.count(each => each.shot.photo == photo and each.species == species)
}

// Each shot is one of these sightings, and is in a visit for its own camera and species.
pub spec fn are_made_of(visits: [Visit], sightings: [Sighting]) -> Bool {
  every visit in visits {
    every shot in visit.shots {
      sightings.has(Sighting { camera: visit.camera, species: visit.species, shot })
    }
  }
}

// Returns the visits in order of camera, species and time.
pub fn group(take sightings: List<Sighting>, quiet_gap: Int) -> List<Visit> {
  require quiet_gap > 0
  claim every id: Text, species: Text {
    appearances(result, id, species) == times_sighted(old sightings, id, species)
  }

  claim are_made_of(result, old sightings)
  claim are_grouped(result, quiet_gap)

  // The id settles ties within a burst, so that the order of uploads never shows.
  sightings.sort_by(
    each => (each.camera[..], each.species[..], each.shot.time, each.shot.photo[..])
  )
  group_sorted(sightings, quiet_gap)
}

fn group_sorted(take sightings: List<Sighting>, quiet_gap: Int) -> List<Visit> {
  require quiet_gap > 0
  proved require every i in 1..sightings.size { is_in_order(sightings[i - 1], sightings[i]) }
  spec all = old sightings
  claim every id: Text, species: Text {
    appearances(result, id, species) == times_sighted(all, id, species)
  }

  claim are_made_of(result, all)
  claim are_grouped(result, quiet_gap)

  var visits = List<Visit>()
  for at, sighting in take sightings {
    invariant every id: Text, species: Text {
      appearances(visits, id, species) == times_sighted(all[..at], id, species)
    }

    invariant are_grouped(visits, quiet_gap)
    invariant if at == 0 { visits.is_empty() } else { end_with(visits, all[at - 1]) }

    add(edit visits, sighting, quiet_gap)
  }

  visits
}

// Adds a sighting to the last visit, or begins a new one with it.
fn add(edit visits: List<Visit>, take sighting: Sighting, quiet_gap: Int) {
  Sighting { camera, species, shot } = take sighting
  if edit visits.last() is some(visit) and visit.goes_on(camera, species, shot.time, quiet_gap) {
    visit.shots.push(shot)
  } else {
    visits.push(Visit { camera, species, shots: [shot] })
  }
}

fn Visit.goes_on(self, camera: Str, species: Str, time: Int, quiet_gap: Int) -> Bool {
  @camera == camera and @species == species and time - @shots[@shots.size - 1].time < quiet_gap
}

spec fn is_in_order(a: Sighting, b: Sighting) -> Bool {
  (a.camera, a.species, a.shot.time) <= (b.camera, b.species, b.shot.time)
}

// The sighting is the last one in the last visit, and no other sorts after it.
spec fn end_with(visits: [Visit], sighting: Sighting) -> Bool {
  visits.last() is some(last)
    and last.camera == sighting.camera
    and last.species == sighting.species
    and last.shots.last() == sighting.shot
    and every visit in visits {
      every shot in visit.shots {
        is_in_order(Sighting { camera: visit.camera, species: visit.species, shot }, sighting)
      }
    }
}
