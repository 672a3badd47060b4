// The list of visits. This finds the sightings, and visits.stet groups them.

part of camtrap

// How tags are settled, and how many seconds without a photograph of a species end its visit.
pub data Rules { agreement: Agreement, quiet_gap: Int }

// Whether the photograph is on a card, and this species is ruled, or else present.
spec fn Register.has_species(self, photo: Str, species: Text, agreement: Agreement) -> Bool {
  @photos.has(photo) and match @rulings.get(photo) {
    some(ruling) => ruling.species.counted(@aliases).names.has(species)
    none => is_present(@counted_votes(photo), species, agreement)
  }
}

// Whether these are the photograph's camera and one of its species, and the shot is rightly timed
// and marked, and names its expert.
spec fn Register.bears_out(
  self,
  camera: Str,
  species: Text,
  shot: Shot,
  agreement: Agreement,
) -> Bool {
  @was_taken(shot.photo, camera, shot.time, shot.is_in_doubt)
    and @has_species(shot.photo, species, agreement)
    and shot.expert == @rulings.get(shot.photo)?.expert
    and @cameras.get(camera) is some(known)
    and shot.in_working_time == known.is_watching(shot.time)
}

// Whether the camera showed this photograph's stamp while it held its card and was watching.
spec fn Register.fits_working_time(self, id: Str) -> Bool {
  @photos.get(id) is some(photo) and @cameras.get(photo.camera) is some(camera) and any time: Int {
    camera.clock.showed(photo.stamp, time) and photo.card.has(time) and camera.is_watching(time)
  }
}

// Returns every visit, in order of camera, species and time.
export fn Register.visits(self, rules: Rules) -> List<Visit> fails Problem {
  claim never panics
  claim succeeds == (rules.agreement.is_valid() and rules.quiet_gap > 0)

  // A photograph is in exactly one visit for each of its species, and in no other.
  claim if succeeds {
    every id: Text, species: Text {
      appearances(result, id, species) == Int(@has_species(id, species, rules.agreement))
    }
  }

  claim if succeeds {
    every visit in result {
      every shot in visit.shots {
        @bears_out(visit.camera, visit.species, shot, rules.agreement)
      }
    }
  }

  claim if succeeds { are_grouped(result, rules.quiet_gap) }

  // A photograph that can have been taken in working time is never put outside it.
  claim if succeeds {
    every visit in result {
      every shot in visit.shots { shot.in_working_time or not @fits_working_time(shot.photo) }
    }
  }

  if not rules.agreement.is_valid() { fail :invalid_agreement }
  if rules.quiet_gap <= 0 { fail :invalid_quiet_gap }
  visits.group(@sightings(rules.agreement), rules.quiet_gap)
}

fn Register.species_of(self, photo: Str, agreement: Agreement) -> List<Text> {
  require agreement.is_valid()
  proved require @photos.has(photo)
  claim tags.are_in_order(result)
  claim every species: Text {
    result.has(species) == @has_species(photo, species, agreement)
  }

  if @rulings.get(photo) is some(ruling) { return ruling.species.counted(@aliases).names }
  @verdict(photo, agreement).present
}

fn Register.sightings(self, agreement: Agreement) -> List<Sighting> {
  require agreement.is_valid()
  claim every id: Text, species: Text {
    times_sighted(result, id, species) == Int(@has_species(id, species, agreement))
  }

  claim every each in result { @bears_out(each.camera, each.species, each.shot, agreement) }
  claim result == @photos.keys().flat_map(id => @sightings_in(id, agreement))

  var sightings = List<Sighting>()
  for id, photo in @photos {
    invariant sightings == @photos.keys()[..@photos.size - _rest.size()]
      .flat_map(done => @sightings_in(done, agreement))
    invariant every other: Text, species: Text {
      times_sighted(sightings, other, species)
        == Int(not _rest.has(other) and @has_species(other, species, agreement))
    }

    names = @species_of(id, agreement)
    if names.is_empty() { continue }
    Timing { time, is_in_doubt } = @timing(photo)
    in_working_time = @camera_of(photo).is_working(time)
    expert = @rulings.get(id)?.expert
    spec before = sightings
    for at, species in names {
      invariant sightings == before + @sightings_in(id, agreement)[..at]
      invariant every other: Text, name: Text {
        times_sighted(sightings, other, name)
          == times_sighted(before, other, name) + Int(other == id and names[..at].has(name))
      }

      shot = Shot { photo: id, time, in_working_time, is_in_doubt, expert }
      sightings.push(Sighting { camera: photo.camera, species, shot })
    }
  }

  sightings
}
