// What a vote never does to a photograph that has a ruling.

part of camtrap

// They differ at most in the votes on ruled photographs, and in how they came by their rulings.
spec fn are_ruled_alike(a: Register, b: Register) -> Bool {
  identical(a.cameras, b.cameras)
    and identical(a.photos, b.photos)
    and identical(a.aliases, b.aliases)
    and every id: Text {
      a.rulings.get(id) == b.rulings.get(id)
        and (a.rulings.has(id) or a.votes_on(id) == b.votes_on(id))
    }
}

// Each figure in the rates is claimed to follow from the cameras, these visits and these counts.
pub proof fn ruling_hides_votes(a: Register, b: Register, rules: Rules, period: Span) {
  require are_ruled_alike(a, b), rules.agreement.is_valid(), rules.quiet_gap > 0, period.is_valid()
  claim a.visits(rules) == b.visits(rules)
  claim every camera: Text {
    a.count_waiting(a.photos.keys(), camera, rules.agreement, period)
      == b.count_waiting(b.photos.keys(), camera, rules.agreement, period)
  }

  prove every id: Text {
    a.rulings.has(id) or a.counted_votes(id) == b.counted_votes(id)
  }

  prove every id, _ in a.photos {
    a.sightings_in(id, rules.agreement) == b.sightings_in(id, rules.agreement)
  }

  prove a.sightings(rules.agreement) == b.sightings(rules.agreement)
}

// What one photograph adds to the sightings, in the order that it does.
spec fn Register.sightings_in(self, id: Text, agreement: Agreement) -> [Sighting] {
  photo = @photos.get(id) else return []
  if not agreement.is_valid() { return [] }
  Timing { time, is_in_doubt } = @timing(photo)
  in_working_time = @cameras[photo.camera].is_watching(time)
  shot = Shot { photo: id, time, in_working_time, is_in_doubt, expert: @rulings.get(id)?.expert }
  @species_of(id, agreement).map(species => Sighting { camera: photo.camera, species, shot })
}
