// What correcting a card never costs, what a vote never does to a photograph that has a ruling, and
// all that the aliases do.

part of camtrap

// If a card's photographs are all new, then whatever camera and dates it was given by mistake,
// withdrawing it leaves just the photographs that there were.
pub fn withdrawal_undoes_upload(edit register: Register, card: Card) fails Problem {
  require not card.frames.is_empty(), card.frames.all(frame => not register.photos.has(frame.id))
  claim succeeds == (old register).accepts(card)
  claim every id: Text { register.photos.get(id) == (old register.photos).get(id) }

  _ = register.upload(card)
  register.withdraw_card(card.camera, card.span)
}

// They differ at most in the votes on ruled photographs, and in how they came by their rulings.
spec fn are_ruled_alike(a: Register, b: Register) -> Bool {
  identical(a.cameras, b.cameras)
    and identical(a.photos, b.photos)
    and identical(a.aliases, b.aliases)
    and every id: Text {
      a.rulings.get(id) == b.rulings.get(id)
        and (a.rulings.has(id) or a.votes_on(id) == b.votes_on(id))
    }
}

// Each figure in the rates is claimed to follow from the cameras, these visits and these counts.
pub proof fn ruling_hides_votes(a: Register, b: Register, rules: Rules, period: Span) {
  require are_ruled_alike(a, b), rules.agreement.is_valid(), rules.quiet_gap > 0, period.is_valid()
  claim a.visits(rules) == b.visits(rules)
  claim every camera: Text {
    a.count_waiting(a.photos.keys(), camera, rules.agreement, period)
      == b.count_waiting(b.photos.keys(), camera, rules.agreement, period)
  }

  prove every id: Text {
    a.rulings.has(id) or a.counted_votes(id) == b.counted_votes(id)
  }

  prove every id, _ in a.photos {
    a.sightings_in(id, rules.agreement) == b.sightings_in(id, rules.agreement)
  }

  prove a.sightings(rules.agreement) == b.sightings(rules.agreement)
}

// They differ only in that b has no aliases, and was given each vote and ruling with the names that
// a counts.
spec fn was_given_as_counted(a: Register, b: Register) -> Bool {
  identical(a.cameras, b.cameras)
    and identical(a.photos, b.photos)
    and b.aliases.follow([])
    and (every id: Text { tags.are_renamed(a.votes_on(id), b.votes_on(id), a.aliases) })
    and every id: Text {
      a.rulings.get(id)?.expert == b.rulings.get(id)?.expert
        and if a.rulings.get(id) is some(given) and b.rulings.get(id) is some(renamed) {
          tags.is_renamed(given.species, renamed.species, a.aliases)
        }
    }
}

// Beside the visits, these are all that the other three reports are claimed to follow from.
pub proof fn aliases_only_rename(a: Register, b: Register, rules: Rules, period: Span) {
  require was_given_as_counted(a, b)
  require rules.agreement.is_valid(), rules.quiet_gap > 0, period.is_valid()
  claim a.visits(rules) == b.visits(rules)
  claim every camera: Text {
    a.count_waiting(a.photos.keys(), camera, rules.agreement, period)
      == b.count_waiting(b.photos.keys(), camera, rules.agreement, period)
  }

  claim are_counted_alike(a, b)

  prove every id: Text { a.counted_votes(id) == b.counted_votes(id) } by {
    tags.renamed_votes_count_alike(a.votes_on(id), b.votes_on(id), a.aliases, b.aliases)
  }

  prove every id, ruling in a.rulings {
    ruling.species.counted(a.aliases) == b.rulings[id].species.counted(b.aliases)
  } by {
    tags.renamed_sets_count_alike(ruling.species, b.rulings[id].species, a.aliases, b.aliases)
  }

  prove every id, _ in a.photos {
    a.sightings_in(id, rules.agreement) == b.sightings_in(id, rules.agreement)
  }

  prove a.sightings(rules.agreement) == b.sightings(rules.agreement)
}

spec fn are_counted_alike(a: Register, b: Register) -> Bool {
  (every id: Text { a.counted_votes(id) == b.counted_votes(id) }) and every id, given in a.rulings {
    b.rulings.get(id) is some(renamed)
      and given.species.counted(a.aliases) == renamed.species.counted(b.aliases)
  }
}

// What one photograph adds to the sightings, in the order that it does.
spec fn Register.sightings_in(self, id: Text, agreement: Agreement) -> [Sighting] {
  photo = @photos.get(id) else return []
  if not agreement.is_valid() { return [] }
  Timing { time, is_in_doubt } = @timing(photo)
  in_working_time = @cameras[photo.camera].is_watching(time)
  shot = Shot { photo: id, time, in_working_time, is_in_doubt, expert: @rulings.get(id)?.expert }
  @species_of(id, agreement).map(species => Sighting { camera: photo.camera, species, shot })
}
