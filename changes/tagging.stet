// Volunteers' votes, experts' rulings, and the aliases for the species that they name.

part of camtrap

// Records a volunteer's tag for a photograph, in place of all that they gave it before.
export fn Register.vote(edit self, photo: Str, volunteer: Str, tag: Tag) fails Problem {
  claim never panics
  claim succeeds == ((old @photos).has(photo) and not volunteer.is_empty() and tag.is_valid())
  claim if fails { identical(self, old self) }
  claim if succeeds {
    @votes_on(photo)
      == (old self).votes_of_others(photo, volunteer)
        + [Vote { volunteer, species: SpeciesSet.of(tag) }]
  }

  claim @keeps_all_but_votes_on(old self, photo)

  if volunteer.is_empty() { fail :empty_name }
  species = SpeciesSet.of(tag)
  if not @photos.has(photo) { fail :unknown_photo(photo) }
  @ballots.get_or_insert(photo, Ballot()).cast(volunteer, species)
}

// Takes back a volunteer's vote on a photograph, if they gave one.
export fn Register.withdraw_vote(edit self, photo: Str, volunteer: Str) {
  claim never panics
  claim not @votes_on(photo).any(vote => vote.volunteer == volunteer)
  claim @votes_on(photo) == (old self).votes_of_others(photo, volunteer)
  claim @keeps_all_but_votes_on(old self, photo)

  if edit @ballots.get(photo) is some(ballot) { ballot.withdraw(volunteer) }
}

spec fn Register.votes_of_others(self, photo: Str, volunteer: Str) -> [Vote] {
  @votes_on(photo).filter(vote => vote.volunteer != volunteer)
}

spec fn Register.keeps_all_but_votes_on(self, before: Register, photo: Str) -> Bool {
  identical(@cameras, before.cameras)
    and identical(@photos, before.photos)
    and identical(@rulings, before.rulings)
    and identical(@aliases, before.aliases)
    and every other: Text { other == photo or @votes_on(other) == before.votes_on(other) }
}

// Records an expert's tag for each of the photographs, in place of any ruling that it had.
export fn Register.rule(edit self, photos: [Text], expert: Str, tag: Tag) fails Problem {
  claim never panics
  claim succeeds
    == (not expert.is_empty()
      and tag.is_valid()
      and not photos.is_empty()
      and every id in photos { (old @photos).has(id) })
  claim if fails { identical(self, old self) }
  claim if succeeds {
    every id in photos {
      @rulings.get(id) == Ruling { expert, species: SpeciesSet.of(tag) }
    }
  }

  claim @keeps_all_but_rulings_on(old self, photos)

  if expert.is_empty() { fail :empty_name }
  ruling = Ruling { expert, species: SpeciesSet.of(tag) }
  if photos.is_empty() { fail :empty_list }
  if photos.first_where(id => not @photos.has(id)) is some(id) { fail :unknown_photo(id) }
  for id in photos { @rulings[id] = ruling }
}

// Leaves each of the photographs with no ruling, whether or not it had one or is on a card.
export fn Register.withdraw_rulings(edit self, photos: [Text]) {
  claim never panics
  claim every id in photos { not @rulings.has(id) }
  claim @keeps_all_but_rulings_on(old self, photos)

  for id in photos { @rulings.swap_remove(id) }
}

spec fn Register.keeps_all_but_rulings_on(self, before: Register, photos: [Text]) -> Bool {
  identical(@cameras, before.cameras)
    and identical(@photos, before.photos)
    and identical(@ballots, before.ballots)
    and identical(@aliases, before.aliases)
    and every other: Text {
      photos.has(other) or @rulings.get(other) == before.rulings.get(other)
    }
}

// Replaces the whole list of species names that count as others.
export fn Register.set_aliases(edit self, list: [Alias]) fails Problem {
  claim never panics
  claim succeeds == aliases.are_valid(list)
  claim if fails { identical(self, old self) }

  // Nothing is left of the earlier list, and nothing else changes.
  claim if succeeds {
    identical(self, Register { ..old self, aliases: Aliases.of(list) })
  }

  @aliases = Aliases.of(list)
}
