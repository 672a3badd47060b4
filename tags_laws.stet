// What judging each species alone, or an alias, never does. The lemmas about lists come last.

part of tags

// With no vote for several species, a photograph settles on the one whole vote that enough share.
pub proof fn single_votes_settle_whole(votes: [Vote], agreement: Agreement) {
  require agreement.is_valid(), every vote in votes { vote.species.names.size <= 1 }
  claim settle(votes, agreement)
    == any vote in votes { is_agreed(votes, vote.species.names, agreement) }
  claim every name: Text {
    is_present(votes, name, agreement) == is_agreed(votes, [name], agreement)
  }

  prove every name: Text {
    times_named(votes, name) == votes.count(vote => vote.species.names == [name])
  }

  prove every name: Text, other: Text {
    if is_present(votes, name, agreement) and other != name { is_absent(votes, other, agreement) }
  }

  prove every vote in votes {
    if is_agreed(votes, vote.species.names, agreement) { settle(votes, agreement) }
  } by {
    if vote.species.names.first() is some(name) {
      prove vote.species.names == [name]
      prove is_present(votes, name, agreement)
    } else {
      prove votes.count(each => each.species.names == vote.species.names)
        == votes.count(each => each.species.names.is_empty())
    }
  }
}

spec fn is_agreed(votes: [Vote], names: [Text], agreement: Agreement) -> Bool {
  are_enough(votes.count(vote => vote.species.names == names), votes, agreement)
}

// Once a photograph is settled, no species that half of its voters saw has been left out.
pub proof fn no_sighting_is_dropped(votes: [Vote], name: Text, agreement: Agreement) {
  require agreement.is_valid(), settle(votes, agreement)
  claim is_present(votes, name, agreement) or 2 * times_named(votes, name) < votes.size
}

pub spec fn is_renamed(given: SpeciesSet, renamed: SpeciesSet, aliases: Aliases) -> Bool {
  every name: Text {
    renamed.names.has(name) == any each in given.names { aliases.counted(each) == name }
  }
}

pub spec fn are_renamed(given: [Vote], renamed: [Vote], aliases: Aliases) -> Bool {
  given.size == renamed.size and every at, vote in given {
    vote.volunteer == renamed[at].volunteer
      and is_renamed(vote.species, renamed[at].species, aliases)
  }
}

// No list of aliases loses an animal that the volunteers agreed on.
pub proof fn aliases_lose_no_sighting(
  given: [Vote],
  renamed: [Vote],
  aliases: Aliases,
  name: Text,
  agreement: Agreement,
) {
  require are_renamed(given, renamed, aliases), is_present(given, name, agreement)
  claim is_present(renamed, aliases.counted(name), agreement)
}

pub proof fn renamed_sets_count_alike(
  given: SpeciesSet,
  renamed: SpeciesSet,
  aliases: Aliases,
  empty: Aliases,
) {
  require is_renamed(given, renamed, aliases), empty.follow([])
  claim given.counted(aliases) == renamed.counted(empty)

  lists_differ_in_a_name(given.counted(aliases).names, renamed.names)
  prove renamed.is_counted_as_given(empty)
}

pub proof fn renamed_votes_count_alike(
  given: [Vote],
  renamed: [Vote],
  aliases: Aliases,
  empty: Aliases,
) {
  require are_renamed(given, renamed, aliases), empty.follow([])
  claim given.map(vote => vote.counted(aliases)) == renamed.map(vote => vote.counted(empty))

  prove every at, vote in given { vote.counted(aliases) == renamed[at].counted(empty) } by {
    renamed_sets_count_alike(vote.species, renamed[at].species, aliases, empty)
  }
}

pub proof fn lists_differ_in_a_name(a: [Text], b: [Text]) {
  require are_in_order(a), are_in_order(b)
  claim a == b or any name: Text { a.has(name) != b.has(name) }

  if (every name in a { b.has(name) }) and every name in b { a.has(name) } {
    same_members_sorted(a, b, (x, y) => x < y)
  }
}

proof fn sorted_without_repeats(names: [Text]) {
  require every i in 1..names.size { names[i - 1] <= names[i] }
  require every name in names { names.count_of(name) <= 1 }
  claim are_in_order(names)
}
