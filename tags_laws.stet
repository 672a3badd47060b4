// What judging each species alone never does. The lemmas about lists of names come last.

part of tags

// With no vote for several species, a photograph settles on the one whole vote that enough share.
pub proof fn single_votes_settle_whole(votes: [Vote], agreement: Agreement) {
  require agreement.is_valid(), every vote in votes { vote.species.names.size <= 1 }
  claim settle(votes, agreement)
    == any vote in votes { is_agreed(votes, vote.species.names, agreement) }
  claim every name: Text {
    is_present(votes, name, agreement) == is_agreed(votes, [name], agreement)
  }

  prove every name: Text {
    times_named(votes, name) == votes.count(vote => vote.species.names == [name])
  }

  prove every name: Text, other: Text {
    if is_present(votes, name, agreement) and other != name { is_absent(votes, other, agreement) }
  }

  prove every vote in votes {
    if is_agreed(votes, vote.species.names, agreement) { settle(votes, agreement) }
  } by {
    if vote.species.names.first() is some(name) {
      prove vote.species.names == [name]
      prove is_present(votes, name, agreement)
    } else {
      prove votes.count(each => each.species.names == vote.species.names)
        == votes.count(each => each.species.names.is_empty())
    }
  }
}

spec fn is_agreed(votes: [Vote], names: [Text], agreement: Agreement) -> Bool {
  are_enough(votes.count(vote => vote.species.names == names), votes, agreement)
}

// Once a photograph is settled, no species that half of its voters saw has been left out.
pub proof fn no_sighting_is_dropped(votes: [Vote], name: Text, agreement: Agreement) {
  require agreement.is_valid(), settle(votes, agreement)
  claim is_present(votes, name, agreement) or 2 * times_named(votes, name) < votes.size
}

pub proof fn lists_differ_in_a_name(a: [Text], b: [Text]) {
  require are_in_order(a), are_in_order(b)
  claim a == b or any name: Text { a.has(name) != b.has(name) }

  if (every name in a { b.has(name) }) and every name in b { a.has(name) } {
    same_members_sorted(a, b, (x, y) => x < y)
  }
}

proof fn sorted_without_repeats(names: [Text]) {
  require every i in 1..names.size { names[i - 1] <= names[i] }
  require every name in names { names.count_of(name) <= 1 }
  claim are_in_order(names)
}
