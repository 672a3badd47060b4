// Volunteers' votes on a photograph, and when they agree well enough to settle it.

part tags_laws

import ./aliases { Aliases }
import ./problems { Problem }

// What somebody saw, as they gave it. `blank` is a frame with no animal in it.
pub type Tag = blank | species(List<Text>)

pub spec fn Tag.is_valid(self) -> Bool {
  if self is :species(names) { not names.is_empty() and not names.has("") }
}

// A tag without its order and its repeats, so that two compare as sets. Blank is the empty set.
pub type SpeciesSet { pub readonly names: List<Text> }
  claim are_in_order(@names)

// So none is there twice.
pub spec fn are_in_order(names: [Text]) -> Bool {
  every j in 0..names.size {
    every i in 0..j { names[i] < names[j] }
  }
}

pub fn SpeciesSet.of(tag: Tag) -> SpeciesSet fails Problem {
  claim succeeds == tag.is_valid()
  claim if succeeds {
    every name: Text {
      result.names.has(name) == (tag is :species(given) and given.has(name))
    }
  }

  :species(given) = tag else return SpeciesSet { names: [] }
  if given.is_empty() { fail :empty_list }
  if given.has("") { fail :empty_name }

  var names = given.sorted()
  names.dedup()
  SpeciesSet { names }
}

fn SpeciesSet.has(self, name: Text) -> Bool {
  claim result == @names.has(name)

  @names.get(@names.partition_point(each => each < name)) == name
}

// Returns the names that these count as. Several that count as one give it once.
pub fn SpeciesSet.counted(self, aliases: Aliases) -> SpeciesSet {
  claim every name: Text {
    result.names.has(name) == any given in @names { aliases.counted(given) == name }
  }

  var names = @names.map(name => copy aliases.counted(name))
  names.sort()
  names.dedup()
  SpeciesSet { names }
}

pub fn SpeciesSet.is_counted_as_given(self, aliases: Aliases) -> Bool {
  claim if result { @counted(aliases) == self }

  proof lists_differ_in_a_name(@names, @counted(aliases).names)
  @names.all(name => aliases.counted(name) == name)
}

pub data Vote { volunteer: Text, species: SpeciesSet }

pub fn Vote.counted(self, aliases: Aliases) -> Vote {
  Vote { volunteer: @volunteer, species: @species.counted(aliases) }
}

// Volunteers agree when there are this many of them, with this share of all the photograph's votes.
pub data Agreement { min_votes: Int, min_percent: Int }

// With half the votes or fewer, a species could be both present and absent.
pub fn Agreement.is_valid(self) -> Bool {
  claim result == (@min_votes > 0 and @min_percent is 51..=100)

  @min_votes >= 1 and 50 < @min_percent <= 100
}

fn Agreement.is_met(self, support: Int, votes: Int) -> Bool {
  support >= @min_votes and support * 100 >= votes * @min_percent
}

// The votes on one photograph.
pub type Ballot { pub readonly votes: List<Vote> = [] }
  // Nobody has two votes.
  claim every vote in @votes {
    @votes.count(other => other.volunteer == vote.volunteer) == 1
  }

pub fn Ballot.new() -> Ballot { Ballot {} }

// Records a vote, in place of any that the volunteer gave before.
pub fn Ballot.cast(edit self, volunteer: Str, take species: SpeciesSet) {
  claim @votes
    == (old @votes).filter(vote => vote.volunteer != volunteer)
      + [Vote { volunteer, species: old species }]

  @withdraw(volunteer)
  @votes.push(Vote { volunteer, species })
}

pub fn Ballot.withdraw(edit self, volunteer: Str) {
  claim @votes == (old @votes).filter(vote => vote.volunteer != volunteer)

  @votes.retain(vote => vote.volunteer != volunteer)
}

spec fn are_enough(support: Int, votes: [Vote], agreement: Agreement) -> Bool {
  support >= agreement.min_votes and support * 100 >= votes.size * agreement.min_percent
}

spec fn times_named(votes: [Vote], name: Text) -> Int {
  votes.count(vote => vote.species.names.has(name))
}

pub spec fn is_present(votes: [Vote], name: Text, agreement: Agreement) -> Bool {
  are_enough(times_named(votes, name), votes, agreement)
}

spec fn is_absent(votes: [Vote], name: Text, agreement: Agreement) -> Bool {
  are_enough(votes.count(vote => not vote.species.names.has(name)), votes, agreement)
}

spec fn is_open(votes: [Vote], name: Text, agreement: Agreement) -> Bool {
  times_named(votes, name) > 0
    and not is_present(votes, name, agreement)
    and not is_absent(votes, name, agreement)
}

// The votes agree on blank, or some species is present and none is open.
pub spec fn settle(votes: [Vote], agreement: Agreement) -> Bool {
  are_enough(votes.count(vote => vote.species.names.is_empty()), votes, agreement)
    or ((any name: Text { is_present(votes, name, agreement) })
      and every name: Text { not is_open(votes, name, agreement) })
}

// These are all the present species and no others, in order of name.
pub spec fn are_present(names: [Text], votes: [Vote], agreement: Agreement) -> Bool {
  are_in_order(names) and every name: Text { names.has(name) == is_present(votes, name, agreement) }
}

pub spec fn are_open(names: [Text], votes: [Vote], agreement: Agreement) -> Bool {
  are_in_order(names) and every name: Text { names.has(name) == is_open(votes, name, agreement) }
}

// What a photograph's votes come to.
pub data Verdict { present: List<Text>, open: List<Text>, is_settled: Bool }

// Until the votes settle a photograph, a ruling may add to the present species, but not drop one.
pub fn Verdict.contradicts(self, ruled: SpeciesSet) -> Bool {
  proved require are_in_order(@present)
  claim result == any name: Text {
    ruled.names.has(name) != @present.has(name) and (@present.has(name) or @is_settled)
  }

  proof lists_differ_in_a_name(ruled.names, @present)
  if @is_settled { return @present != ruled.names }
  @present.any(name => not ruled.has(name))
}

// Judges each species that somebody named alone, among all who voted.
pub fn judge(votes: [Vote], agreement: Agreement) -> Verdict {
  require agreement.is_valid()
  claim are_present(result.present, votes, agreement) and are_open(result.open, votes, agreement)
  claim result.is_settled == settle(votes, agreement)

  // A tie or a minority never wins, for a species or for blank.
  claim every name in result.present { 2 * times_named(votes, name) > votes.size }
  claim if result.is_settled and result.present.is_empty() {
    2 * votes.count(vote => vote.species.names.is_empty()) > votes.size
  }

  named = support_by_species(votes)
  var present = List<Text>(), open = List<Text>()
  for name, support in named {
    invariant every other: Text {
      present.count_of(other) == Int(not _rest.has(other) and is_present(votes, other, agreement))
    }

    invariant every other: Text {
      open.count_of(other) == Int(not _rest.has(other) and is_open(votes, other, agreement))
    }

    if agreement.is_met(support, votes.size) {
      present.push(name)
    } else if not agreement.is_met(votes.size - support, votes.size) {
      open.push(name)
    }
  }

  present.sort()
  open.sort()
  prove every name: Text {
    present.count_of(name) == Int(is_present(votes, name, agreement))
  }

  prove every name: Text { open.count_of(name) == Int(is_open(votes, name, agreement)) }
  proof sorted_without_repeats(present)
  proof sorted_without_repeats(open)
  prove if present.first() is some(name) { is_present(votes, name, agreement) }
  prove if open.first() is some(name) { is_open(votes, name, agreement) }
  is_blank = agreement.is_met(votes.count(vote => vote.species.names.is_empty()), votes.size)
  is_settled = is_blank or (not present.is_empty() and open.is_empty())
  Verdict { present, open, is_settled }
}

fn support_by_species(votes: [Vote]) -> Map<Str, Int> {
  claim every name: Text {
    (result.get(name) else 0) == times_named(votes, name)
      and result.has(name) == (times_named(votes, name) > 0)
  }

  var support = Map<Str, Int>()
  for at, vote in votes {
    for done, name in vote.species.names {
      invariant every other: Text {
        count = times_named(votes[..at], other) + Int(vote.species.names[..done].has(other))
        (support.get(other) else 0) == count and support.has(other) == (count > 0)
      }

      support.increment(name)
    }
  }

  support
}

// These are the names of all who have voted, and of nobody else.
pub spec fn are_voters(names: [Text], votes: [Vote]) -> Bool {
  opaque
  (every vote in votes { names.has(vote.volunteer) }) and every name in names {
    any vote in votes { vote.volunteer == name }
  }
}

pub fn voters(votes: [Vote]) -> List<Text> {
  claim are_voters(result, votes)

  votes.map(vote => copy vote.volunteer).sorted()
}

pub spec fn differ(votes: [Vote]) -> Bool {
  opaque
  any a in votes {
    any b in votes {
      any name: Text { a.species.names.has(name) != b.species.names.has(name) }
    }
  }
}

pub fn is_disputed(votes: [Vote]) -> Bool {
  claim result == differ(votes)

  prove every vote in votes {
    if vote.species != votes[0].species { differ(votes) }
  } by {
    lists_differ_in_a_name(vote.species.names, votes[0].species.names)
  }

  votes.any(vote => vote.species != votes[0].species)
}
