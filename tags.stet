// Volunteers' votes on a photograph, and when they agree well enough to settle it.

// What a volunteer saw. `blank` is a frame with no animal in it.
pub type Tag = blank | species(Text)

pub data Vote { volunteer: Text, tag: Tag }

// A tag is settled when it has this many votes, and this share of all the photograph's votes.
pub data Agreement { min_votes: Int, min_percent: Int }

// With half the votes or fewer, two tags could both be settled.
pub fn Agreement.is_valid(self) -> Bool {
  claim result == (@min_votes > 0 and @min_percent is 51..=100)

  @min_votes >= 1 and 50 < @min_percent <= 100
}

// The votes on one photograph.
pub type Ballot { pub readonly votes: List<Vote> = [] }
  // Nobody has two votes.
  claim every vote in @votes {
    @votes.count(other => other.volunteer == vote.volunteer) == 1
  }

pub fn Ballot.new() -> Ballot { Ballot {} }

// Records a vote, in place of any that the volunteer gave before.
pub fn Ballot.cast(edit self, volunteer: Str, tag: Tag) {
  claim @votes
    == (old @votes).filter(vote => vote.volunteer != volunteer) + [Vote { volunteer, tag }]

  @withdraw(volunteer)
  @votes.push(Vote { volunteer, tag })
}

pub fn Ballot.withdraw(edit self, volunteer: Str) {
  claim @votes == (old @votes).filter(vote => vote.volunteer != volunteer)

  @votes.retain(vote => vote.volunteer != volunteer)
}

pub spec fn is_agreed(votes: [Vote], tag: Tag, agreement: Agreement) -> Bool {
  support = votes.count(vote => vote.tag == tag)
  support >= agreement.min_votes and support * 100 >= votes.size * agreement.min_percent
}

// Returns the tag that the votes agree on, or none if they need another opinion.
pub fn settled_tag(votes: [Vote], agreement: Agreement) -> read Tag? {
  require agreement.is_valid()
  claim if result is some(tag) { is_agreed(votes, tag, agreement) }
  claim if result is none {
    every vote in votes { not is_agreed(votes, vote.tag, agreement) }
  }

  // A tie or a minority never wins.
  claim if result is some(tag) {
    votes.count(vote => vote.tag == tag) > votes.count(vote => vote.tag != tag)
  }

  for candidate in votes {
    support = votes.count(vote => vote.tag == candidate.tag)
    if support >= agreement.min_votes and support * 100 >= votes.size * agreement.min_percent {
      return candidate.tag
    }
  }

  none
}

// These are the names of all who have voted, and of nobody else.
pub spec fn are_voters(names: [Text], votes: [Vote]) -> Bool {
  opaque
  (every vote in votes { names.has(vote.volunteer) }) and every name in names {
    any vote in votes { vote.volunteer == name }
  }
}

pub fn voters(votes: [Vote]) -> List<Text> {
  claim are_voters(result, votes)

  votes.map(vote => copy vote.volunteer).sorted()
}

pub spec fn differ(votes: [Vote]) -> Bool {
  opaque
  any a in votes {
    any b in votes { a.tag != b.tag }
  }
}

pub fn is_disputed(votes: [Vote]) -> Bool {
  claim result == differ(votes)

  votes.any(vote => vote.tag != votes[0].tag)
}
