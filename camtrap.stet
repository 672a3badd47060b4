// A register of camera trap photographs. It keeps what it's told, and one index that only uploads
// read. Each report is worked out afresh, so no correction can leave a stale visit behind.
//
// Times are whole seconds since 1970. Arguments are plain values that each call checks, so that bad
// input is a Problem and never stops a call.
//
// This file has the state. The calls that change it are in changes/, and those that read it are in
// reports/, each with its own types and spec functions.

part changes/cards, changes/logs, changes/tagging
part reports/photo, reports/queue, reports/overruled
part reports/visit_list, reports/visit_rates
part camtrap_laws

import ./aliases { Alias, Aliases }
import ./camera { Camera }
import ./clock { CameraClock, ClockCheck, Timing, are_consistent }
import ./problems { Problem }
import ./rates { Rates, are_rows_for, are_those_with_no_card }
import ./spans { Span, SpanSet, Time, covers }
import ./tags { Agreement, Ballot, SpeciesSet, Tag, Verdict, Vote, are_voters, differ, is_present }
import ./visits { Shot, Sighting, Visit, appearances, are_grouped, times_sighted }

data Photo { camera: Text, card: Span, stamp: Time }

data Ruling { expert: Text, species: SpeciesSet }

pub type Register {
  cameras: Map<Text, Camera> = Map(),
  photos: Map<Text, Photo> = Map(),
  // An index of `photos`, so that an upload needn't search them. It has the camera and dates of
  // each card that has a photograph.
  filled_cards: Set<(Text, Span)> = Set(),
  // These are kept apart from the photographs, so that withdrawing a card loses nobody's work.
  ballots: Map<Text, Ballot> = Map(),
  rulings: Map<Text, Ruling> = Map(),
  // Only the reports apply these. Votes and rulings keep the names that they were given with.
  aliases: Aliases = Aliases(),
}
  // Each photograph is on a card that its camera has.
  claim every _, photo in @photos {
    photo.card.is_valid() and has_card(@cameras, photo.camera, photo.card)
  }

  // The index has just the cards that have a photograph.
  claim every _, photo in @photos { @filled_cards.has((photo.camera, photo.card)) }
  claim every key in @filled_cards {
    any _, photo in @photos { photo.is_on(key.0, key.1) }
  }

spec fn has_card(cameras: Map<Text, Camera>, name: Str, span: Span) -> Bool {
  cameras.get(name) is some(camera) and camera.cards.has(span)
}

export fn Register.new() -> Register {
  claim result.cameras.is_empty() and result.photos.is_empty()
  claim result.ballots.is_empty() and result.rulings.is_empty() and result.aliases.follow([])

  Register {}
}

spec fn Photo.is_on(self, camera: Str, card: Span) -> Bool { @camera == camera and @card == card }

// A camera that the register hasn't heard of is like one with no cards, outages or clock checks.
spec fn Register.camera_named(self, name: Str) -> Camera { @cameras.get(name) else Camera() }

// No vote, ruling or alias has changed, and nor has any camera but this one.
spec fn Register.keeps_the_rest(self, before: Register, camera: Str) -> Bool {
  identical(@ballots, before.ballots)
    and identical(@rulings, before.rulings)
    and identical(@aliases, before.aliases)
    and every other: Text {
      other == camera or identical(@cameras.get(other), before.cameras.get(other))
    }
}

fn Register.votes_on(self, photo: Str) -> [Vote] {
  claim if @ballots.has(photo) { result == @ballots[photo].votes } else { result.is_empty() }

  if @ballots.get(photo) is some(ballot) { ballot.votes[..] } else { [] }
}
