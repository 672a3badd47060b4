// A register of camera trap photographs. It keeps what it's told, and one index that only uploads
// read. Each report is worked out afresh, so no correction can leave a stale visit behind.
//
// Times are whole seconds since 1970. Arguments are plain values that each call checks, so that bad
// input is a Problem and never stops a call.

part changes/cards, changes/logs, changes/tagging
part camtrap_laws

import ./aliases { Alias, Aliases }
import ./camera { Camera }
import ./clock { CameraClock, ClockCheck, Timing, are_consistent }
import ./problems { Problem }
import ./rates { Rates, are_rows_for, are_those_with_no_card }
import ./spans { Span, SpanSet, Time, covers }
import ./tags { Agreement, Ballot, SpeciesSet, Tag, Verdict, Vote, are_voters, differ, is_present }
import ./visits { Shot, Sighting, Visit, appearances, are_grouped, times_sighted }

data Photo { camera: Text, card: Span, stamp: Time }

data Ruling { expert: Text, species: SpeciesSet }

pub type Register {
  cameras: Map<Text, Camera> = Map(),
  photos: Map<Text, Photo> = Map(),
  // An index of `photos`, so that an upload needn't search them. It has the camera and dates of
  // each card that has a photograph.
  filled_cards: Set<(Text, Span)> = Set(),
  // These are kept apart from the photographs, so that withdrawing a card loses nobody's work.
  ballots: Map<Text, Ballot> = Map(),
  rulings: Map<Text, Ruling> = Map(),
  // Only the reports apply these. Votes and rulings keep the names that they were given with.
  aliases: Aliases = Aliases(),
}
  // Each photograph is on a card that its camera has.
  claim every _, photo in @photos {
    photo.card.is_valid() and has_card(@cameras, photo.camera, photo.card)
  }

  // The index has just the cards that have a photograph.
  claim every _, photo in @photos { @filled_cards.has((photo.camera, photo.card)) }
  claim every key in @filled_cards {
    any _, photo in @photos { photo.is_on(key.0, key.1) }
  }

spec fn has_card(cameras: Map<Text, Camera>, name: Str, span: Span) -> Bool {
  cameras.get(name) is some(camera) and camera.cards.has(span)
}

export fn Register.new() -> Register {
  claim result.cameras.is_empty() and result.photos.is_empty()
  claim result.ballots.is_empty() and result.rulings.is_empty() and result.aliases.follow([])

  Register {}
}

spec fn Photo.is_on(self, camera: Str, card: Span) -> Bool { @camera == camera and @card == card }

// A camera that the register hasn't heard of is like one with no cards, outages or clock checks.
spec fn Register.camera_named(self, name: Str) -> Camera { @cameras.get(name) else Camera() }

// No vote, ruling or alias has changed, and nor has any camera but this one.
spec fn Register.keeps_the_rest(self, before: Register, camera: Str) -> Bool {
  identical(@ballots, before.ballots)
    and identical(@rulings, before.rulings)
    and identical(@aliases, before.aliases)
    and every other: Text {
      other == camera or identical(@cameras.get(other), before.cameras.get(other))
    }
}

fn Register.votes_on(self, photo: Str) -> [Vote] {
  claim if @ballots.has(photo) { result == @ballots[photo].votes } else { result.is_empty() }

  if @ballots.get(photo) is some(ballot) { ballot.votes[..] } else { [] }
}

fn Register.counted_votes(self, photo: Str) -> List<Vote> {
  claim tags.are_renamed(@votes_on(photo), result, @aliases)
  claim if @aliases.follow([]) { result == @votes_on(photo) }

  prove if @aliases.follow([]) {
    every vote in @votes_on(photo) {
      vote.species.is_counted_as_given(@aliases) and vote.counted(@aliases) == vote
    }
  }

  @votes_on(photo).map(vote => vote.counted(@aliases))
}

// Copying votes takes as long as judging them, so it's only done if the aliases change a name.
fn Register.with_counted_votes<R: Owned>(self, photo: Str, use: pure fn([Vote]) -> R) -> R {
  given = @votes_on(photo)
  if given.all(vote => vote.species.is_counted_as_given(@aliases)) { return use(given) }
  use(@counted_votes(photo))
}

fn Register.verdict(self, photo: Str, agreement: Agreement) -> Verdict {
  require agreement.is_valid()
  claim tags.are_present(result.present, @counted_votes(photo), agreement)
  claim tags.are_open(result.open, @counted_votes(photo), agreement)
  claim result == tags.judge(@counted_votes(photo), agreement)
  claim result.is_settled == tags.settle(@counted_votes(photo), agreement)

  @with_counted_votes(photo, votes => tags.judge(votes, agreement))
}

fn Register.is_disputed(self, photo: Str) -> Bool {
  claim result == differ(@counted_votes(photo))

  @with_counted_votes(photo, tags.is_disputed)
}

fn Register.camera_of(self, photo: Photo) -> read Camera {
  proved require @cameras.has(photo.camera)

  @cameras[photo.camera]
}

fn Register.timing(self, photo: Photo) -> Timing {
  proved require @cameras.has(photo.camera) and photo.card.is_valid()

  known = @camera_of(photo)
  known.clock.timing(photo.stamp, photo.card, known.outages)
}

// Whether this is the photograph's camera, and the time and the mark that its clock gives for the
// stamp, the card and the outages.
spec fn Register.was_taken(self, id: Str, camera: Str, time: Int, is_in_doubt: Bool) -> Bool {
  @photos.get(id) is some(photo)
    and photo.camera == camera
    and @cameras.get(camera) is some(known)
    and time == known.clock.timing(photo.stamp, photo.card, known.outages).time
    and is_in_doubt == known.clock.timing(photo.stamp, photo.card, known.outages).is_in_doubt
}

// A photograph that needs another opinion, with its true time.
pub data Unsettled {
  photo: Text,
  camera: Text,
  time: Int,
  // The time is a guess.
  is_in_doubt: Bool,
  // Those who have voted, in order of name, so that someone else can be asked.
  voters: List<Text>,
  // Two votes name different sets of species. Otherwise there are just too few.
  is_disputed: Bool,
  // The species that it already has visits for, and those still to be decided, in order of name.
  present: List<Text>,
  open: List<Text>,
}

// Whether an expert or the volunteers have decided what's in this photograph, which may be nothing.
spec fn Register.is_settled(self, photo: Str, agreement: Agreement) -> Bool {
  @rulings.has(photo) or tags.settle(@counted_votes(photo), agreement)
}

// Returns the photographs that neither a ruling nor their votes settle, in order of camera and
// time.
export fn Register.needs_opinion(self, agreement: Agreement) -> List<Unsettled> fails Problem {
  claim never panics
  claim succeeds == agreement.is_valid()
  claim if succeeds {
    every id: Text {
      result.count(each => each.photo == id)
        == Int(@photos.has(id) and not @is_settled(id, agreement))
    }
  }

  claim if succeeds {
    every each in result {
      @was_taken(each.photo, each.camera, each.time, each.is_in_doubt)
    }
  }

  claim if succeeds {
    every each in result {
      votes = @counted_votes(each.photo)
      are_voters(each.voters, @votes_on(each.photo))
        and each.is_disputed == differ(votes)
        and tags.are_present(each.present, votes, agreement)
        and tags.are_open(each.open, votes, agreement)
    }
  }

  if not agreement.is_valid() { fail :invalid_agreement }

  var unsettled = List<Unsettled>()
  for id, photo in @photos {
    invariant every other: Text {
      unsettled.count(each => each.photo == other)
        == Int(@photos.has(other) and not _rest.has(other) and not @is_settled(other, agreement))
    }

    invariant every each in unsettled { are_voters(each.voters, @votes_on(each.photo)) }
    invariant every each in unsettled { each.is_disputed == differ(@counted_votes(each.photo)) }
    invariant every each in unsettled {
      tags.are_present(each.present, @counted_votes(each.photo), agreement)
    }

    invariant every each in unsettled {
      tags.are_open(each.open, @counted_votes(each.photo), agreement)
    }

    if @rulings.has(id) { continue }
    verdict = @verdict(id, agreement)
    if verdict.is_settled { continue }
    Timing { time, is_in_doubt } = @timing(photo)
    unsettled.push(Unsettled {
      photo: id,
      camera: photo.camera,
      time,
      is_in_doubt,
      voters: tags.voters(@votes_on(id)),
      is_disputed: @is_disputed(id),
      present: verdict.present,
      open: verdict.open,
    })
  }

  unsettled.sort_by(each => (each.camera[..], each.time, each.photo[..]))
  unsettled
}

// A photograph whose ruling leaves out a present species, or differs from what its votes alone
// would settle, with its true time.
pub data Overruled {
  photo: Text,
  camera: Text,
  time: Int,
  // The time is a guess.
  is_in_doubt: Bool,
  expert: Text,
  // The expert's species and the volunteers', in order of name. Blank is an empty list.
  ruled: List<Text>,
  present: List<Text>,
}

spec fn Register.is_overruled(self, photo: Str, agreement: Agreement) -> Bool {
  votes = @counted_votes(photo)
  @photos.has(photo) and @rulings.get(photo) is some(ruling) and any name: Text {
    ruling.species.counted(@aliases).names.has(name) != is_present(votes, name, agreement)
      and (is_present(votes, name, agreement) or tags.settle(votes, agreement))
  }
}

spec fn Register.is_true_of_ruling(self, entry: Overruled, agreement: Agreement) -> Bool {
  opaque
  @was_taken(entry.photo, entry.camera, entry.time, entry.is_in_doubt)
    and @rulings.get(entry.photo) is some(ruling)
    and entry.expert == ruling.expert
    and entry.ruled == ruling.species.counted(@aliases).names
    and tags.are_present(entry.present, @counted_votes(entry.photo), agreement)
}

// Returns the photographs on which an expert and the volunteers differ, in order of camera, time
// and id.
export fn Register.overruled(self, agreement: Agreement) -> List<Overruled> fails Problem {
  claim never panics
  claim succeeds == agreement.is_valid()
  claim if succeeds {
    every id: Text {
      result.count(each => each.photo == id) == Int(@is_overruled(id, agreement))
    }
  }

  claim if succeeds {
    every each in result { @is_true_of_ruling(each, agreement) }
  }

  if not agreement.is_valid() { fail :invalid_agreement }

  var overruled = List<Overruled>()
  for id, ruling in @rulings {
    invariant every other: Text {
      overruled.count(each => each.photo == other)
        == Int(not _rest.has(other) and @is_overruled(other, agreement))
    }

    invariant every each in overruled { @is_true_of_ruling(each, agreement) }

    photo = @photos.get(id) else continue
    verdict = @verdict(id, agreement)
    ruled = ruling.species.counted(@aliases)
    if not verdict.contradicts(ruled) { continue }
    Timing { time, is_in_doubt } = @timing(photo)
    overruled.push(Overruled {
      photo: id,
      camera: photo.camera,
      time,
      is_in_doubt,
      expert: ruling.expert,
      ruled: ruled.names,
      present: verdict.present,
    })
  }

  overruled.sort_by(each => (each.camera[..], each.time, each.photo[..]))
  overruled
}

// How tags are settled, and how many seconds without a photograph of a species end its visit.
pub data Rules { agreement: Agreement, quiet_gap: Int }

// Whether the photograph is on a card, and this species is ruled, or else present.
spec fn Register.has_species(self, photo: Str, species: Text, agreement: Agreement) -> Bool {
  @photos.has(photo) and match @rulings.get(photo) {
    some(ruling) => ruling.species.counted(@aliases).names.has(species)
    none => is_present(@counted_votes(photo), species, agreement)
  }
}

// Whether these are the photograph's camera and one of its species, and the shot is rightly timed
// and marked, and names its expert.
spec fn Register.bears_out(
  self,
  camera: Str,
  species: Text,
  shot: Shot,
  agreement: Agreement,
) -> Bool {
  @was_taken(shot.photo, camera, shot.time, shot.is_in_doubt)
    and @has_species(shot.photo, species, agreement)
    and shot.expert == @rulings.get(shot.photo)?.expert
    and @cameras.get(camera) is some(known)
    and shot.in_working_time == known.is_watching(shot.time)
}

// Whether the camera showed this photograph's stamp while it held its card and was watching.
spec fn Register.fits_working_time(self, id: Str) -> Bool {
  @photos.get(id) is some(photo) and @cameras.get(photo.camera) is some(camera) and any time: Int {
    camera.clock.showed(photo.stamp, time) and photo.card.has(time) and camera.is_watching(time)
  }
}

// Returns every visit, in order of camera, species and time.
export fn Register.visits(self, rules: Rules) -> List<Visit> fails Problem {
  claim never panics
  claim succeeds == (rules.agreement.is_valid() and rules.quiet_gap > 0)

  // A photograph is in exactly one visit for each of its species, and in no other.
  claim if succeeds {
    every id: Text, species: Text {
      appearances(result, id, species) == Int(@has_species(id, species, rules.agreement))
    }
  }

  claim if succeeds {
    every visit in result {
      every shot in visit.shots {
        @bears_out(visit.camera, visit.species, shot, rules.agreement)
      }
    }
  }

  claim if succeeds { are_grouped(result, rules.quiet_gap) }

  // A photograph that can have been taken in working time is never put outside it.
  claim if succeeds {
    every visit in result {
      every shot in visit.shots { shot.in_working_time or not @fits_working_time(shot.photo) }
    }
  }

  if not rules.agreement.is_valid() { fail :invalid_agreement }
  if rules.quiet_gap <= 0 { fail :invalid_quiet_gap }
  visits.group(@sightings(rules.agreement), rules.quiet_gap)
}

fn Register.species_of(self, photo: Str, agreement: Agreement) -> List<Text> {
  require agreement.is_valid()
  proved require @photos.has(photo)
  claim tags.are_in_order(result)
  claim every species: Text {
    result.has(species) == @has_species(photo, species, agreement)
  }

  if @rulings.get(photo) is some(ruling) { return ruling.species.counted(@aliases).names }
  @verdict(photo, agreement).present
}

fn Register.sightings(self, agreement: Agreement) -> List<Sighting> {
  require agreement.is_valid()
  claim every id: Text, species: Text {
    times_sighted(result, id, species) == Int(@has_species(id, species, agreement))
  }

  claim every each in result { @bears_out(each.camera, each.species, each.shot, agreement) }
  claim result == @photos.keys().flat_map(id => @sightings_in(id, agreement))

  var sightings = List<Sighting>()
  for id, photo in @photos {
    invariant sightings == @photos.keys()[..@photos.size - _rest.size()]
      .flat_map(done => @sightings_in(done, agreement))
    invariant every other: Text, species: Text {
      times_sighted(sightings, other, species)
        == Int(not _rest.has(other) and @has_species(other, species, agreement))
    }

    names = @species_of(id, agreement)
    if names.is_empty() { continue }
    Timing { time, is_in_doubt } = @timing(photo)
    in_working_time = @camera_of(photo).is_working(time)
    expert = @rulings.get(id)?.expert
    spec before = sightings
    for at, species in names {
      invariant sightings == before + @sightings_in(id, agreement)[..at]
      invariant every other: Text, name: Text {
        times_sighted(sightings, other, name)
          == times_sighted(before, other, name) + Int(other == id and names[..at].has(name))
      }

      shot = Shot { photo: id, time, in_working_time, is_in_doubt, expert }
      sightings.push(Sighting { camera: photo.camera, species, shot })
    }
  }

  sightings
}

// Returns the visits per working camera day in a period, for each camera and for all of them.
export fn Register.rates(self, rules: Rules, period: Span) -> Rates fails Problem {
  claim succeeds == (period.is_valid() and rules.agreement.is_valid() and rules.quiet_gap > 0)
  claim if succeeds {
    result.has_true_effort(@cameras, period) and are_rows_for(result.cameras, @cameras)
  }

  claim if succeeds {
    are_those_with_no_card(result.cameras_with_no_card, @cameras)
  }

  // No outage or clock check goes unseen: its camera has a row, or is named.
  claim if succeeds {
    every name, camera in @cameras {
      if camera.has_log() {
        result.cameras.any(row => row.camera == name) or result.cameras_with_no_card.has(name)
      }
    }
  }

  claim if succeeds { result.has_true_counts(@visits(rules), period) }
  claim if succeeds {
    result.overall.has_true_rates() and every row in result.cameras { row.tally.has_true_rates() }
  }

  claim if succeeds {
    result.overall.waiting == result.cameras.sum(row => row.tally.waiting)
      and every row in result.cameras {
        row.tally.waiting == @count_waiting(@photos.keys(), row.camera, rules.agreement, period)
      }
  }

  if not period.is_valid() { fail :invalid_span }
  Rates.of(@cameras, @visits(rules), @waiting_by_camera(rules.agreement, period), period)
}

// Whether the photograph is in the queue, and timed in this camera's working time within the
// period.
spec fn Register.is_waiting(
  self,
  id: Str,
  camera: Str,
  agreement: Agreement,
  period: Span,
) -> Bool {
  photo = @photos.get(id) else return false
  time = @timing(photo).time
  photo.camera == camera
    and not @is_settled(id, agreement)
    and @cameras[camera].is_watching(time)
    and period.has(time)
}

spec fn Register.count_waiting(
  self,
  ids: [Text],
  camera: Str,
  agreement: Agreement,
  period: Span,
) -> Int {
  ids.count(id => @is_waiting(id, camera, agreement, period))
}

fn Register.waiting_by_camera(self, agreement: Agreement, period: Span) -> Map<Text, Int> {
  require agreement.is_valid()
  claim every camera: Text {
    (result.get(camera) else 0) == @count_waiting(@photos.keys(), camera, agreement, period)
  }

  var waiting = Map<Text, Int>()
  for id, photo in @photos {
    invariant every camera: Text {
      done = @photos.keys()[..@photos.size - _rest.size()]
      (waiting.get(camera) else 0) == @count_waiting(done, camera, agreement, period)
    }

    if @rulings.has(id) or @verdict(id, agreement).is_settled { continue }
    time = @timing(photo).time
    if period.has(time) and @camera_of(photo).is_working(time) { waiting.increment(photo.camera) }
  }

  waiting
}
