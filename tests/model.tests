// Compares the register with a slow, plain model, through any run of uploads and corrections. The
// model shares no code with the library, and forgets a mistake as soon as it's corrected.

import ../aliases { Alias }
import ../camtrap { Card, Frame, Overruled, Register, Rules, Unsettled }
import ../clock { ClockCheck }
import ../spans { Span }
import ../tags { Agreement, Tag }

// The world is small, so that steps often meet.
type Site = ford | oak
type Person = ann | bob | cy | di
type Expert = xi | yan
type Animal = badger | deer | fox
type Seen = one(Animal) | several(List<Animal>) | nothing
type Slot = Int where 0 <= it <= 4
type Length = Int where 1 <= it <= 4
type Second = Int where 0 <= it <= 60
type Offset = Int where -2 <= it <= 22
type ClockError = Int where -6 <= it <= 6
type Dates = (Slot, Length)
type Gap = Int where 1 <= it <= 12
type MinVotes = Int where 1 <= it <= 2
type Percent = Int where 51 <= it <= 100

// A u8 picks one of the cards or photographs that have been offered, even if it's not in the
// register now.
type Step =
  | upload(Site, Dates, List<Offset>)
  // The same card comes again, perhaps with more photographs.
  | upload_again(u8, List<Offset>)
  // Other photographs come with a card's camera and dates.
  | upload_others(u8, List<Offset>)
  // A card's photographs are offered for another camera or other dates.
  | move(u8, Site, Dates)
  // The same, after the card has been withdrawn.
  | correct_card(u8, Site, Dates)
  | restamp(u8, ClockError)
  | withdraw_card(u8)
  | withdraw_dates(Site, Dates)
  | vote(u8, Person, Seen)
  | all_vote(Seen)
  | withdraw_vote(u8, Person)
  | rule(List<u8>, Expert, Seen)
  | withdraw_rulings(List<u8>)
  | aliases(List<(Animal, Animal)>)
  // Few long lists are valid, but a list of one pair always is.
  | alias(Animal, Animal)
  | outages(Site, List<(Second, Gap)>)
  | checks(Site, List<(Second, ClockError, Bool)>)
  // One more check joins the camera's list, and is about an hour out, which is near the limit.
  | slip(Site, Second, ClockError, Bool)

data Photo { id: Text, site: Site, card: Span, stamp: Int }

data Model {
  cards: List<(Site, Span)> = [],
  photos: List<Photo> = [],
  votes: Map<(Text, Person), Set<Animal>> = Map(),
  rulings: Map<Text, (Expert, List<Animal>)> = Map(),
  aliases: List<(Animal, Animal)> = [],
  outages: Map<Site, List<Span>> = Map(),
  checks: Map<Site, List<ClockCheck>> = Map(),
}

// Two cards may touch, overlap, share one end, or lie one inside the other.
fn span_of(dates: Dates) -> Span { Span { start: dates.0 * 10, end: (dates.0 + dates.1) * 10 } }
fn includes(span: Span, time: Int) -> Bool { span.start <= time < span.end }

fn tag_of(seen: Seen) -> Tag {
  if seen is :nothing { :blank } else { :species(names_of(animals_in(seen))) }
}

fn animals_in(seen: Seen) -> List<Animal> {
  match seen {
    :one(animal) => [animal]
    :several(animals) => animals
    :nothing => []
  }
}

fn names_of(animals: [Animal]) -> List<Text> { animals.map(animal => copy animal.name) }

fn Model.upload(edit self, site: Site, card: Span, photos: [Photo]) -> Int? {
  for (other_site, other) in @cards {
    is_overlap = other.start < card.end and card.start < other.end
    if other_site == site and other != card and is_overlap { return none }
  }

  if photos.any(new => @photos.any(known => known.id == new.id and known != new)) { return none }

  held = @photos.filter(photo => photo.site == site and photo.card == card)
  if held.size > 0 and photos.size > 0 and not photos.any(photo => held.has(photo)) { return none }

  before = @photos.size
  @cards.push_unique((site, card))
  for photo in photos { @photos.push_unique(photo) }
  @photos.size - before
}

// Whether, between settings, a later check always shows a later time.
fn only_runs_forward(checks: [ClockCheck]) -> Bool {
  checks.all(a => checks.all(b => {
    if a == b or set_at(checks, a) != set_at(checks, b) { return true }
    (a.actual - b.actual) * (a.shown - b.shown) > 0
  }))
}

// Whether the clock's error changes by more than an hour plus a tenth of the time, from one check
// to the next.
fn drifts_too_far(checks: [ClockCheck]) -> Bool {
  checks.filter(check => not check.was_set).any(check => {
    earlier = checks.filter(each => each.actual < check.actual)
    last = earlier.max_by(each => (each.actual, each.was_set)) else return false
    gained = (check.shown - check.actual) - (last.shown - last.actual)
    F64(gained.abs()) > 3600.0 + F64(check.actual - last.actual) / 10.0
  })
}

// Returns when the clock was last set before a check was made, or -1 if it never was.
fn set_at(checks: [ClockCheck], check: ClockCheck) -> Int {
  if check.was_set { return check.actual }
  checks.filter(each => each.was_set and each.actual < check.actual).map(each => each.actual).max()
    else -1
}

// At this second, the clock had last been set at `since`, and so would give a photograph this time.
data Trial { second: Int, since: Int, time: Int }

// Tries the clock as it was set at each second that the card was in.
fn Model.trials(self, photo: Photo) -> List<Trial> {
  checks = @checks.get(photo.site) else []
  var trials = List<Trial>()
  for second in photo.card.start..photo.card.end {
    since = set_at(checks, ClockCheck { actual: second + 1, shown: 0 })
    time = drifted(checks.filter(check => set_at(checks, check) == since), photo.stamp)
    trials.push(Trial { second, since, time })
  }

  trials
}

fn Model.time_of(self, photo: Photo) -> Int {
  trials = @trials(photo)
  best = trials.min_by(
    each => ((each.time - each.second).abs(), @is_out(photo.site, each.time), each.since)
  )
  best?.time else panic("a card is in for at least a second")
}

// A setting gives a stamp one time, so each that fits is found once.
fn Model.is_in_doubt(self, photo: Photo) -> Bool {
  fits = @trials(photo).filter(each => each.time == each.second)
  fits.size != 1 and fits.count(each => not @is_out(photo.site, each.time)) != 1
}

fn drifted(checks: [ClockCheck], stamp: Int) -> Int {
  before = checks.filter(check => check.shown <= stamp).map(c => (c.shown, c.actual)).max()
  after = checks.filter(check => check.shown > stamp).map(c => (c.shown, c.actual)).min()
  if before is some(a) and after is some(b) {
    return (a.1 * (b.0 - stamp) + b.1 * (stamp - a.0)) / (b.0 - a.0)
  }

  (shown, actual) = (before else after) else (0, 0)
  stamp - shown + actual
}

// Returns the model as if each vote and ruling had been given with the names that are counted.
fn Model.as_counted(self) -> Model {
  var model = Model { ..self, aliases: [] }
  for key, vote in @votes { model.votes[key] = Set.of(@counted(vote.keys())) }
  for id, (expert, ruled) in @rulings { model.rulings[id] = (expert, @counted(ruled)) }
  model
}

fn Model.counted(self, animals: [Animal]) -> List<Animal> {
  animals.map(animal => (@aliases.first_where(pair => pair.0 == animal) else (animal, animal)).1)
}

// Whether enough of those who voted on the photograph say so.
fn Model.agree(self, photo: Photo, agreement: Agreement, says: fn(Set<Animal>) -> Bool) -> Bool {
  cast = Person.all.filter_map(person => copy @votes.get((photo.id, person)))
  n = cast.count(vote => says(vote))
  n >= agreement.min_votes and n * 100 / cast.size >= agreement.min_percent
}

fn Model.present(self, photo: Photo, agreement: Agreement) -> List<Animal> {
  Animal.all.filter(animal => @agree(photo, agreement, vote => vote.has(animal)))
}

fn Model.open(self, photo: Photo, agreement: Agreement) -> List<Animal> {
  Animal.all.filter(animal => {
    Person.all.any(person => @votes.get((photo.id, person)) is some(vote) and vote.has(animal))
      and not @agree(photo, agreement, vote => vote.has(animal))
      and not @agree(photo, agreement, vote => not vote.has(animal))
  })
}

fn Model.settled(self, photo: Photo, agreement: Agreement) -> List<Animal>? {
  if @agree(photo, agreement, vote => vote.is_empty()) { return [] }
  present = @present(photo, agreement)
  if present.size > 0 and @open(photo, agreement).is_empty() { present } else { none }
}

fn Model.species(self, photo: Photo, agreement: Agreement) -> List<Animal> {
  (_, ruled) = @rulings.get(photo.id) else return @present(photo, agreement)
  Animal.all.filter(animal => ruled.has(animal))
}

fn Model.unsettled(self, agreement: Agreement) -> List<Unsettled> {
  var unsettled = List<Unsettled>()
  for photo in @photos.filter(
    photo => not @rulings.has(photo.id) and @settled(photo, agreement) is none
  ) {
    voters = Person.all.filter(person => @votes.has((photo.id, person)))
    unsettled.push(Unsettled {
      photo: photo.id,
      camera: photo.site.name,
      time: @time_of(photo),
      is_in_doubt: @is_in_doubt(photo),
      voters: voters.map(person => copy person.name),
      is_disputed: voters.any(a => voters.any(b => @votes[(photo.id, a)] != @votes[(photo.id, b)])),
      present: names_of(@present(photo, agreement)),
      open: names_of(@open(photo, agreement)),
    })
  }

  unsettled.sorted_by(each => (each.camera[..], each.time, each.photo[..]))
}

fn Model.overruled(self, agreement: Agreement) -> List<Overruled> {
  var overruled = List<Overruled>()
  for photo in @photos {
    (expert, ruled) = @rulings.get(photo.id) else continue
    present = @present(photo, agreement)
    differs = @settled(photo, agreement) is some(settled) and Set.of(settled) != Set.of(ruled)
    if not differs and present.all(animal => ruled.has(animal)) { continue }
    overruled.push(Overruled {
      photo: photo.id,
      camera: photo.site.name,
      time: @time_of(photo),
      is_in_doubt: @is_in_doubt(photo),
      expert: expert.name,
      ruled: names_of(@species(photo, agreement)),
      present: names_of(present),
    })
  }

  overruled.sorted_by(each => (each.camera[..], each.time, each.photo[..]))
}

fn Model.is_working(self, site: Site, time: Int) -> Bool {
  @cards.any(((at, card)) => at == site and includes(card, time)) and not @is_out(site, time)
}

fn Model.is_out(self, site: Site, time: Int) -> Bool {
  (@outages.get(site) else []).any(outage => includes(outage, time))
}

// A shot is its time, its id and whether that time is in doubt.
data Stay { site: Site, seen: Animal, shots: List<(Int, Text, Bool)> }

// A visit begins at each photograph that has no other in the gap before it.
fn Model.stays(self, rules: Rules) -> List<Stay> {
  var stays = List<Stay>()
  for site in Site.all {
    for seen in Animal.all {
      photos = @photos.filter(p => p.site == site and @species(p, rules.agreement).has(seen))
      shots = photos.map(photo => (@time_of(photo), copy photo.id, @is_in_doubt(photo))).sorted()
      for at, shot in shots {
        if shots[..at].all(earlier => earlier.0 + rules.quiet_gap <= shot.0) {
          stays.push(Stay { site, seen, shots: [] })
        }

        stays[stays.size - 1].shots.push(shot)
      }
    }
  }

  stays
}

data Offer { site: Site, card: Span, frames: List<Frame> }

// The model and the register, with all that has been offered to them.
data Run {
  model: Model = Model {},
  register: Register = Register(),
  offers: List<Offer> = [],
  ids: List<Text> = [],
}

// An id says nothing of its camera or its stamp, and ids don't sort in the order that they're made.
fn Run.new_frames(edit self, card: Span, offsets: [Offset]) -> List<Frame> {
  var frames = List<Frame>()
  for offset in offsets {
    id = "{@ids.size * 7 % 10}-{@ids.size}"
    frames.push(Frame { id, stamp: card.start + offset })
    @ids.push(id)
  }

  frames
}

fn Run.offer_at(self, pick: u8) -> Offer { @offers[pick % @offers.size] }

fn Run.upload(edit self, offer: Offer) {
  Offer { site, card, frames } = offer
  photos = frames.map(frame => Photo { id: frame.id, site, card, stamp: frame.stamp })
  given = Card { camera: site.name, span: card, frames }
  added: Int? = @register.upload(given) catch _ { none }
  expect added == @model.upload(site, card, photos)
  @offers.push_unique(offer)
}

fn Run.withdraw_card(edit self, site: Site, card: Span) {
  if not @model.cards.has((site, card)) {
    expect @register.withdraw_card(site.name, card) fails :unknown_card
    return
  }

  @register.withdraw_card(site.name, card)
  @model.cards.retain(each => each != (site, card))
  @model.photos.retain(photo => (photo.site, photo.card) != (site, card))
}

fn Run.vote(edit self, id: Text, person: Person, seen: Seen) {
  if seen == :several([]) {
    expect @register.vote(id, person.name, tag_of(seen)) fails :empty_list
    return
  }

  if not @model.photos.any(photo => photo.id == id) {
    expect @register.vote(id, person.name, tag_of(seen)) fails :unknown_photo(_)
    return
  }

  @register.vote(id, person.name, tag_of(seen))
  @model.votes[(id, person)] = Set.of(animals_in(seen))
}

fn Run.ids_at(self, picks: [u8]) -> List<Text> {
  if @ids.is_empty() { [] } else { picks.map(pick => copy @ids[pick % @ids.size]) }
}

fn Run.rule(edit self, ids: [Text], expert: Expert, seen: Seen) {
  if ids.is_empty() or seen == :several([]) {
    expect @register.rule(ids, expert.name, tag_of(seen)) fails :empty_list
  } else if not ids.all(id => @model.photos.any(photo => photo.id == id)) {
    expect @register.rule(ids, expert.name, tag_of(seen)) fails :unknown_photo(_)
  } else {
    @register.rule(ids, expert.name, tag_of(seen))
    for id in ids { @model.rulings[id] = (expert, animals_in(seen)) }
  }
}

fn Run.set_aliases(edit self, pairs: [(Animal, Animal)]) {
  list = pairs.map(pair => Alias { name: pair.0.name, counts_as: pair.1.name })
  has_conflict = pairs.any(a => pairs.any(b => a.0 == b.0 and a.1 != b.1))
  has_chain = pairs.any(a => pairs.any(b => a.1 == b.0 and b.0 != b.1))
  if has_conflict {
    expect @register.set_aliases(list) fails :alias_conflict(_)
  } else if has_chain {
    expect @register.set_aliases(list) fails :alias_chain(_)
  } else {
    @register.set_aliases(list)
    @model.aliases = pairs
  }
}

fn Run.set_checks(edit self, site: Site, checks: [ClockCheck]) {
  if drifts_too_far(checks) and only_runs_forward(checks) {
    expect @register.set_clock_checks(site.name, checks) fails :clock_drifts_too_far(_)
  } else if drifts_too_far(checks) {
    // It has both faults, and either is a reason.
    expect @register.set_clock_checks(site.name, checks) fails :clock_drifts_too_far(_)
      | :clock_runs_backward(_)
  } else if not only_runs_forward(checks) {
    expect @register.set_clock_checks(site.name, checks) fails :clock_runs_backward(_)
  } else {
    @register.set_clock_checks(site.name, checks)
    @model.checks[site] = checks
  }
}

fn Run.take_step(edit self, step: Step) {
  match step {
    :upload(site, dates, offsets) => {
      card = span_of(dates)
      frames = @new_frames(card, offsets)
      @upload(Offer { site, card, frames })
    }
    :upload_again(pick, offsets) => {
      offer = @offer_at(pick)
      more = @new_frames(offer.card, offsets)
      @upload(Offer { ..offer, frames: more + offer.frames.reversed() + more })
    }
    :upload_others(pick, offsets) => {
      offer = @offer_at(pick)
      frames = @new_frames(offer.card, offsets)
      @upload(Offer { ..offer, frames })
    }
    :move(pick, site, dates) => @upload(Offer { ..@offer_at(pick), site, card: span_of(dates) })
    :correct_card(pick, site, dates) => {
      @take_step(:withdraw_card(pick))
      @take_step(:move(pick, site, dates))
    }
    :restamp(pick, by) => {
      offer = @offer_at(pick)
      frames = offer.frames.map(frame => Frame { ..frame, stamp: frame.stamp + by })
      @upload(Offer { ..offer, frames })
    }
    :withdraw_card(pick) => {
      offer = @offer_at(pick)
      @withdraw_card(offer.site, offer.card)
    }
    :withdraw_dates(site, dates) => @withdraw_card(site, span_of(dates))
    :vote(pick, person, seen) => {
      if not @ids.is_empty() { @vote(@ids[pick % @ids.size], person, seen) }
    }
    :all_vote(seen) => {
      for id in copy @ids {
        for person in [Person.ann, Person.bob] { @vote(id, person, seen) }
      }
    }
    :withdraw_vote(pick, person) => {
      if @ids.is_empty() { return }
      id = @ids[pick % @ids.size]
      @register.withdraw_vote(id, person.name)
      @model.votes.swap_remove((id, person))
    }
    :rule(picks, expert, seen) => @rule(@ids_at(picks), expert, seen)
    :withdraw_rulings(picks) => {
      ids = @ids_at(picks)
      @register.withdraw_rulings(ids)
      @model.rulings.retain((id, _) => not ids.has(id))
    }
    :aliases(pairs) => @set_aliases(pairs)
    :alias(name, counts_as) => @set_aliases([(name, counts_as)])
    :outages(site, drawn) => {
      outages = drawn.map(((start, length)) => Span { start, end: start + length })
      @register.set_outages(site.name, outages)
      @model.outages[site] = outages
    }
    :checks(site, drawn) => {
      checks = drawn.map(((at, by, was_set)) => ClockCheck { actual: at, shown: at + by, was_set })
      @set_checks(site, checks)
    }
    :slip(site, at, by, is_fast) => {
      slip = ClockCheck { actual: at, shown: at + by + if is_fast { 3600 } else { -3600 } }
      @set_checks(site, (@model.checks.get(site) else []) + [slip])
    }
  }
}

// A tally's whole numbers. `visits` has a count for each species that has any.
data Figures {
  working_seconds: Int = 0,
  visits: List<(Text, Int)> = [],
  uncounted: Int = 0,
  in_doubt: Int = 0,
  waiting: Int = 0,
}

fn Model.tally(self, sites: [Site], stays: [Stay], queue: [Unsettled], period: Span) -> Figures {
  var figures = Figures {}, counted = List<Text>()
  for site in sites {
    for time in period.start..period.end {
      if @is_working(site, time) { figures.working_seconds += 1 }
    }

    for stay in stays.filter(stay => stay.site == site) {
      match stay.shots.map(shot => shot.0).filter(time => @is_working(site, time)).min() {
        some(time) => if includes(period, time) {
          counted.push(stay.seen.name)
          if stay.shots.any(shot => shot.2) { figures.in_doubt += 1 }
        }
        none => figures.uncounted += 1
      }
    }

    figures.waiting += queue.count(
      each => each.camera == site.name
        and @is_working(site, each.time)
        and includes(period, each.time)
    )
  }

  counts = names_of(Animal.all).map(name => (copy name, counted.count(each => each == name)))
  figures.visits = counts.filter(((_, n)) => n > 0)
  figures
}

fn compare(model: Model, register: Register, rules: Rules, period: Span) {
  stays = model.stays(rules)
  visits = register.visits(rules)
  expect visits.map(
    v => (
      v.camera,
      v.species,
      v.shots.map(shot => (Int(shot.time), copy shot.photo, shot.is_in_doubt)),
    )
  ) == stays.map(stay => (copy stay.site.name, copy stay.seen.name, stay.shots))
  expect visits.map(visit => visit.shots.map(shot => shot.in_working_time))
    == stays.map(stay => stay.shots.map(shot => model.is_working(stay.site, shot.0)))
  for shot in visits.flat_map(visit => copy visit.shots) {
    expect shot.expert == model.rulings.get(shot.photo).map(ruling => copy ruling.0.name)
  }

  queue = model.unsettled(rules.agreement)
  expect register.needs_opinion(rules.agreement) == queue
  expect register.overruled(rules.agreement) == model.overruled(rules.agreement)

  rates = register.rates(rules, period)
  sites = Site.all.filter(site => model.cards.any(((at, _)) => at == site))
  expect rates.cameras.map(row => row.camera) == sites.map(site => copy site.name)
  logged = Site.all.filter(
    site => (model.outages.get(site) else []).size + (model.checks.get(site) else []).size > 0
  )
  expect rates.cameras_with_no_card
    == logged.filter(site => not sites.has(site)).map(site => copy site.name)
  for at, tally in rates.cameras.map(row => copy row.tally) + [rates.overall] {
    its_sites = if at < sites.size { sites[at..at + 1] } else { sites[..] }
    found = Figures {
      working_seconds: tally.working_seconds,
      visits: tally.species.map(rate => (copy rate.species, rate.visits)),
      uncounted: tally.uncounted_visits,
      in_doubt: tally.visits_in_doubt,
      waiting: tally.waiting,
    }

    expect found == model.tally(its_sites, stays, queue, period)
    expect tally.working_days == F64(tally.working_seconds) / 86_400.0
    for rate in tally.species {
      expect (rate.per_day * F64(tally.working_seconds) / 86_400.0 - F64(rate.visits)).abs() < 1e-9
    }
  }
}

// Compares the answers after each step, and returns the register as it ends up.
fn play(steps: [Step], rules: Rules, period: Span) -> Register {
  var run = Run {}
  for step in steps {
    run.take_step(step)
    compare(run.model.as_counted(), run.register, rules, period)
  }

  run.register
}

test "the register agrees with a plain model" (
  first: List<Offset>,
  steps: List<Step>,
  quiet_gap: Gap,
  agreement: (MinVotes, Percent),
  period: (Offset, Second),
) {
  rules = Rules {
    agreement: Agreement { min_votes: agreement.0, min_percent: agreement.1 },
    quiet_gap,
  }

  // There are visits from the start, so that even a short run has something to correct.
  start: List<Step> = [:upload(:oak, (1, 2), first), :all_vote(:one(:deer))]
  _ = play(start + steps, rules, Span { start: period.0, end: period.0 + period.1 + 1 })
}

// These runs are written out, so that they don't depend on what's generated.
const usual_rules = Rules { agreement: Agreement { min_votes: 2, min_percent: 66 }, quiet_gap: 5 }
const whole_survey = Span { start: 0, end: 80 }

// Returns each visit's camera and photographs, after two volunteers see deer on a first card.
fn visits_after(first: List<Offset>, steps: List<Step>) -> List<(Text, List<Text>)> {
  start: List<Step> = [:upload(:oak, (1, 2), first), :all_vote(:one(:deer))]
  visits = play(start + steps, usual_rules, whole_survey).visits(usual_rules)
  visits.map(visit => (copy visit.camera, visit.shots.map(shot => copy shot.photo)))
}

test "a burst in one second is one visit, in order of id" {
  expect visits_after([3, 3, 3, 3], []) == [("oak", ["0-0", "1-3", "4-2", "7-1"])]
}

test "a photograph only moves to a second camera once its card is withdrawn" {
  expect visits_after([3], [:move(0, :ford, (1, 2))]) == [("oak", ["0-0"])]
  expect visits_after([3], [:correct_card(0, :ford, (1, 2))]) == [("ford", ["0-0"])]
}

test "other photographs only join a card that has none" {
  steps: List<Step> = [:upload_others(0, [4]), :all_vote(:one(:deer))]
  expect visits_after(each([3], []), steps) == [("oak", ["0-0"])]
}

test "while a card is out, a vote on it can be withdrawn but not given" {
  steps: List<Step> = [
    :withdraw_card(0),
    :withdraw_vote(0, :ann),
    :vote(1, :ann, :one(:fox)),
    :upload_again(0, []),
  ]

  expect visits_after([3, 4], steps) == [("oak", ["7-1"])]
}

test "while a card is out, its rulings are kept, and can be withdrawn but not given" {
  steps: List<Step> = [
    :rule([0, 1, 0], :xi, :nothing),
    :withdraw_card(0),
    :withdraw_rulings([0, 2]),
    :rule([2], :yan, :nothing),
    :upload_again(0, []),
  ]

  expect visits_after([3, 4, 5], steps) == [("oak", ["0-0", "4-2"])]
}

test "withdrawing a ruling brings back the votes as they now are, and not an earlier ruling" {
  steps: List<Step> = [
    :rule([0, 1], :xi, :one(:badger)),
    :rule([1, 0], :yan, :several([:fox, :badger, :fox])),
    :vote(1, :bob, :one(:fox)),
  ]

  expect visits_after([3, 4], steps) == [("oak", ["0-0", "7-1"]), ("oak", ["0-0", "7-1"])]
  expect visits_after([3, 4], steps + [:withdraw_rulings([0, 1])]) == [("oak", ["0-0"])]
}

test "a card that shares an end with another, or lies inside or around it, isn't that card" {
  dates: Dates = each((1, 1), (2, 1), (1, 3), (0, 3), (0, 4))
  steps: List<Step> = [
    :upload(:oak, dates, [9]),
    :all_vote(:one(:deer)),
    :withdraw_dates(:oak, dates),
  ]
  expect visits_after([3], steps) == [("oak", ["0-0"])]
}
