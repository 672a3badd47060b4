// Compares the register with a slow, plain model, through any run of uploads and corrections. The
// model shares no code with the library, and forgets a mistake as soon as it's corrected.

import ../camtrap { Card, Frame, Register, Rules }
import ../clock { ClockCheck }
import ../spans { Span }
import ../tags { Agreement, Tag }

// The world is small, so that steps often meet.
type Site = ford | oak
type Person = ann | bob | cy
type Seen = deer | fox | nothing
type Slot = Int where 0 <= it <= 4
type Second = Int where 0 <= it <= 60
type Offset = Int where -2 <= it <= 22
type ClockError = Int where -6 <= it <= 6
type Gap = Int where 1 <= it <= 12
type MinVotes = Int where 1 <= it <= 2
type Percent = Int where 51 <= it <= 100

type Step =
  | upload(Site, Slot, List<Offset>)
  | withdraw_card(Site, Slot)
  | vote(u8, Person, Seen)
  | all_vote(Seen)
  | withdraw_vote(u8, Person)
  | outages(Site, List<(Second, Gap)>)
  | checks(Site, List<(Second, ClockError, Bool)>)

data Photo { id: Text, site: Site, card: Span, stamp: Int }

data Model {
  cards: List<(Site, Span)> = [],
  photos: List<Photo> = [],
  votes: Map<(Text, Person), Seen> = Map(),
  outages: Map<Site, List<Span>> = Map(),
  checks: Map<Site, List<ClockCheck>> = Map(),
}

// A slot overlaps the next one, and ends where the one after that starts.
fn span_of(slot: Slot) -> Span { Span { start: slot * 10, end: slot * 10 + 20 } }
fn includes(span: Span, time: Int) -> Bool { span.start <= time < span.end }

fn tag_of(seen: Seen) -> Tag {
  if seen is :nothing { :blank } else { :species(seen.name) }
}

fn Model.upload(edit self, site: Site, card: Span, photos: [Photo]) -> Int? {
  for (other_site, other) in @cards {
    is_overlap = other.start < card.end and card.start < other.end
    if other_site == site and other != card and is_overlap { return none }
  }

  if photos.any(new => @photos.any(known => known.id == new.id and known != new)) { return none }

  before = @photos.size
  @cards.push_unique((site, card))
  for photo in photos { @photos.push_unique(photo) }
  @photos.size - before
}

fn is_consistent(checks: [ClockCheck]) -> Bool {
  checks.all(a => checks.all(b => {
    if a == b or set_at(checks, a) != set_at(checks, b) { return true }
    (a.actual - b.actual) * (a.shown - b.shown) > 0
  }))
}

// Returns when the clock was last set before a check was made, or -1 if it never was.
fn set_at(checks: [ClockCheck], check: ClockCheck) -> Int {
  if check.was_set { return check.actual }
  checks.filter(each => each.was_set and each.actual < check.actual).map(each => each.actual).max()
    else -1
}

// Tries the clock as it was set at each second that the card was in, and keeps the best fit.
fn Model.time_of(self, photo: Photo) -> Int {
  checks = @checks.get(photo.site) else []
  var best = (Int.max_value(), 0, 0)
  for second in photo.card.start..photo.card.end {
    since = set_at(checks, ClockCheck { actual: second + 1, shown: 0 })
    time = drifted(checks.filter(check => set_at(checks, check) == since), photo.stamp)
    best = min(best, ((time - second).abs(), since, time))
  }

  best.2
}

fn drifted(checks: [ClockCheck], stamp: Int) -> Int {
  before = checks.filter(check => check.shown <= stamp).map(c => (c.shown, c.actual)).max()
  after = checks.filter(check => check.shown > stamp).map(c => (c.shown, c.actual)).min()
  if before is some(a) and after is some(b) {
    return (a.1 * (b.0 - stamp) + b.1 * (stamp - a.0)) / (b.0 - a.0)
  }

  (shown, actual) = (before else after) else (0, 0)
  stamp - shown + actual
}

fn Model.settled(self, photo: Photo, agreement: Agreement) -> Seen? {
  cast = Person.all.filter_map(person => copy @votes.get((photo.id, person)))
  for seen in Seen.all {
    n = cast.count(each => each == seen)
    if n >= agreement.min_votes and n * 100 / cast.size >= agreement.min_percent { return seen }
  }

  none
}

fn Model.is_working(self, site: Site, time: Int) -> Bool {
  @cards.any(((at, card)) => at == site and includes(card, time))
    and not (@outages.get(site) else []).any(outage => includes(outage, time))
}

data Stay { site: Site, seen: Seen, shots: List<(Int, Text)> }

// A visit begins at each photograph that has no other in the gap before it.
fn Model.stays(self, rules: Rules) -> List<Stay> {
  var stays = List<Stay>()
  for site in Site.all {
    for seen in [Seen.deer, Seen.fox] {
      photos = @photos.filter(p => p.site == site and @settled(p, rules.agreement) == seen)
      shots = photos.map(photo => (@time_of(photo), copy photo.id)).sorted()
      for at, shot in shots {
        if shots[..at].all(earlier => earlier.0 + rules.quiet_gap <= shot.0) {
          stays.push(Stay { site, seen, shots: [] })
        }

        stays[stays.size - 1].shots.push(shot)
      }
    }
  }

  stays
}

fn take_step(edit model: Model, edit register: Register, step: Step) {
  match step {
    :upload(site, slot, offsets) => {
      card = span_of(slot)
      stamps = offsets.map(offset => card.start + offset)
      photos = stamps.map(stamp => Photo { id: "{site}-{stamp}", site, card, stamp })
      frames = photos.map(photo => Frame { id: photo.id, stamp: photo.stamp })
      added: Int? = register.upload(Card { camera: site.name, span: card, frames }) catch _ { none }
      expect added == model.upload(site, card, photos)
    }
    :withdraw_card(site, slot) => {
      card = span_of(slot)
      if not model.cards.has((site, card)) {
        expect register.withdraw_card(site.name, card) fails :unknown_card
        return
      }

      register.withdraw_card(site.name, card)
      model.cards.retain(each => each != (site, card))
      model.photos.retain(photo => (photo.site, photo.card) != (site, card))
    }
    :vote(pick, person, seen) => {
      if model.photos.is_empty() { return }
      id = model.photos[pick % model.photos.size].id
      register.vote(id, person.name, tag_of(seen))
      model.votes[(id, person)] = seen
    }
    :all_vote(seen) => {
      for pick in 0..model.photos.size {
        for person in [Person.ann, Person.bob] {
          take_step(edit model, edit register, :vote(u8(pick), person, seen))
        }
      }
    }
    :withdraw_vote(pick, person) => {
      if model.photos.is_empty() { return }
      id = model.photos[pick % model.photos.size].id
      register.withdraw_vote(id, person.name)
      model.votes.swap_remove((id, person))
    }
    :outages(site, drawn) => {
      outages = drawn.map(((start, length)) => Span { start, end: start + length })
      register.set_outages(site.name, outages)
      model.outages[site] = outages
    }
    :checks(site, drawn) => {
      checks = drawn.map(((at, by, was_set)) => ClockCheck { actual: at, shown: at + by, was_set })
      if not is_consistent(checks) {
        expect register.set_clock_checks(site.name, checks) fails :clock_runs_backward(_)
        return
      }

      register.set_clock_checks(site.name, checks)
      model.checks[site] = checks
    }
  }
}

// Returns a tally's working seconds, its visits for each species, and its uncounted visits.
fn Model.tally(self, sites: [Site], stays: [Stay], period: Span) -> (Int, List<(Text, Int)>, Int) {
  var seconds = 0, counted = List<Text>(), uncounted = 0
  for site in sites {
    for time in period.start..period.end {
      if @is_working(site, time) { seconds += 1 }
    }

    for stay in stays.filter(stay => stay.site == site) {
      match stay.shots.map(shot => shot.0).filter(time => @is_working(site, time)).min() {
        some(time) => if includes(period, time) { counted.push(stay.seen.name) }
        none => uncounted += 1
      }
    }
  }

  names: List<Text> = ["deer", "fox"]
  counts = names.map(name => (copy name, counted.count(each => each == name)))
  (seconds, counts.filter(((_, n)) => n > 0), uncounted)
}

fn compare(model: Model, register: Register, rules: Rules, period: Span) {
  stays = model.stays(rules)
  visits = register.visits(rules)
  expect visits.map(v => (v.camera, v.species, v.shots.map(shot => (shot.time, copy shot.photo))))
    == stays.map(stay => (copy stay.site.name, copy stay.seen.name, stay.shots))

  unsettled = model.photos.filter(photo => model.settled(photo, rules.agreement) is none)
  expect register.needs_opinion(rules.agreement).map(each => (each.camera, each.time, each.photo))
    == unsettled.map(photo => (copy photo.site.name, model.time_of(photo), photo.id)).sorted()

  rates = register.rates(rules, period)
  sites = Site.all.filter(site => model.cards.any(((at, _)) => at == site))
  expect rates.cameras.map(row => row.camera) == sites.map(site => copy site.name)
  for at, tally in rates.cameras.map(row => copy row.tally) + [rates.overall] {
    counts = tally.species.map(rate => (copy rate.species, rate.visits))
    expect (tally.working_seconds, counts, tally.uncounted_visits)
      == model.tally(if at < sites.size { sites[at..at + 1] } else { sites[..] }, stays, period)

    for rate in tally.species {
      expect (rate.per_day * F64(tally.working_seconds) / 86_400.0 - F64(rate.visits)).abs() < 1e-9
    }
  }
}

test "the register agrees with a plain model" (
  first: List<Offset>,
  steps: List<Step>,
  quiet_gap: Gap,
  agreement: (MinVotes, Percent),
  period: (Offset, Second),
) {
  var model = Model {}, register = Register()
  rules = Rules {
    agreement: Agreement { min_votes: agreement.0, min_percent: agreement.1 },
    quiet_gap,
  }

  // There are visits from the start, so that even a short run has something to correct.
  start: List<Step> = [:upload(:oak, 1, first), :all_vote(:deer)]
  for step in start + steps {
    take_step(edit model, edit register, step)
    compare(model, register, rules, Span { start: period.0, end: period.0 + period.1 + 1 })
  }
}
