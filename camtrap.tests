import ./rates { SpeciesRate }
import ./spans { earliest_time, latest_time }

fn span(start: Int, end: Int) -> Span { Span { start, end } }

// Each photograph is named for its stamp.
fn card(camera: Str, start: Int, end: Int, stamps: [Int]) -> Card {
  frames = stamps.map(stamp => Frame { id: "{camera}-{stamp}", stamp })
  Card { camera, span: span(start, end), frames }
}

test "a card that's uploaded again, whole or in parts, only adds what's new" {
  var register = Register()
  expect register.upload(card("oak", 0, 100, [1, 2, 2])) == 2
  expect register.upload(card("oak", 0, 100, [2, 1])) == 0
  expect register.upload(card("oak", 0, 100, [2, 3])) == 1
  expect register.cameras["oak"].cards == [span(0, 100)]
}

test "a card with a held card's camera and dates has to share a photograph, if both have any" {
  var register = Register()
  _ = register.upload(card("oak", 0, 100, []))
  _ = register.upload(card("oak", 100, 200, [101]))
  expect register.upload(card("oak", 0, 100, [1, 1])) == 1
  expect register.upload(card("oak", 0, 100, [])) == 0
  expect register.upload(card("oak", 0, 100, [2, 2])) fails :card_shares_no_photo

  // One from another of the camera's cards won't do.
  expect register.upload(card("oak", 0, 100, [2, 101])) fails :photo_conflict("oak-101")
  expect register.photos.keys() == ["oak-101", "oak-1"]

  register.withdraw_card("oak", span(0, 100))
  _ = register.upload(card("oak", 0, 100, []))
  expect register.upload(card("oak", 0, 100, [2])) == 1
}

test "a photograph can't move to another camera, card or stamp" {
  var register = Register()
  _ = register.upload(card("oak", 0, 100, [1]))
  frames: List<Frame> = [Frame { id: "new", stamp: 5 }, Frame { id: "oak-1", stamp: 1 }]
  moved = each(
    Card { camera: "ford", span: span(0, 100), frames },
    Card { camera: "oak", span: span(100, 200), frames },
    Card { camera: "oak", span: span(0, 100), frames: [Frame { id: "oak-1", stamp: 2 }] },
  )

  expect register.upload(moved) fails :photo_conflict("oak-1")
  expect register.photos.size == 1 and register.cameras.size == 1
}

test "one card can't give a photograph two stamps" {
  var register = Register()
  frames: List<Frame> = [Frame { id: "a", stamp: 1 }, Frame { id: "a", stamp: 2 }]
  expect register.upload(Card { camera: "oak", span: span(0, 9), frames }) fails :photo_conflict(
    "a"
  )
}

test "a card with the wrong dates can be withdrawn, and uploaded again" {
  var register = Register()
  _ = register.upload(card("ford", 0, 100, [1]))
  _ = register.upload(card("oak", 0, 100, [1]))
  _ = register.upload(card("oak", 100, 200, [101]))
  expect register.upload(card("oak", 0, 90, [])) fails :card_overlaps(_)

  register.withdraw_card("oak", span(0, 100))
  expect register.photos.keys() == ["ford-1", "oak-101"]
  expect register.withdraw_card(each("oak", "elm"), span(0, 100)) fails :unknown_card
  expect register.upload(card("oak", 0, 90, [1])) == 1
}

test "bad names and times are refused" {
  var register = Register()
  nameless = Card { ..card("oak", 0, 9, []), frames: [Frame { id: "", stamp: 1 }] }
  expect register.upload(each(card("", 0, 9, []), nameless)) fails :empty_name
  expect register.upload(card("oak", 0, each(0, -1, Int.max_value()), [])) fails :invalid_span
  expect register.upload(card("oak", 0, 9, [Int.min_value()])) fails :invalid_time
  expect register.set_outages("oak", [span(0, 9), span(9, 0)]) fails :invalid_span
  expect register.set_outages("", []) fails :empty_name
  expect register.set_clock_checks("", []) fails :empty_name
  expect register.cameras.is_empty()
}

const two_agree = Agreement { min_votes: 2, min_percent: 66 }

fn Register.agree(edit self, photo: Str, species: Str) {
  for volunteer in ["ann", "bob"] { @vote(photo, volunteer, :species([species])) }
}

test "photographs with too few votes, or with split votes, need another opinion" {
  var register = Register()
  _ = register.upload(card("oak", 0, 100, [50, 40, 30, 20, 10]))
  register.set_clock_checks("oak", [ClockCheck { actual: 0, shown: 5 }])
  register.vote("oak-20", "ann", :species(["fox"]))
  register.vote("oak-30", "bob", :species(["fox"]))
  register.vote("oak-30", "ann", :blank)
  register.agree("oak-40", "fox")
  for volunteer in ["ann", "bob"] { register.vote("oak-50", volunteer, :blank) }

  expect register.needs_opinion(two_agree) == [
    Unsettled {
      photo: "oak-10",
      camera: "oak",
      time: 5,
      is_in_doubt: false,
      voters: [],
      is_disputed: false,
      present: [],
      open: [],
    },
    Unsettled {
      photo: "oak-20",
      camera: "oak",
      time: 15,
      is_in_doubt: false,
      voters: ["ann"],
      is_disputed: false,
      present: [],
      open: ["fox"],
    },
    Unsettled {
      photo: "oak-30",
      camera: "oak",
      time: 25,
      is_in_doubt: false,
      voters: ["ann", "bob"],
      is_disputed: true,
      present: [],
      open: ["fox"],
    },
  ]
}

test "votes outlast their card's withdrawal, until they're withdrawn too" {
  var register = Register()
  _ = register.upload(card("oak", 0, 100, [1]))
  register.agree("oak-1", "fox")
  register.withdraw_card("oak", span(0, 100))
  _ = register.upload(card("oak", 0, 90, [1]))
  expect register.needs_opinion(two_agree).is_empty()

  register.withdraw_vote("oak-1", "ann")
  expect register.needs_opinion(two_agree).map(each => each.voters) == [["bob"]]
}

test "bad votes and bad rules for agreement are refused" {
  var register = Register()
  _ = register.upload(card("oak", 0, 100, [1]))
  expect register.vote("oak-2", "ann", :blank) fails :unknown_photo("oak-2")
  expect register.vote("oak-1", "", :blank) fails :empty_name
  expect register.vote("oak-1", "ann", :species([""])) fails :empty_name
  expect register.vote("oak-1", "ann", :species(["deer", ""])) fails :empty_name
  expect register.vote("oak-1", "ann", :species([])) fails :empty_list

  (min_votes, min_percent) = each((0, 66), (2, 50), (2, 101))
  expect register.needs_opinion(Agreement { min_votes, min_percent }) fails :invalid_agreement
  expect register.overruled(Agreement { min_votes, min_percent }) fails :invalid_agreement
}

test "a bad ruling is refused whole" {
  var register = Register()
  _ = register.upload(card("oak", 0, 100, [1]))
  expect register.rule(["oak-1", "oak-2"], "xi", :blank) fails :unknown_photo("oak-2")
  expect register.rule(["oak-1", ""], "xi", :blank) fails :unknown_photo("")
  expect register.rule([], "xi", :blank) fails :empty_list
  expect register.rule(["oak-1"], "xi", :species([])) fails :empty_list
  expect register.rule(["oak-1"], "", :blank) fails :empty_name
  expect register.rule(["oak-1"], "xi", :species(["deer", ""])) fails :empty_name
  expect register.rulings.is_empty()
}

test "the overruled photographs are in order of camera, time and id" {
  var register = Register()
  oak = card("oak", 0, 100, [10, 9])
  _ = register.upload(Card { ..oak, frames: oak.frames + [Frame { id: "a", stamp: 10 }] })
  _ = register.upload(card("ford", 0, 100, [50]))
  ids = register.photos.keys()
  for id in ids { register.agree(id, "fox") }
  register.rule(ids, "xi", :blank)
  expect register.overruled(two_agree).map(each => each.photo)
    == ["ford-50", "oak-9", "a", "oak-10"]
}

test "a photograph is overruled if its ruling drops a present species, or differs once votes settle" {
  var register = Register()
  _ = register.upload(card("oak", 0, 100, [1]))
  register.rule(["oak-1"], "xi", :blank)
  register.vote("oak-1", "ann", :species(["deer"]))
  register.vote("oak-1", "bob", :species(["deer", "fox"]))

  // The deer is present, but the fox is open.
  expect register.overruled(two_agree).map(each => each.present) == [["deer"]]
  expect register.needs_opinion(two_agree).is_empty()

  register.rule(["oak-1"], "xi", :species(["badger", "fox"]))
  expect register.overruled(two_agree).map(each => each.present) == [["deer"]]

  register.rule(["oak-1"], "xi", :species(["deer", each("badger", "deer", "marten")]))
  expect register.overruled(two_agree).is_empty()

  register.vote("oak-1", "ann", :species(["fox", "deer"]))
  expect register.overruled(two_agree).map(each => each.present) == [["deer", "fox"]]

  register.rule(["oak-1"], "xi", :species(["fox", "deer", "fox"]))
  expect register.overruled(two_agree).is_empty()
}

const rules = Rules { agreement: two_agree, quiet_gap: 10 }

// Uploads a card on which everyone sees deer.
fn Register.upload_deer(edit self, card: Card) {
  _ = @upload(card)
  for frame in card.frames { @agree(frame.id, "deer") }
}

fn Register.visit_times(self) -> List<List<Int>> {
  @visits(rules).map(visit => visit.shots.map(shot => shot.time))
}

test "a corrected tag splits a visit, and correcting it back joins it again" {
  var register = Register()
  register.upload_deer(card("oak", 0, 100, [0, 8, 16]))
  expect register.visit_times() == [[0, 8, 16]]

  register.vote("oak-8", "ann", :species(["fox"]))
  expect register.visit_times() == [[0], [16]]
  register.vote("oak-8", "bob", :species(["fox"]))
  expect register.visit_times() == [[0], [16], [8]]
  register.agree("oak-8", "deer")
  expect register.visit_times() == [[0, 8, 16]]
}

test "a photograph joins a visit for each present species, even while another is open" {
  var register = Register()
  register.upload_deer(card("oak", 0, 100, [0, 8, 16]))
  for volunteer in ["ann", "bob"] { register.vote("oak-8", volunteer, :species(["fox", "deer"])) }
  expect register.visit_times() == [[0, 8, 16], [8]]

  register.vote("oak-8", "bob", :species(["fox"]))
  expect register.visit_times() == [[0], [16], [8]]
  expect register.needs_opinion(two_agree).map(each => (each.photo, each.present, each.open))
    == [("oak-8", ["fox"], ["deer"])]
}

const mustelids: List<Alias> = [
  Alias { name: "stoat", counts_as: "mustelid" },
  Alias { name: "weasel", counts_as: "mustelid" },
]

test "aliases join two visits, a refused list leaves them joined, and an empty one splits them" {
  var register = Register()
  _ = register.upload(card("oak", 0, 100, [0, 8]))
  register.agree("oak-0", "stoat")
  register.set_aliases(mustelids)
  register.rule(["oak-8"], "xi", :species(["weasel"]))
  expect register.visit_times() == [[0, 8]]

  chain = mustelids + [Alias { name: "Stoat", counts_as: "stoat" }]
  expect register.set_aliases(chain) fails :alias_chain("stoat")
  expect register.visits(rules).map(visit => visit.species) == ["mustelid"]

  register.set_aliases([])
  expect register.visits(rules).map(visit => visit.species) == ["stoat", "weasel"]
}

test "two names that count as one make neither two votes nor two visits" {
  var register = Register()
  _ = register.upload(card("oak", 0, 100, [1]))
  register.set_aliases(mustelids)
  tag = Tag.species(["stoat", "vole", "weasel"])
  register.vote("oak-1", "ann", tag)
  expect register.visit_times().is_empty()
  expect register.needs_opinion(two_agree).map(each => each.open) == [["mustelid", "vole"]]

  register.rule(["oak-1"], "xi", tag)
  expect register.visit_times() == [[1], [1]]
}

test "a clock check joins a visit across two cards, and taking it back splits it" {
  var register = Register()
  register.upload_deer(card("oak", 0, 100, [98]))
  register.upload_deer(card("oak", 100, 200, [152]))
  expect register.visit_times() == [[98], [152]]

  register.set_clock_checks("oak", [ClockCheck { actual: 100, shown: 150, was_set: true }])
  expect register.visit_times() == [[98, 102]]
  register.set_clock_checks("oak", [])
  expect register.visit_times() == [[98], [152]]
}

test "a photograph taken in an outage, or outside its card's dates, is still in a visit" {
  var register = Register()
  register.upload_deer(card("oak", 0, 100, [18, 22, 500]))
  register.set_outages("oak", [span(20, 30)])
  expect register.visits(rules).map(visit => visit.shots.map(shot => shot.in_working_time))
    == [[true, false], [false]]
}

expect Register().visits(Rules { ..rules, quiet_gap: 0 }) fails :invalid_quiet_gap

expect Register().visits(Rules {
  ..rules,
  agreement: Agreement { ..two_agree, min_votes: 0 },
}) fails :invalid_agreement

const day = 86_400

test "a rate divides by working days, and a camera that saw nothing adds its days" {
  var register = Register()
  register.upload_deer(card("oak", 0, 10 * day, [5, 6, day, 9 * day]))
  register.set_outages("oak", [span(2 * day, 6 * day)])
  _ = register.upload(card("ford", 0, 6 * day, []))
  register.set_outages("never used", [span(0, day)])

  found = register.rates(rules, span(0, 30 * day))
  expect found.cameras.map(row => (row.camera, row.tally.working_days, row.tally.species))
    == [("ford", 6.0, []), ("oak", 6.0, [SpeciesRate { species: "deer", visits: 3, per_day: 0.5 }])]
  expect found.overall.working_days == 12.0
  expect found.overall.species == [SpeciesRate { species: "deer", visits: 3, per_day: 0.25 }]
}

test "a visit that crosses two periods counts once, at its first photograph in working time" {
  var register = Register()
  register.upload_deer(card("oak", 0, 100, [48, 52]))
  halves = [span(0, 50), span(50, 100)]
  expect halves.map(half => register.rates(rules, half).overall.species.size) == [1, 0]

  register.set_outages("oak", [span(40, 49)])
  expect halves.map(half => register.rates(rules, half).overall.species.size) == [0, 1]
}

test "a camera that never worked has no rate, and its visits are reported as uncounted" {
  var register = Register()
  register.upload_deer(card("oak", 0, 100, [5, 50]))
  register.set_outages("oak", [span(0, 100)])
  tally = register.rates(rules, span(0, 100)).overall
  expect tally.working_seconds == 0 and tally.species.is_empty() and tally.uncounted_visits == 2
}

test "a photograph that's dated outside its own card counts once another card has that time" {
  var register = Register()
  register.upload_deer(card("oak", 0, 100, [150]))
  expect register.rates(rules, span(0, 200)).overall.uncounted_visits == 1

  _ = register.upload(card("oak", 100, 200, []))
  tally = register.rates(rules, span(100, 200)).overall
  expect tally.species.map(rate => rate.visits) == [1] and tally.uncounted_visits == 0
}

test "a visit in doubt counts once, at its own camera and overall, unless it's uncounted" {
  var register = Register()
  register.upload_deer(card("elm", 0, 100, [50, 500]))
  register.upload_deer(card("ford", 0, 100, [98, 100, 101]))
  register.upload_deer(card("oak", 0, 100, [-1, 1, 50, 99, 100]))

  found = register.rates(rules, span(0, 100))
  expect found.cameras.map(row => row.tally.visits_in_doubt) == [0, 1, 2]
  expect found.overall.visits_in_doubt == 3 and found.overall.uncounted_visits == 1
  expect register.rates(rules, span(10, 99)).overall.visits_in_doubt == 1
}

test "a photograph in the queue is only waiting in its camera's working time within the period" {
  var register = Register()
  register.upload_deer(card("elm", 0, 100, [50]))
  _ = register.upload(card("ford", 0, 100, [25, 100]))
  _ = register.upload(card("oak", 0, 100, [9, 10, 19, 20, 29, 30, 149, 150]))
  _ = register.upload(card("oak", 100, 200, []))
  register.set_outages("oak", [span(20, 30)])

  found = register.rates(rules, span(10, 150))
  expect found.cameras.map(row => row.tally.waiting) == [0, 1, 4] and found.overall.waiting == 5
}

expect Register().rates(rules, span(5, 5)) fails :invalid_span

test "a card may last the whole calendar, and no longer" {
  var register = Register()
  (start, end) = each((earliest_time - 1, latest_time), (earliest_time, latest_time + 1))
  expect register.upload(card("oak", start, end, [])) fails :invalid_span

  register.upload_deer(card("oak", earliest_time, latest_time, [earliest_time, latest_time]))
  tally = register.rates(rules, span(earliest_time, latest_time)).overall
  expect tally.working_seconds == latest_time - earliest_time
  expect tally.species.map(rate => rate.visits) == [1] and tally.uncounted_visits == 1
}

test "a clock that's wrong by the whole calendar still gives each photograph a time" {
  var register = Register()
  register.upload_deer(card("oak", 0, 100, [earliest_time, latest_time]))
  (actual, shown) = each((earliest_time, latest_time), (latest_time, earliest_time))
  register.set_clock_checks("oak", [ClockCheck { actual, shown }])
  expect register.visit_times()
    == [[earliest_time + actual - shown], [latest_time + actual - shown]]
}

test "a clock that stood still through an outage doesn't put later photographs inside it" {
  // The battery died on day 2. A new one went in on day 10, and the clock went on from day 2.
  var register = Register()
  register.upload_deer(card("oak", 0, 20 * day, [day, 3 * day, 5 * day, 9 * day]))
  register.set_outages("oak", [span(2 * day, 10 * day)])
  register.set_clock_checks("oak", [ClockCheck { actual: 10 * day, shown: 2 * day, was_set: true }])

  expect register.visit_times() == [[day], [11 * day], [13 * day], [17 * day]]
  tally = register.rates(rules, span(0, 20 * day)).overall
  expect tally.species.map(rate => rate.visits) == [4] and tally.uncounted_visits == 0
}
