fn span(start: Int, end: Int) -> Span { Span { start, end } }

test "a camera only works while it holds a card and isn't out of action" {
  var camera = Camera()
  camera.add_card(span(50, 100))
  camera.add_card(span(0, 30))
  camera.outages = SpanSet.of([span(90, 500), span(20, 60)])

  expect camera.working_seconds(span(-1000, 1000)) == 50
  expect camera.working_seconds(span(10, 70)) == 20
  expect [-1, 0, 19, 20, 40, 59, 60, 89, 90].filter(time => camera.is_working(time))
    == [0, 19, 60, 89]
}

test "a card can follow another at once, but can't overlap it" {
  var camera = Camera()
  camera.add_card(span(0, 30))
  camera.add_card(span(0, 30))
  camera.add_card(span(30, 60))
  expect camera.add_card(span(59, 70)) fails :card_overlaps(Span { start: 30, end: 60 })
  expect camera.working_seconds(span(0, 100)) == 60
}

test "a card that overlaps several is refused for the first that was added" {
  var camera = Camera()
  camera.add_card(span(30, 60))
  camera.add_card(span(0, 30))
  expect camera.add_card(span(20, 40)) fails :card_overlaps(Span { start: 30, end: 60 })
}

test "a card that's removed takes its time with it" {
  var camera = Camera()
  camera.add_card(span(0, 30))
  expect camera.remove_card(span(0, 29)) fails :unknown_card
  camera.remove_card(span(0, 30))
  expect camera.working_seconds(span(0, 100)) == 0
}
