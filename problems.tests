import ./spans { earliest_time, latest_time }

test "a message can name any date in the calendar" {
  expect Problem.card_overlaps(Span { start: earliest_time, end: latest_time }).message()
    == "the camera held another card from 1000-01-01T00:00:00.000Z to 9999-12-31T23:59:59.000Z"
  expect Problem.clock_runs_backward(0).message()
    == "the clock check at 1970-01-01T00:00:00.000Z contradicts an earlier one"
}
