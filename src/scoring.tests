test "a tangled call is worth more, and so is a regular's or the doctor's" {
  expect worth(1, :ordinary, false) == 10 and worth(4, :easygoing, false) == 25
  expect worth(1, :impatient, false) == 20 and worth(1, :impatient, true) == 30
}

test "a streak adds up to ten points a call, until a loss or a hint" {
  var tally = Tally {}, points = List<Int>()
  for _ in 0..12 { points.push(tally.add_connection(10)) }
  expect points == [10, 11, 12, 13, 14, 15, 16, 17, 18, 19, 20, 20] and tally.score == 185
  expect tally.add_loss(:gave_up, false) == 20 and tally.add_connection(10) == 10
  tally.add_hint()
  expect tally.add_connection(10) == 10 and tally.score == 170
  expect tally.add_loss(:dropped, true) == 120 and tally.urgent_lost == 1
}

test "a timed shift's stars go by who was let down" {
  expect Tally { connected: 9 }.timed_stars() == 3
  expect Tally { connected: 9, hints: 1 }.timed_stars() == 2
  expect Tally { connected: 9, gave_up: 1, dropped: 1 }.timed_stars() == 2
  expect Tally { connected: 9, gave_up: 1, urgent_lost: 1 }.timed_stars() == 1
  expect Tally { connected: 6, gave_up: 3 }.timed_stars() == 1
  expect Tally { connected: 5, gave_up: 3 }.timed_stars() == 0
}
