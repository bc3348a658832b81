test "the best stars and the best score may come from different tries" {
  var career = Career {}
  for (stars, score) in [(0, -140), (2, 90), (1, 200), (0, 5)] {
    career.add(5, Record { stars, score })
  }

  expect career.records.values() == [Record { stars: 2, score: 200 }]
}

test "the next goal is the first shift with no star, or else the last" {
  var career = Career {}
  for index in 0..duties.size {
    career.add(index, Record { stars: 0, score: 0 })
    expect career.next_goal() == index and career.locked_by(index) is none
    career.add(index, Record { stars: 1, score: 0 })
  }

  expect career.next_goal() == duties.size - 1
}
