import random

fn points(cells: [(Int, Int)]) -> List<Point> { cells.map(((x, y)) => Point { x, y }) }

test "a wire that stays on its row needs no track" {
  routing = route([Ends { from: 1, to: 1 }], [])
  expect routing.track_count == 0 and routing.cells(0, 0, 2) == points([(0, 1), (1, 1), (2, 1)])
}

test "a wire waits until its row is free" {
  routing = route([Ends { from: 0, to: 1 }, Ends { from: 1, to: 2 }], [])
  expect routing.cells(0, 0, 3) == points([(0, 0), (1, 0), (2, 0), (2, 1), (3, 1)])
  expect routing.cells(1, 0, 3) == points([(0, 1), (1, 1), (1, 2), (2, 2), (3, 2)])
}

test "two wires swap rows by way of a spare one, or else twist past each other" {
  swap_rows = [Ends { from: 0, to: 1 }, Ends { from: 1, to: 0 }]
  expect route(swap_rows, [0, 1, 2]).cells(0, 0, 4).has(Point { x: 2, y: 2 })
  expect route(swap_rows, []).track_count == 2
}

test "with no spare row, any wiring needs at most a track for each wire" (seed: Int) {
  var rows = [0, 1, 2, 3, 4], rng = random.new(seed)
  rng.shuffle(edit rows)
  ends = List.filled_by(rng.between(1, 5), from => Ends { from, to: rows[from] })
  routing = route(ends, [])
  expect routing.track_count <= ends.size
  for index, pair in ends {
    expect routing.cells(index, 0, 6).last() == Point { x: 6, y: pair.to }
  }
}
