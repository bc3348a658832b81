import ./board { Shape }
import ./boards { board_of, hold, played, plug, tangled_board }

test "a call that isn't blocked takes one move, and one that's through takes none" {
  start = board_of(Shape { switches: 2, middles: 2 }, [(0, 0, 0), (1, 2, none)])
  expect shortest_chain(start, 1).moves == [plug(1, 1)]
  expect shortest_chain(start, 0).moves == []
}

test "a call in the way is moved if it can be, and put on hold if it can't" {
  shape = Shape { switches: 4, middles: 2 }
  expect shortest_chain(board_of(shape, [(0, 0, 0), (2, 2, 1), (1, 3, none)]), 1).moves
    == [plug(0, 1), plug(1, 0)]

  stuck = board_of(shape, [(0, 0, 0), (4, 1, 1), (2, 2, 1), (3, 4, 0), (1, 3, none)])
  expect shortest_chain(stuck, 1).moves == [hold(0), plug(1, 0), plug(4, 0), plug(0, 1)]
  expect search(stuck, 1, 3) is none and search(stuck, 1, 4) is not none
}

test "a chain also puts back the calls that were already on hold" {
  start = board_of(Shape { switches: 3, middles: 2 }, [(0, 0, 0), (2, 2, 1), (4, 4, none)])
  held = played(start, [hold(0), hold(2)])
  found = shortest_chain(held, 4)
  expect found.moves.size == 3
    and [0, 2, 4].all(line => played(held, found.moves).is_connected(line))
}

// Tries every sequence of moves, with no memory of where it has been.
fn can_connect_within(start: Board, line: Line, moves_left: Int) -> Bool {
  if start.is_connected(line) and start.calls.all(call => call?.place != :on_hold) { return true }
  if moves_left == 0 { return false }
  for other in 0..max_lines {
    for move in [hold(other), plug(other, 0), plug(other, 1), plug(other, 2), plug(other, 3)] {
      if start.after(move) is some(next) and can_connect_within(next, line, moves_left - 1) {
        return true
      }
    }
  }

  false
}

test "no chain is shorter than the one that's found" (seed: Int) {
  start = tangled_board(Shape { switches: 4, middles: 2 }, seed)
  for line in 0..max_lines {
    if start.place_of(line) is some(:waiting | :on_hold) {
      found = shortest_chain(start, line)
      expect not can_connect_within(start, line, min(found.moves.size - 1, 4))
    }
  }
}

fn expect_way_through(start: Board, line: Line) {
  require start.calls[line] is not none

  for found in [leapfrog(start, line), shortest_chain(start, line)] {
    end = played(start, found.moves)
    expect end.is_connected(line) and end.count_at(:on_hold) == 0
  }
}

test "every caller on a large tangled board can be put through" {
  shape = each(
    Shape { switches: 4, middles: 3 },
    Shape { switches: 3, middles: 4 },
    Shape { switches: 6, middles: 2 },
  )
  for seed in 0..200 {
    start = tangled_board(shape, seed)
    for line in 0..max_lines {
      if start.calls[line] is not none { expect_way_through(start, line) }
    }
  }
}

// Everything that one caller or one move can make of a board.
fn next_boards(current: Board) -> List<Board> {
  var next = List<Board>()
  for line in 0..current.shape.line_count() {
    for to in 0..current.shape.line_count() {
      if current.with_caller(line, to) is some(found) { next.push(found) }
    }

    for move in [hold(line), plug(line, 0), plug(line, 1)] {
      if current.after(move) is some(found) { next.push(found) }
    }
  }

  next
}

test "no play on a small board leaves a caller with no way through" {
  empty = Board.new(Shape { switches: 2, middles: 2 })
  var seen = Set.of([empty.calls]), unvisited: List<Board> = [empty]
  while unvisited.pop() is some(current) {
    for line, call in current.calls {
      if call is not none { expect_way_through(current, line) }
    }

    for next in next_boards(current) {
      if not seen.has(next.calls) {
        seen.add(next.calls)
        unvisited.push(next)
      }
    }
  }

  expect seen.size > 5000
}
