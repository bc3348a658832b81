import ./board { Middle, Shape }
import ./boards {
  board_of, every_shape, fewest_moves, hold, most_moves_for_one, most_moves_in_hint, played, plug,
  tangled_board,
}

test "a call that isn't blocked takes one move, and one that's through takes none" {
  start = board_of(Shape { switches: 2, middles: 2 }, [(0, 0, 0), (1, 2, none)])
  expect shortest_chain(start, 1).moves == [plug(1, 1)]
  expect shortest_chain(start, 0).moves == []
}

test "a call in the way is moved if it can be, and put on hold if it can't" {
  shape = Shape { switches: 4, middles: 2 }
  expect shortest_chain(board_of(shape, [(0, 0, 0), (2, 2, 1), (1, 3, none)]), 1).moves
    == [plug(0, 1), plug(1, 0)]

  stuck = board_of(shape, [(0, 0, 0), (4, 1, 1), (2, 2, 1), (3, 4, 0), (1, 3, none)])
  expect shortest_chain(stuck, 1).moves == [hold(0), plug(1, 0), plug(4, 0), plug(0, 1)]
  expect search(stuck, 1, 3) is none and search(stuck, 1, 4) is not none
}

test "a chain also puts back the calls that were already on hold" {
  start = board_of(Shape { switches: 3, middles: 2 }, [(0, 0, 0), (2, 2, 1), (4, 4, none)])
  held = played(start, [hold(0), hold(2)])
  found = shortest_chain(held, 4)
  expect found.moves.size == 3
    and [0, 2, 4].all(line => played(held, found.moves).is_connected(line))
}

// Tries every sequence of moves, with no memory of where it has been.
fn can_connect_within(start: Board, line: Line, moves_left: Int) -> Bool {
  if start.is_connected(line) and start.calls.all(call => call?.place != :on_hold) { return true }
  if moves_left == 0 { return false }
  for other in 0..max_lines {
    for move in [hold(other), plug(other, 0), plug(other, 1), plug(other, 2), plug(other, 3)] {
      if start.after(move) is some(next) and can_connect_within(next, line, moves_left - 1) {
        return true
      }
    }
  }

  false
}

test "no chain is shorter than the one that's found" (seed: Int) {
  start = tangled_board(Shape { switches: 4, middles: 2 }, seed)
  for line in 0..max_lines {
    if start.place_of(line) is some(:waiting | :on_hold) {
      found = shortest_chain(start, line)
      expect not can_connect_within(start, line, min(found.moves.size - 1, 4))
    }
  }
}

test "on every shape of board, the chain that's found is as short as the slow model's" {
  set_time_limit(120s)
  start = tangled_board(every_shape[each(0..every_shape.size)], each(0..60))
  for line in 0..max_lines {
    if start.place_of(line) is some(:waiting | :on_hold) {
      expect shortest_chain(start, line).moves.size == fewest_moves(start, line)
    }
  }
}

fn expect_way_through(start: Board, line: Line) {
  require start.calls[line] is not none

  for found in [leapfrog(start, line), shortest_chain(start, line)] {
    end = played(start, found.moves)
    expect end.is_connected(line) and end.count_at(:on_hold) == 0
  }

  expect shortest_chain(start, line).moves.size <= most_moves_in_hint(start.shape)
}

test "every caller on a large tangled board can be put through" {
  shape = each(
    Shape { switches: 4, middles: 3 },
    Shape { switches: 3, middles: 4 },
    Shape { switches: 6, middles: 2 },
  )
  for seed in 0..200 {
    start = tangled_board(shape, seed)
    for line in 0..max_lines {
      if start.calls[line] is not none { expect_way_through(start, line) }
    }
  }
}

// Everything that one caller or one move can make of a board.
fn next_boards(current: Board) -> List<Board> {
  var next = List<Board>()
  for line in 0..current.shape.line_count() {
    for to in 0..current.shape.line_count() {
      if current.with_caller(line, to) is some(found) { next.push(found) }
    }

    for move in [hold(line), plug(line, 0), plug(line, 1)] {
      if current.after(move) is some(found) { next.push(found) }
    }
  }

  next
}

test "no play on a small board leaves a caller with no way through" {
  empty = Board.new(Shape { switches: 2, middles: 2 })
  var seen = Set.of([empty.calls]), unvisited: List<Board> = [empty]
  while unvisited.pop() is some(current) {
    for line, call in current.calls {
      if call is not none { expect_way_through(current, line) }
    }

    for next in next_boards(current) {
      if not seen.has(next.calls) {
        seen.add(next.calls)
        unvisited.push(next)
      }
    }
  }

  expect seen.size > 5000
}

// Returns every way of blocking the call on line 0, apart from those that differ only in how the
// switches and their lines are numbered. So each conversation's place on its two switches is its
// middle switch's number, and those on the first middle switch are laid in a fixed order.
fn boards_that_block(shape: Shape, is_held: Bool) -> List<Board> {
  var laid = board_of(shape, [(0, 1, none)]), found = List<Board>()
  if is_held { laid = played(laid, [plug(0, 0), hold(0)]) }
  for switch in 1..shape.switches {
    laid = joined(laid, switch, switch - 1, 0) else panic("those switches were free")
    found.push(laid)
  }

  for middle in 1..shape.middles {
    for from in 0..shape.switches {
      fuller = found.flat_map(
        current => List
          .filled_by(shape.switches, to => to)
          .filter_map(to => joined(current, from, to, middle))
      )
      found.append(fuller)
    }

    found.retain(current => current.refusal(plug(0, middle)) is not none)
  }

  found
}

// Adds a conversation between two outer switches, if both have that link free.
fn joined(current: Board, from: Int, to: Int, middle: Middle) -> Board? {
  line = from * current.shape.middles + middle
  current.with_caller(line, to * current.shape.middles + middle)?.after(plug(line, middle))
}

test "no board makes one call take more than two moves for each other switch on a side" {
  set_time_limit(120s)
  shape = every_shape[each(0..every_shape.size)]
  sizes =
    boards_that_block(shape, each(false, true)).map(start => shortest_chain(start, 0).moves.size)
  expect sizes.min() is some(fewest) and fewest > 1
  expect sizes.max() is some(most) and most <= most_moves_for_one(shape)
}
