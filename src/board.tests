import ./boards { board_of, hold, played, plug }

const shape = Shape { switches: 3, middles: 2 }

// Line 1 wants line 3. Call 0 has its first incoming link, and call 2 its second outgoing link.
fn blocked_board() -> Board {
  board_of(shape, [(0, 0, 0), (2, 2, 1), (4, 4, 0), (1, 3, none)])
}

test "a caller can be blocked though the other party is free" {
  expect blocked_board().refusal(plug(1, 0)) == :blocked(0)
  expect blocked_board().refusal(plug(1, 1)) == :blocked(2)
}

test "moving a call frees its links" {
  expect played(blocked_board(), [plug(0, 1), plug(1, 0)]).is_connected(1)
}

test "a call on hold has no links, but keeps both of its lines" {
  held = played(blocked_board(), [hold(0), plug(1, 0)])
  expect held.refusal(plug(0, 0)) == :blocked(1)
  expect held.with_caller(0, 5) is none and held.with_caller(5, 0) is none
}

test "while both cords are in use, the only move is to put one back" {
  full = played(blocked_board(), [hold(0), hold(2)])
  expect full.refusal(each(hold(4), plug(4, 1), plug(1, 0))) == :cords_in_use
  expect played(full, [plug(2, 1), plug(1, 0)]).is_connected(1)
}

test "moves that make no sense are refused" {
  start = blocked_board()
  expect start.refusal(plug(5, 0)) == :no_call
  expect start.refusal(plug(0, 2)) == :no_such_middle
  expect start.refusal(plug(0, 0)) == :already_there
  expect start.refusal(hold(1)) == :not_talking
  expect played(start, [hold(0)]).refusal(hold(0)) == :already_there
}

test "a new caller needs two free lines that the board has" {
  start = blocked_board()
  expect start.with_caller(5, 5)?.calls[5] == Call { to: 5, place: :waiting }
  expect start.with_caller(5, 3) is none
  expect start.with_caller(6, 5) is none and start.with_caller(5, 6) is none
}

test "a call that ends frees its lines and its links" {
  var current = blocked_board()
  current.clear(0)
  expect current.refusal(plug(1, 0)) is none and current.with_caller(0, 0) is not none
}
