import ./boards { hold, plug }
import ./roster { duties }

fn after_moves(duty: Duty, moves: [Move]) -> Shift {
  var current = Shift.open(duty)
  for move in moves {
    if current.make(move) is some(why) { panic("{move}: {why}") }
  }

  current
}

test "each lesson takes the moves that it was designed for, and none is over before it begins" {
  lessons = duties.filter(duty => duty.kind is :lesson(_)).map(duty => Shift.open(duty))
  expect lessons.map(lesson => lesson.par) == [2, 2, 4, 7, 6]
  expect lessons.all(lesson => not lesson.is_over())
}

test "a lesson isn't over until the call on hold is put back" {
  moves = [hold(0), plug(1, 0), plug(4, 0), plug(0, 1)]
  expect not after_moves(duties[2], moves[..3]).is_over()
  expect after_moves(duties[2], moves).is_over()
}

test "a lesson's stars go by the number of moves" {
  solution: List<Move> = [plug(0, 1), plug(1, 0)]
  dither: List<Move> = [plug(4, 1), plug(4, 0)]
  expect after_moves(duties[1], solution).stars() == 3
  expect after_moves(duties[1], dither + solution).stars() == 2
  expect after_moves(duties[1], dither + dither + solution).stars() == 1
}

test "a move that's refused isn't counted" {
  var current = Shift.open(duties[1])
  expect current.make(plug(1, 0)) == :blocked(0) and current.tally.moves == 0
}

test "a hint shortens as it's followed, and costs the third star" {
  var current = Shift.open(duties[3])
  current.ask_for_hint(1)
  moves = current.hint?.chain.moves else panic("no hint")
  for done, move in moves {
    expect current.hint?.chain.moves == copy moves[done..]
    expect current.make(move) is none
  }

  expect current.hint is none and current.is_over() and current.stars() == 2
}

test "a hint outlasts a refused move, but not a different one" {
  var current = Shift.open(duties[1])
  current.ask_for_hint(1)
  expect current.make(plug(1, 0)) is not none and current.hint is not none
  expect current.make(hold(4)) is none and current.hint is none
}
