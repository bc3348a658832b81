import ./boards { hold, plug }
import ./roster { duties }

fn after_moves(duty: Duty, moves: [Move]) -> Shift {
  var current = Shift.open(duty)
  for move in moves {
    if current.make(move) is some(why) { panic("{move}: {why}") }
  }

  current
}

test "each lesson takes the moves that it was designed for, and none is over before it begins" {
  lessons = duties.filter(duty => duty.kind is :lesson(_)).map(duty => Shift.open(duty))
  expect lessons.map(lesson => lesson.par) == [2, 2, 4, 7, 6]
  expect lessons.all(lesson => not lesson.is_over())
}

test "a lesson isn't over until the call on hold is put back" {
  moves = [hold(0), plug(1, 0), plug(4, 0), plug(0, 1)]
  expect not after_moves(duties[2], moves[..3]).is_over()
  expect after_moves(duties[2], moves).is_over()
}

test "a lesson's stars go by the number of moves" {
  solution: List<Move> = [plug(0, 1), plug(1, 0)]
  dither: List<Move> = [plug(4, 1), plug(4, 0)]
  expect after_moves(duties[1], solution).stars() == 3
  expect after_moves(duties[1], dither + solution).stars() == 2
  expect after_moves(duties[1], dither + dither + solution).stars() == 1
}

test "a move that's refused isn't counted" {
  var current = Shift.open(duties[1])
  expect current.make(plug(1, 0)) == :blocked(0) and current.moves_made == 0
}
