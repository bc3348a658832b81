// Boards for the tests of other modules.
import random
import ./board { Board, Line, Middle, Move, Shape }

pub fn plug(line: Line, middle: Middle) -> Move { Move { line, target: :middle(middle) } }
pub fn hold(line: Line) -> Move { Move { line, target: :cord } }

pub fn first_talking(current: Board) -> Line? {
  current.calls.find_where(call => call?.place is some(:through(_)))
}

pub fn played(start: Board, moves: [Move]) -> Board {
  var current = start
  for move in moves {
    current = current.after(move) else panic("{move} was refused")
  }

  current
}

// A hint can always put one call back in a single move, then the other call on hold, and then its
// own caller. So the shortest is no longer than this.
pub fn most_moves_in_hint(shape: Shape) -> Int { 1 + 2 * most_moves_for_one(shape) }

// For a call that's waiting or on hold, when no other is on hold. planner.tests tries every case.
pub fn most_moves_for_one(shape: Shape) -> Int { 2 * (shape.switches - 1) }

pub const every_shape: List<Shape> = [
  (2, 2),
  (3, 2),
  (4, 2),
  (5, 2),
  (6, 2),
  (2, 3),
  (3, 3),
  (4, 3),
  (2, 4),
  (3, 4),
].map(((switches, middles)) => Shape { switches, middles })

// Each call is its incoming line, its outgoing line and its middle switch, or none if it's waiting.
pub fn board_of(shape: Shape, calls: [(Line, Line, Middle?)]) -> Board {
  var current = Board.new(shape)
  for (from, to, through) in calls {
    current = current.with_caller(from, to) else panic("a line is busy")
    if through is some(middle) { current = played(current, [plug(from, middle)]) }
  }

  current
}

// A board that's nearly full, with calls waiting and perhaps on hold, as careless play leaves it.
pub fn tangled_board(shape: Shape, seed: Int) -> Board {
  var rng = random.new(seed), current = Board.new(shape)
  for _ in 0..400 {
    line = rng.below(shape.line_count())
    if rng.below(60) == 0 { current.clear(line) }
    current = current.with_caller(line, rng.below(shape.line_count())) else current
    move = if rng.below(20) == 0 { hold(line) } else { plug(line, rng.below(shape.middles)) }
    current = current.after(move) else current
  }

  current
}

// A slow model of the planner, which tries every move of every call. Returns how many it takes to
// have nobody on hold, and the goal's call through if there is one.
pub fn fewest_moves(start: Board, goal: Line?) -> Int {
  var seen = Set.of([start.calls]), boards: List<Board> = [start], moves = 0
  while not boards.any(current => is_settled(current, goal)) {
    var further = List<Board>()
    for current in boards {
      for line in 0..current.shape.line_count() {
        for move in [hold(line), plug(line, 0), plug(line, 1), plug(line, 2), plug(line, 3)] {
          next = current.after(move) else continue
          if seen.has(next.calls) { continue }
          seen.add(next.calls)
          further.push(next)
        }
      }
    }

    if further.is_empty() { panic("there's no way through") }
    (boards, moves) = (further, moves + 1)
  }

  moves
}

fn is_settled(current: Board, goal: Line?) -> Bool {
  current.count_at(:on_hold) == 0
    and if goal is some(line) { current.is_connected(line) } else { true }
}
