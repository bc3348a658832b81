// One shift at the board, from its first lamp to its report.
import ./board { Board, Line, Move, Place, Refusal, Shape, max_lines }
import ./planner { shortest_chain }
import ./roster { Duty, Lesson }

pub type Stars = Int where 0 <= it <= 3

pub type Shift {
  pub readonly duty: Duty,
  pub readonly board: Board,
  pub readonly moves_made: Int = 0,
  // How many moves it takes to connect the first callers, one after another.
  pub readonly par: Int,
}

pub fn Shift.open(duty: Duty) -> Shift {
  opening = match duty.kind {
    :lesson(lesson) => lesson_board(duty.shape, lesson)
  }

  Shift { duty, board: opening, par: par_for(opening) }
}

fn lesson_board(shape: Shape, lesson: Lesson) -> Board {
  var laid = Board.new(shape)
  for (from, to, middle) in lesson.conversations {
    laid = laid.with_caller(from, to)?.after(Move { line: from, target: :middle(middle) })
      else panic("a lesson's conversations clash")
  }

  for (from, to) in lesson.callers {
    laid = laid.with_caller(from, to) else panic("a lesson's caller wants a busy line")
  }

  laid
}

fn par_for(opening: Board) -> Int {
  var current = opening, par = 0
  for line in 0..max_lines {
    if current.calls[line] is none { continue }
    found = shortest_chain(current, line)
    par += found.moves.size
    current = found.end
  }

  par
}

// Makes a move, or says why it can't be made.
pub fn Shift.make(edit self, move: Move) -> Refusal? {
  claim result == (old @board).refusal(move)
  claim if result is none { (old @board).after(move) == some(@board) } else { self == old self }

  next = @board.after(move) else return @board.refusal(move)
  @board = next
  @moves_made += 1
  none
}

pub fn Shift.lines_at(self, place: Place) -> List<Line> {
  var lines = List<Line>()
  for line in 0..max_lines {
    if @board.place_of(line) == place { lines.push(line) }
  }

  lines
}

// Returns the calls that need the operator, with those on hold first.
pub fn Shift.pressing_lines(self) -> List<Line> { @lines_at(:on_hold) + @lines_at(:waiting) }

// A shift doesn't end while anyone is waiting or on hold.
pub fn Shift.is_over(self) -> Bool { @pressing_lines().is_empty() }

pub fn Shift.stars(self) -> Stars {
  if @moves_made <= @par { 3 } else if @moves_made <= 2 * @par { 2 } else { 1 }
}
