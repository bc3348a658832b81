// One shift at the board, from its first lamp to its report.
import ./board { Board, Line, Move, Place, Refusal, Shape, max_lines }
import ./chain { Chain }
import ./planner { shortest_chain }
import ./roster { Duty, Lesson }
import ./scoring { Stars, Tally }

// The moves that are still needed to put a line's call through.
pub data Hint { line: Line, chain: Chain }

pub type Shift {
  pub readonly duty: Duty,
  pub readonly board: Board,
  pub readonly tally: Tally = Tally {},
  // How many moves it takes to connect the first callers, one after another.
  pub readonly par: Int,
  pub readonly hint: Hint? = none,
}
  // A hint on show always starts from the board as it stands, and ends with its caller through.
  claim if @hint is some(shown) {
    shown.chain.start == @board and shown.chain.connects(shown.line) and shown.chain.moves.size > 0
  }

pub fn Shift.open(duty: Duty) -> Shift {
  opening = match duty.kind {
    :lesson(lesson) => lesson_board(duty.shape, lesson)
  }

  Shift { duty, board: opening, par: par_for(opening) }
}

fn lesson_board(shape: Shape, lesson: Lesson) -> Board {
  var laid = Board.new(shape)
  for (from, to, middle) in lesson.conversations {
    laid = laid.with_caller(from, to)?.after(Move { line: from, target: :middle(middle) })
      else panic("a lesson's conversations clash")
  }

  for (from, to) in lesson.callers {
    laid = laid.with_caller(from, to) else panic("a lesson's caller wants a busy line")
  }

  laid
}

fn par_for(opening: Board) -> Int {
  var current = opening, par = 0
  for line in 0..max_lines {
    if current.calls[line] is none { continue }
    found = shortest_chain(current, line)
    par += found.moves.size
    current = found.end
  }

  par
}

// Makes a move, or says why it can't be made.
pub fn Shift.make(edit self, move: Move) -> Refusal? {
  claim result == (old @board).refusal(move)
  claim if result is none { (old @board).after(move) == some(@board) } else { self == old self }

  // Following a hint leaves the rest of the same chain.
  claim if old @hint is some(shown) and move == shown.chain.moves[0] {
    result is none
      and if @hint is some(rest) {
        rest.chain.moves == shown.chain.moves[1..]
      } else {
        @board == shown.chain.end
      }
  }

  if @hint is some(shown) {
    proof chain.first_move_first(@board, shown.chain.moves)
  }

  next = @board.after(move) else return @board.refusal(move)
  @board = next
  @tally.moves += 1
  @hint = if @hint is some(shown) and move == shown.chain.moves[0] and shown.chain.moves.size > 1 {
    Hint { ..shown, chain: shown.chain.rest() }
  } else {
    none
  }

  none
}

pub fn Shift.needs_operator(self, line: Line) -> Bool {
  @board.place_of(line) is some(:waiting | :on_hold)
}

// Shows the way through for a call that's waiting or on hold. There always is one.
pub fn Shift.ask_for_hint(edit self, line: Line) {
  require @needs_operator(line)

  claim @hint?.line == line and @board == old @board

  @hint = Hint { line, chain: shortest_chain(@board, line) }
  @tally.add_hint()
}

pub fn Shift.dismiss_hint(edit self) { @hint = none }

pub fn Shift.lines_at(self, place: Place) -> List<Line> {
  var lines = List<Line>()
  for line in 0..max_lines {
    if @board.place_of(line) == place { lines.push(line) }
  }

  lines
}

// Returns the calls that need the operator, with those on hold first.
pub fn Shift.pressing_lines(self) -> List<Line> { @lines_at(:on_hold) + @lines_at(:waiting) }

// A shift doesn't end while anyone is waiting or on hold.
pub fn Shift.is_over(self) -> Bool { @pressing_lines().is_empty() }

pub fn Shift.stars(self) -> Stars { @tally.lesson_stars(@par) }
