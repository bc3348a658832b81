// One shift at the board, from its first lamp to its report.
part shift_saved, shift_specs

import ./board { Board, Line, Middle, Move, Place, Refusal, Shape, max_lines }
import ./bulletin { Bulletin, News }
import ./chain { Chain }
import ./planner { shortest_chain }
import ./roster { Duty, Lesson, Pace, alarm_seconds }
import ./scoring { Loss, MovesNeeded, Stars, Tally, Worth, count_up, counter_is_full }
import ./town

// Time is counted in ticks, so it passes only while something is calling `tick`.
pub const ticks_per_second = 10

// What the board doesn't know about a call.
pub data Ticket {
  is_urgent: Bool = false,
  worth: Worth = 0,
  // Ticks until a waiting caller gives up, or a call on hold drops.
  countdown: Size = 0,
  // Ticks until the two hang up. It runs down only while they're connected.
  talk_left: Size = 0,
}

pub data Request { from: Line, to: Line, talk_ticks: Size, is_urgent: Bool = false }

// The moves that are still needed to put a line's call through.
pub data Hint { line: Line, chain: Chain }

// The call that was last moved, and where it was before.
pub data LastMove { line: Line, origin: Place }

// Returns none if the move put a caller through, since going back would cut off a conversation.
pub fn LastMove.way_back(self) -> Move? {
  match @origin {
    :waiting => none
    :on_hold => Move { line: @line, target: :cord }
    :through(middle) => Move { line: @line, target: :middle(middle) }
  }
}

// Says whether the call is a conversation on this board, with any way back open.
fn LastMove.fits(self, current: Board) -> Bool {
  back = @way_back() else return current.is_connected(@line)
  current.place_of(@line) != :waiting and current.refusal(back) is none
}

pub type Shift {
  pub readonly duty: Duty,
  pub readonly board: Board,
  pub readonly tally: Tally = Tally {},
  // How many moves it takes to connect the first callers, one after another.
  pub readonly par: Size,
  pub readonly hint: Hint? = none,
  pub readonly tickets: [Ticket; max_lines] = [Ticket {}; max_lines],
  pub readonly ticks_worked: Size = 0,
  pub readonly bulletin: Bulletin = Bulletin.new(),
  // This is forgotten once it has been taken back, or its call has ended.
  pub readonly last_move: LastMove? = none,
}
  // A hint on show always starts from the board as it stands, and ends with its caller through.
  claim if @hint is some(shown) {
    shown.chain.start == @board and shown.chain.connects(shown.line) and shown.chain.moves.size > 0
  }

  // Nothing that happens after a move can block its way back.
  claim if @last_move is some(made) { @tally.moves > 0 and made.fits(@board) }

  claim @duty.kind is :lesson(_) or @par == 0
  claim every method { @duty == old @duty }

pub fn Shift.open(duty: Duty) -> Shift {
  claim result.last_move is none

  opening = match duty.kind {
    :lesson(lesson) => lesson_board(duty.shape, lesson)
    :timed(_) => Board.new(duty.shape)
  }

  Shift { duty, board: opening, par: par_for(opening) }
}

fn lesson_board(shape: Shape, lesson: Lesson) -> Board {
  var laid = Board.new(shape)
  for (from, to, middle) in lesson.conversations {
    laid = with_conversation(laid, from, to, middle) else panic("a lesson's conversations clash")
  }

  for (from, to) in lesson.callers {
    laid = laid.with_caller(from, to) else panic("a lesson's caller wants a busy line")
  }

  laid
}

fn with_conversation(current: Board, from: Line, to: Line, middle: Middle) -> Board? {
  current.with_caller(from, to)?.after(Move { line: from, target: :middle(middle) })
}

fn par_for(opening: Board) -> Int {
  var current = opening, par = 0
  for line in 0..max_lines {
    if current.calls[line] is none { continue }
    found = shortest_chain(current, line)
    par += found.moves.size
    current = found.end
  }

  par
}

pub fn Shift.pace(self) -> Pace? {
  if @duty.kind is :timed(pace) { pace } else { none }
}

// Takes over a conversation from the last operator. Returns false if its lines or links are busy.
pub fn Shift.inherit(edit self, request: Request, middle: Middle) -> Bool {
  @board = with_conversation(@board, request.from, request.to, middle) else return false
  @hint = none
  @last_move = none
  @tickets[request.from] = Ticket { talk_left: request.talk_ticks }
  true
}

// Lights a caller's lamp. `moves_needed` sets what the call is worth, and buys it a little time.
pub fn Shift.offer(edit self, request: Request, moves_needed: MovesNeeded) {
  proved require @duty.kind is :timed(_)
    and @board.with_caller(request.from, request.to) is not none

  claim never panics

  // Nobody's lamp is already in alarm when it lights.
  claim @tickets[request.from].countdown > alarm_seconds * ticks_per_second

  pace = @pace() else panic("a lesson has no new callers")
  @board = @board.with_caller(request.from, request.to) else panic("a busy line was offered")
  @hint = none
  temper = temper_of(request.from, request.is_urgent)
  @tickets[request.from] = Ticket {
    is_urgent: request.is_urgent,
    worth: scoring.worth(moves_needed, temper, request.is_urgent),
    countdown: patience_ticks(pace, temper, moves_needed),
    talk_left: request.talk_ticks,
  }
}

pub fn temper_of(line: Line, is_urgent: Bool) -> town.Temper {
  if is_urgent { :impatient } else { town.callers[line].temper }
}

pub fn patience_ticks(pace: Pace, temper: town.Temper, moves_needed: MovesNeeded) -> Size {
  (pace.patience * temper.patience_percent / 100 + 2 * (moves_needed - 1)) * ticks_per_second
}

// Makes a move, or says why it can't be made.
pub fn Shift.make(edit self, move: Move) -> Refusal? {
  claim never panics except [counter_is_full]
  claim terminates
  claim result == (old @board).refusal(move)
  claim if result is not none { self == old self }
  claim if result is none { is_after_move(self, old self, move) }
  claim if old @hint is some(shown) and move == shown.chain.moves[0] { result is none }

  if @hint is some(shown) {
    proof chain.first_move_first(@board, shown.chain.moves)
  }

  next = @board.after(move) else return @board.refusal(move)
  call = @board.calls[move.line] else panic("a line with no call was moved")
  if @pace() is some(pace) {
    if move.target is :cord {
      @tickets[move.line].countdown = pace.hold_limit * ticks_per_second
    }

    if call.place is :waiting {
      points = @tally.add_connection(@tickets[move.line].worth)
      @bulletin.post(News {
        outcome: :connected,
        from: move.line,
        to: call.to,
        points,
        tick: @ticks_worked,
      })
    }
  }

  @board = next
  @last_move = LastMove { line: move.line, origin: call.place }
  count_up(edit @tally.moves)
  @hint = if @hint is some(shown) and move == shown.chain.moves[0] and shown.chain.moves.size > 1 {
    Hint { ..shown, chain: shown.chain.rest() }
  } else {
    none
  }

  none
}

// Takes back the last move and returns its line, or returns none if that can't be done.
pub fn Shift.undo(edit self) -> Line? {
  claim never panics except [counter_is_full]
  claim terminates
  claim if (old @last_move)?.way_back() is some(back) {
    result == back.line and is_after_undo(self, old self, back)
  } else {
    result is none and self == old self
  }

  back = try @last_move?.way_back()
  count_without_move = @tally.moves - 1

  // Only a conversation has a way back, and `make` gives points, a streak and a bulletin only for a
  // waiting caller. So the count of moves is all that it leaves wrong. A call that goes back on a
  // cord is meant to get the whole countdown.
  if @make(back) is not none { panic("the way back is blocked") }
  @tally.moves = count_without_move
  @hint = none
  @last_move = none
  back.line
}

pub fn Shift.needs_operator(self, line: Line) -> Bool {
  @board.place_of(line) is some(:waiting | :on_hold)
}

// Shows the way through for a call that's waiting or on hold. There always is one.
pub fn Shift.ask_for_hint(edit self, line: Line) {
  require @needs_operator(line)

  claim never panics except [counter_is_full]
  claim terminates
  claim @hint?.line == line and is_undisturbed(self, old self)

  @hint = Hint { line, chain: shortest_chain(@board, line) }
  @tally.add_hint()
}

pub fn Shift.dismiss_hint(edit self) {
  claim @hint is none and is_undisturbed(self, old self)

  @hint = none
}

pub fn Shift.lines_at(self, place: Place) -> List<Line> {
  claim every line in 0..max_lines { result.has(line) == (@board.calls[line]?.place == place) }

  var lines = List<Line>()
  for line in 0..max_lines {
    if @board.place_of(line) == place { lines.push(line) }
  }

  lines
}

// Returns the calls that need the operator, with urgent ones first and then by the time left.
pub fn Shift.pressing_lines(self) -> List<Line> {
  claim every line in 0..max_lines { result.has(line) == @needs_operator(line) }

  (@lines_at(:on_hold) + @lines_at(:waiting)).sorted_by(
    line => (not @tickets[line].is_urgent, @tickets[line].countdown)
  )
}

// The clock stops for a hint, so that nobody in its chain can hang up or give up.
pub fn Shift.is_clock_running(self) -> Bool {
  @duty.kind is :timed(_) and @hint is none and not @is_over()
}

pub fn Shift.tick(edit self) {
  claim never panics except [counter_is_full]
  claim terminates
  claim is_after_tick(self, old self)

  // A call leaves the board just when its own time runs out, and no call is ever moved or added.
  claim every line in 0..max_lines {
    if @ticks_worked != old @ticks_worked and ticks_left(old @board, old @tickets, line) <= 1 {
      @board.calls[line] is none
    } else {
      @board.calls[line] == old @board.calls[line]
    }
  }

  if not @is_clock_running() { return }
  count_up(edit @ticks_worked)
  for line in 0..max_lines {
    // The last move is forgotten when its own line's turn comes, if that ends its call.
    invariant if old @last_move is some(made) and made.line >= line {
      @last_move == made
    } else {
      keeps_last_move_with_its_call(self, old self)
    }

    @tick_line(line)
  }
}

fn Shift.tick_line(edit self, line: Line) {
  proved require @hint is none

  call = @board.calls[line] else return
  edit ticket = @tickets[line]
  if call.place is :through(_) {
    if ticket.talk_left > 1 { ticket.talk_left -= 1 } else { @end_call(line) }
    return
  }

  if ticket.countdown > 1 {
    ticket.countdown -= 1
    return
  }

  loss: Loss = if call.place is :on_hold { :dropped } else { :gave_up }
  points = @tally.add_loss(loss, ticket.is_urgent)
  @bulletin.post(News {
    outcome: :lost(loss),
    from: line,
    to: call.to,
    points,
    tick: @ticks_worked,
  })

  @end_call(line)
}

fn Shift.end_call(edit self, line: Line) {
  proved require @hint is none

  // The next caller on this line mustn't be sent back to where this one was.
  if @last_move?.line == line { @last_move = none }
  @board.clear(line)
}

// Returns the whole seconds that a caller will still wait or hold, or none if there's no limit.
pub fn Shift.seconds_to_spare(self, line: Line) -> Int? {
  claim (result is not none)
    == (@duty.kind is :timed(_) and @board.calls[line]?.place is some(:waiting | :on_hold))
  claim if result is some(seconds) {
    0 <= seconds * ticks_per_second - @tickets[line].countdown < ticks_per_second
  }

  if @pace() is none or not @needs_operator(line) { return none }
  @tickets[line].countdown.ceil_div(ticks_per_second)
}

pub fn Shift.seconds_to_closing(self) -> Int {
  pace = @pace() else return 0
  max(pace.length - @ticks_worked / ticks_per_second, 0)
}

// A shift doesn't end while anyone is waiting or on hold, or partway through a hint. Its
// conversations pass to the next operator.
pub fn Shift.is_over(self) -> Bool {
  claim never panics
  claim terminates
  claim result
    == (@hint is none
      and not is_taking_calls(self)
      and every call in @board.calls { call?.place is none | some(:through(_)) })

  @seconds_to_closing() == 0 and @hint is none and @pressing_lines().is_empty()
}

pub fn Shift.stars(self) -> Stars {
  match @duty.kind {
    :lesson(_) => @tally.lesson_stars(@par)
    :timed(_) => @tally.timed_stars()
  }
}
