// A shift that's being worked, and what the player is doing in it.
import ./board { Line, Move, Refusal, Target, max_lines }
import ./roster { Duty }
import ./shift {
  SavedShift, Shift, is_after_move, is_after_tick, is_after_undo, is_undisturbed, ticks_left,
}
import ./traffic { Traffic }

// Up is -1, and down is 1.
pub type Direction = Int where it == -1 or it == 1

pub type Action =
  | select(Line)
  | step(Direction)  // to the next call
  | select_most_pressing
  | send(Target)
  | ask_for_hint
  | dismiss_hint
  | undo

pub type UndoRefusal =
  | nothing_to_take_back
  | would_cut_off(Line)  // The last move put that caller through.

// The two ways to abandon a shift.
pub type Question = leave | restart

pub type Phase = briefing | working | paused | asking(Question)

// What the desk is showing. It follows from the phase, the kind of shift and whether that's over.
pub type Screen =
  | lesson
  | briefing    // A timed shift hasn't begun.
  | timed_play  // It's being worked, perhaps with a hint.
  | paused
  | question(Question)
  | report  // A shift of either kind is over.

pub type Desk {
  pub readonly shift: Shift,
  traffic: Traffic,
  pub readonly phase: Phase,
  pub readonly selected: Line? = none,
  // Where the last key failed to send a call.
  refused: Target? = none,
  // The last key failed to take a move back.
  is_undo_refused: Bool = false,
  // The last action was to select a pressing call, and no lamp has lit since.
  is_going_down_list: Bool = false,
}
  // A lesson has no clock to stop.
  claim @shift.duty.kind is :timed(_) or @phase is :working

  // A report never covers a pause or a question.
  claim if @phase is :paused | :asking(_) { not @shift.is_over() }

  claim if @selected is some(line) { @shift.board.calls[line] is not none }
  claim every method { @shift.duty == old @shift.duty }

pub fn Desk.open(take current: Shift, seed: u64) -> Desk {
  traffic = Traffic.begin(edit current, seed)
  phase: Phase = if current.duty.kind is :timed(_) { :briefing } else { :working }
  Desk { shift: current, traffic, phase }
}

// A desk as the logbook keeps it. There's no phase, since it always comes back paused.
pub data SavedDesk {
  shift: SavedShift,
  traffic: Traffic,
  selected: Line?,
  refused: Target?,
  is_undo_refused: Bool = false,
  is_going_down_list: Bool,
}

pub fn Desk.saved(self) -> SavedDesk {
  SavedDesk {
    shift: @shift.saved(),
    traffic: @traffic,
    selected: @selected,
    refused: @refused,
    is_undo_refused: @is_undo_refused,
    is_going_down_list: @is_going_down_list,
  }
}

// Returns none unless this is the middle of a timed shift, with a hint and a selection that hold.
pub fn Desk.restore(duty: Duty, saved: SavedDesk) -> Desk? {
  claim if result is some(open) {
    open.shift.duty == duty and open.phase is :paused and open.is_mid_shift()
  }

  current = try Shift.restore(duty, saved.shift)
  if duty.kind is :lesson(_) or current.is_over() { return none }
  if saved.selected is some(line) and current.board.calls[line] is none { return none }
  Desk {
    shift: current,
    traffic: saved.traffic,
    phase: :paused,
    selected: saved.selected,
    refused: saved.refused,
    is_undo_refused: saved.is_undo_refused,
    is_going_down_list: saved.is_going_down_list,
  }
}

// Nothing is lost by saving a desk, not even the callers to come.
pub proof fn comes_back_as_if_paused(open: Desk) {
  require open.is_mid_shift()

  claim Desk.restore(open.shift.duty, open.saved()) is some(back)
    and identical(back, Desk { ..open, phase: :paused })
}

pub fn Desk.screen(self) -> Screen {
  if @shift.is_over() { return :report }
  match @phase {
    :briefing => :briefing
    :working => if @shift.duty.kind is :lesson(_) { :lesson } else { :timed_play }
    :paused => :paused
    :asking(question) => :question(question)
  }
}

// Says whether a timed shift has begun and isn't over, so that leaving would throw it away.
pub fn Desk.is_mid_shift(self) -> Bool { @screen() is :timed_play | :paused | :question(_) }

// Says why the last key's move can't be made. It asks the board, since calls may have ended since.
pub fn Desk.refusal(self) -> Refusal? {
  target = try @refused
  line = @selected else return :no_call
  @shift.board.refusal(Move { line, target })
}

// Says why the last key couldn't take a move back, as things stand now.
pub fn Desk.undo_refusal(self) -> UndoRefusal? {
  if not @is_undo_refused { return none }
  made = @shift.last_move else return :nothing_to_take_back
  :would_cut_off(made.line)
}

pub fn Desk.pause(edit self) {
  proved require @is_mid_shift()

  @phase = :paused
}

pub fn Desk.ask(edit self, question: Question) {
  proved require @is_mid_shift()

  @phase = :asking(question)
}

pub fn Desk.resume(edit self) { @phase = :working }

pub fn Desk.tick(edit self) {
  claim is_desk_after_tick(self, old self)

  if @phase is not :working { return }
  @shift.tick()

  // The next caller on this line mustn't get a key that was meant for the last.
  if @selected is some(line) and @shift.board.calls[line] is none {
    (@selected, @refused) = (none, none)
  }

  waiting_before = @shift.board.count_at(:waiting)
  @traffic.tick(edit @shift)
  if @shift.board.count_at(:waiting) > waiting_before { @is_going_down_list = false }
}

// A selection lasts as long as its call, and never passes to the next caller on that line.
pub spec fn is_desk_after_tick(now: Desk, before: Desk) -> Bool {
  now.phase == before.phase
    and now.shift.duty == before.shift.duty
    and if before.phase is :working and before.shift.is_clock_running() {
      is_after_tick(now.shift, before.shift)
        and if before.selected is some(line)
            and ticks_left(before.shift.board, before.shift.tickets, line) > 1 {
              now.selected == line
            } else {
              now.selected is none
            }
    } else {
      now.shift == before.shift and now.selected == before.selected
    }
}

pub fn Desk.act(edit self, action: Action) {
  // No key ends a call, or changes who is talking to whom.
  claim every line in 0..max_lines {
    @shift.board.calls[line]?.to == old @shift.board.calls[line]?.to
  }

  claim is_after_action(self, old self, action)

  // Asking for a hint that's shown, or putting away one that isn't, changes nothing at all.
  claim if action
      == if old @shift.hint is none { Action.dismiss_hint } else { Action.ask_for_hint } {
    identical(self, old self)
  }

  if @phase is not :working or @shift.is_over() { return }
  if action is :ask_for_hint and @shift.hint is not none { return }
  if action is :dismiss_hint and @shift.hint is none { return }
  (@refused, @is_undo_refused) = (none, false)
  match action {
    :select(line) => @selected = if @shift.board.calls[line] is none { none } else { line }
    :step(direction) => @selected = @next_call(direction)
    :select_most_pressing => @selected = @most_pressing()
    :send(target) => {
      was_made = @selected is some(line) and @shift.make(Move { line, target }) is none
      if not was_made { @refused = target }
    }
    :ask_for_hint => @ask_for_hint()
    :dismiss_hint => @shift.dismiss_hint()
    :undo => @selected = @shift.undo() else {
      @is_undo_refused = true
      return  // Tab keeps its place in the list.
    }
  }

  @is_going_down_list = action is :select_most_pressing
}

// The only actions that touch a call or a clock are to send the selected call where the board
// allows, and to take back a move that has a way back. Both always work.
pub spec fn is_after_action(now: Desk, before: Desk, action: Action) -> Bool {
  now.phase == before.phase
    and if before.phase is not :working or before.shift.is_over() {
      now.shift == before.shift and now.selected == before.selected
    } else {
      match action {
        :send(target) => now.selected == before.selected
          and if before.selected is some(line)
              and before.shift.board.refusal(Move { line, target }) is none {
                is_after_move(now.shift, before.shift, Move { line, target })
              } else {
                now.shift == before.shift
              }
        :select(line) => now.shift == before.shift
          and if now.shift.board.calls[line] is none {
            now.selected is none
          } else {
            now.selected == line
          }
        :step(_) | :select_most_pressing => now.shift == before.shift
        :ask_for_hint => is_undisturbed(now.shift, before.shift)
          and now.selected == before.selected
          and has_asked_for_hint(now, before)
        :dismiss_hint => is_undisturbed(now.shift, before.shift)
          and now.selected == before.selected
          and now.shift.hint is none
          and now.shift.tally == before.shift.tally
        :undo => if before.shift.last_move?.way_back() is some(back) {
          is_after_undo(now.shift, before.shift, back) and now.selected == back.line
        } else {
          now.shift == before.shift and now.selected == before.selected
        }
      }
    }
}

spec fn has_asked_for_hint(now: Desk, before: Desk) -> Bool {
  if before.shift.hint is not none { return now.shift == before.shift }
  if now.shift.tally.hints != before.shift.tally.hints + Int(now.shift.hint is not none) {
    return false
  }

  if before.selected is some(line) and before.shift.needs_operator(line) {
    return now.shift.hint?.line == line
  }

  (now.shift.hint is not none) == any line in 0..max_lines { before.shift.needs_operator(line) }
}

// The hint is for the selected call if that needs one, and otherwise for the most pressing.
fn Desk.ask_for_hint(edit self) {
  proved require @phase is :working

  lines = @shift.pressing_lines()
  line = lines.first_where(each => each == @selected) else lines.first() else return
  @shift.ask_for_hint(line)
}

fn Desk.next_call(self, direction: Direction) -> Line? {
  start: Int = @selected else if direction > 0 { -1 } else { max_lines }
  for distance in 1..=max_lines {
    line = (start + direction * distance).floor_mod(max_lines)
    if @shift.board.calls[line] is not none { return line }
  }

  none
}

// Returns the most pressing of the other calls. Asking again goes on down the list.
fn Desk.most_pressing(self) -> Line? {
  lines = @shift.pressing_lines()
  if @is_going_down_list and lines.find_where(line => line == @selected) is some(at) {
    return lines[(at + 1) % lines.size]
  }

  lines.first_where(line => line != @selected) else @selected
}
