// What a player can rely on over any stretch of play. Each function plays the game through the two
// methods that the view calls, watches what happens, and is proved to return true from every state.
// The game itself doesn't use this module.
import ./app { App, Command, ends_shift }
import ./board { Board, Call, Line, Move, max_lines }
import ./chain { first_move_first }
import ./desk { Action }
import ./shift { LastMove, Shift, is_after_move }

pub type Event = press(Command) | tick

// Ten seconds. This is written out, so that it doesn't follow a change to the game's own numbers.
const least_ticks_on_hold = 100

// Whatever is pressed, and whenever, a conversation goes on between the same two people until
// they've had all their talking time, it has been left on hold for ten seconds on end, or the
// player leaves the shift.
pub fn conversation_is_never_cut_short(take state: App, line: Line, events: [Event]) -> Bool {
  claim result

  first = state.desk?.shift else return true
  some(Call { to, place: :through(_) }) = first.board.calls[line] else return true
  talk_ticks = first.tickets[line].talk_left
  var ticks_talked = 0, ticks_held = 0
  for event in events {
    invariant state.desk is some(open)
      and open.shift.board.calls[line] is some(call)
      and call.to == to
      and call.place is not :waiting
      and open.shift.tickets[line].talk_left == talk_ticks - ticks_talked
      and if call.place is :on_hold and open.shift.duty.kind is :timed(_) {
        open.shift.tickets[line].countdown >= least_ticks_on_hold - ticks_held
      }

    before = state.desk else return false
    is_talking = before.shift.board.is_connected(line)
    if is_talking { ticks_held = 0 }
    match event {
      :press(command) if ends_shift(before, command) => return true
      :press(command) => state.handle(command)
      :tick => {
        if state.is_clock_running() {
          if is_talking { ticks_talked += 1 } else { ticks_held += 1 }
        }

        state.tick()
      }
    }

    call = state.desk?.shift.board.calls[line]
    if call?.to != to or call?.place == :waiting {
      return event is :tick
        and if is_talking { ticks_talked >= talk_ticks } else { ticks_held >= least_ticks_on_hold }
    }
  }

  true
}

// No key abandons a timed shift that's under way or paused, however often it repeats.
pub fn held_key_never_abandons(take state: App, command: Command, repeats: Size) -> Bool {
  claim result

  start = state.desk else return true
  if start.shift.duty.kind is :lesson(_) or start.shift.is_over() { return true }
  if start.phase is not :working | :paused { return true }
  for _ in 0..repeats {
    invariant state.desk is some(open)
      and open.phase is not :briefing
      and (open.phase is not :asking(_) or command is :leave | :restart)
      and has_same_people(open.shift, start.shift)
      and (command is :act(_) or open.shift == start.shift)

    state.handle(command)
  }

  state.desk is some(end) and end.phase is not :briefing and has_same_people(end.shift, start.shift)
}

// No key buys more than one hint, however often it repeats and however much time passes in between.
// Once it has bought one, no more points are lost.
pub fn held_key_buys_one_hint_at_most(take state: App, action: Action, is_tick: [Bool]) -> Bool {
  claim result

  hints_before = state.desk?.shift.tally.hints else return true
  var score_after_paying: Int? = none
  for ticks in is_tick {
    invariant state.desk is some(open) and match score_after_paying {
      none => open.shift.tally.hints == hints_before
      some(score) => action is :ask_for_hint
        and open.shift.hint is not none
        and open.shift.tally.hints == hints_before + 1
        and open.shift.tally.score == score
    }

    if ticks { state.tick() } else { state.handle(:act(action)) }
    tally = state.desk?.shift.tally else return false
    if tally.hints == hints_before { continue }
    if tally.hints != hints_before + 1 or tally.score != (score_after_paying else tally.score) {
      return false
    }

    score_after_paying = tally.score
  }

  true
}

// Whatever is pressed, and whenever, u sends the call that was last moved back to where it was,
// just once, and moves no other. It moves nothing if that call has ended or was a waiting caller,
// or while the board can't be worked.
pub fn undo_takes_back_just_the_last_move(take state: App, events: [Event]) -> Bool {
  claim result

  first = state.desk?.shift else return true

  // From here on, this is worked out by watching the board.
  var remembered = first.last_move
  for event in events {
    invariant state.desk is some(open) and open.shift.last_move == remembered

    before = copy (state.desk else return false)
    match event {
      :press(command) if ends_shift(before, command) => return true
      :press(command) => state.handle(command)
      :tick => state.tick()
    }

    was = before.shift.board.calls
    now = state.desk?.shift.board.calls else return false
    match event {
      :press(:act(:undo)) => {
        is_working = before.phase is :working and not before.shift.is_over()
        if is_working and remembered is some(made) and made.origin is not :waiting {
          if now[made.line]?.place != made.origin { return false }
          if any line in 0..max_lines { line != made.line and now[line] != was[line] } {
            return false
          }

          remembered = none
        } else if now != was {
          return false
        }
      }
      :press(_) => if before.selected is some(line)
          and was[line] is some(call)
          and now[line] != call {
        remembered = LastMove { line, origin: call.place }
      }
      :tick => if remembered is some(made) and now[made.line] != was[made.line] {
        remembered = none
      }
    }
  }

  true
}

// Any call that's waiting or on hold can be put through, by selecting it, asking for a hint and
// making the moves that are first shown, however slowly. No call is lost or left on hold. If the
// shift is paused or hasn't begun, Enter comes first.
pub fn hint_always_works(take state: App, line: Line, ticks_per_key: Size) -> Bool {
  claim result

  start = state.desk else return true
  if not start.shift.needs_operator(line) { return true }
  if start.phase is not :working { state.handle(:confirm) }
  if start.shift.hint is not none { state.handle(:act(:dismiss_hint)) }
  state.handle(:act(:select(line)))
  state.handle(:act(:ask_for_hint))
  shown = state.desk?.shift.hint else return false
  for done, move in shown.chain.moves {
    invariant state.desk is some(open) and has_same_people(open.shift, start.shift)
    invariant has_moves_left(state, shown.chain.moves[done..], shown.chain.end)

    make_slowly(edit state, move, ticks_per_key)
  }

  end = state.desk?.shift else return false
  end.board.is_connected(line)
    and end.board.count_at(:on_hold) == 0
    and has_same_people(end, start.shift)
}

fn make_slowly(edit state: App, move: Move, ticks_per_key: Size) {
  proved require state.desk is some(open)
    and open.phase is :working
    and open.shift.hint?.chain.moves.first() == move

  claim old state.desk is some(before)
    and state.desk is some(now)
    and now.phase is :working
    and is_after_move(now.shift, before.shift, move)

  if state.desk?.shift.hint is some(shown) {
    proof first_move_first(shown.chain.start, shown.chain.moves)
  }

  wait(edit state, ticks_per_key)
  state.handle(:act(:select(move.line)))
  wait(edit state, ticks_per_key)
  state.handle(:act(:send(move.target)))
}

fn wait(edit state: App, ticks: Size) {
  proved require state.desk?.shift.hint is not none

  claim old state.desk is some(before)
    and state.desk is some(now)
    and now.shift == before.shift
    and now.phase == before.phase
    and now.selected == before.selected

  for _ in 0..ticks { state.tick() }
}

// The hint on show has these moves, or there are none left and they have led to `end`.
spec fn has_moves_left(state: App, moves: [Move], end: Board) -> Bool {
  state.desk is some(open)
    and open.phase is :working
    and if moves.size > 0 {
      open.shift.hint is some(rest) and rest.chain.moves == moves and rest.chain.end == end
    } else {
      open.shift.board == end
    }
}

fn has_same_people(now: Shift, before: Shift) -> Bool {
  every line in 0..max_lines { now.board.calls[line]?.to == before.board.calls[line]?.to }
}
