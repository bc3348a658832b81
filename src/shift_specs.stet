// The terms that the claims use for what a move, taking one back and a tick do to a shift. They
// resemble the code that they check, and are kept apart so that one slip can't change both.
part of shift

pub spec fn is_after_move(now: Shift, before: Shift, move: Move) -> Bool {
  has_moved(now, before, move)
    and has_rest_of_hint(now, before, move)
    and now.tally.moves == before.tally.moves + 1
    and now.tally.hints == before.tally.hints
    and now.last_move is some(made)
    and made.line == move.line
    and before.board.calls[move.line]?.place == made.origin
}

// The chosen call is where it was sent. If that's a cord it gets the whole of its countdown, and no
// other time is touched, not even its own talking time.
spec fn has_moved(now: Shift, before: Shift, move: Move) -> Bool {
  before.board.after(move) == some(now.board)
    and now.ticks_worked == before.ticks_worked
    and every line in 0..max_lines {
      now.tickets[line]
        == if line == move.line and move.target is :cord and now.pace() is some(pace) {
          Ticket { ..before.tickets[line], countdown: pace.hold_limit * ticks_per_second }
        } else {
          before.tickets[line]
        }
    }
}

// Following a hint leaves the rest of the same chain, and any other move puts it away.
spec fn has_rest_of_hint(now: Shift, before: Shift, move: Move) -> Bool {
  if before.hint is some(shown) and shown.chain.moves.first() == move {
    if now.hint is some(rest) {
      rest.line == shown.line
        and rest.chain.moves == shown.chain.moves[1..]
        and rest.chain.end == shown.chain.end
    } else {
      shown.chain.moves.size == 1 and now.board == shown.chain.end
    }
  } else {
    now.hint is none
  }
}

// The move comes off the count, and no other count or point changes.
pub spec fn is_after_undo(now: Shift, before: Shift, back: Move) -> Bool {
  has_moved(now, before, back)
    and now.tally.moves == before.tally.moves - 1
    and now.tally == Tally { ..before.tally, moves: now.tally.moves }
    and now.hint is none
    and now.last_move is none
}

// Every call is where it was, with all the time that it had, and the last move is still the last.
pub spec fn is_undisturbed(now: Shift, before: Shift) -> Bool {
  now.board == before.board
    and now.last_move == before.last_move
    and now.tickets == before.tickets
    and now.ticks_worked == before.ticks_worked
}

// While the clock runs, each call loses exactly one tick of the time that it's using, and keeps its
// place until that runs out. Its line is then free, or has a new caller waiting.
pub spec fn is_after_tick(now: Shift, before: Shift) -> Bool {
  if before.duty.kind is :lesson(_) or before.hint is not none or before.is_over() {
    now == before
  } else {
    now.ticks_worked == before.ticks_worked + 1
      and now.hint is none
      and now.tally.hints == before.tally.hints
      and keeps_last_move_with_its_call(now, before)
      and every line in 0..max_lines {
        if before.board.calls[line] is some(call)
            and ticks_left(before.board, before.tickets, line) > 1 {
          (was, ticket) = (before.tickets[line], now.tickets[line])
          now.board.calls[line] == call
            and ticket.talk_left == was.talk_left - Int(call.place is :through(_))
            and ticket.countdown == was.countdown - Int(call.place is not :through(_))
        } else {
          now.board.calls[line] is none or is_new_caller(now, line)
        }
      }
  }
}

spec fn keeps_last_move_with_its_call(now: Shift, before: Shift) -> Bool {
  if before.last_move is some(made) and ticks_left(before.board, before.tickets, made.line) > 1 {
    now.last_move == made
  } else {
    now.last_move is none
  }
}

// A new caller waits for over five seconds, and once through will talk for over one. The numbers
// are written out, so that they don't follow a change to the game's own.
pub spec fn is_new_caller(current: Shift, line: Line) -> Bool {
  current.board.calls[line]?.place == :waiting
    and current.tickets[line].countdown > 50
    and current.tickets[line].talk_left > 10
}

pub spec fn ticks_left(current: Board, tickets: [Ticket; max_lines], line: Line) -> Int {
  if current.calls[line]?.place is some(:through(_)) {
    tickets[line].talk_left
  } else {
    tickets[line].countdown
  }
}

pub spec fn is_taking_calls(current: Shift) -> Bool {
  current.duty.kind is :timed(pace) and current.ticks_worked < pace.length * ticks_per_second
}
