// Checks that a shift from the logbook has times, counts and a hint that are safe to play on from.
// The limits follow what play can give, but are loose, so some shifts that were changed by hand get
// through. The rules of the board and the bulletin, and that a hint works, are checked by their own
// types.
//
// A write has to pass too. So whatever passes must still pass after any play, even if it was made
// by hand, and no check may be tightened, or a logbook that the game has written might not open.
import ./board { Call, Line, max_lines }
import ./planner { shortest_chain }
import ./roster { Pace }
import ./scoring { max_count, most_points }
import ./shift { Shift, patience_ticks, temper_of, ticks_per_second }
import ./town
import ./traffic { Traffic, longest_draw }

pub fn is_possible(current: Shift, coming: Traffic) -> Bool {
  claim never panics
  claim terminates

  pace = current.pace() else return false
  for line, slot in current.board.calls {
    if slot is some(call) and not is_ticket_possible(current, pace, line, call) { return false }
  }

  current.board.shape == current.duty.shape
    and current.board.count_at(:waiting) <= pace.max_waiting
    and coming.ticks_to_next_lamp <= longest_draw(pace.lamp_gap)
    and is_tally_possible(current, pace)
    and is_news_possible(current)
    and is_hint_possible(current)
    and is_last_move_counted(current)
}

fn is_ticket_possible(current: Shift, pace: Pace, line: Line, call: Call) -> Bool {
  ticket = current.tickets[line]
  temper = temper_of(line, ticket.is_urgent)
  has_fair_countdown = match call.place {
    :waiting => 0 < ticket.countdown <= patience_ticks(pace, temper, pace.longest_chain)
    :on_hold => 0 < ticket.countdown <= pace.hold_limit * ticks_per_second
    :through(_) => true
  }

  has_fair_countdown
    and 0 < ticket.talk_left <= most_talk_ticks(pace)
    and ticket.is_urgent == (call.to == town.doctor)
    and ticket.worth <= scoring.worth(pace.longest_chain, temper, ticket.is_urgent)
}

// Traffic draws a talking time around so many lamp gaps: two for the doctor, and otherwise fewer
// than the board has lines. An inherited call gets at most a gap for each line, or five seconds. So
// the longest draw of a gap, for each line of the largest board, covers them all.
fn most_talk_ticks(pace: Pace) -> Int { longest_draw(pace.lamp_gap) * max_lines }

// Every conversation, on the board or dropped, was either connected in this shift or inherited, and
// at most a boardful is inherited. Earlier versions counted only the dropped ones, so what they
// wrote can have a second boardful still talking or on hold.
const most_unexplained_conversations = 2 * max_lines

// At most one lamp lights in a tick. The calls on the board are counted in, since each may yet be
// connected or lost. Earlier versions left the waiting callers out, so that limit has room for
// them.
fn is_tally_possible(current: Shift, pace: Pace) -> Bool {
  tally = current.tally
  waiting = current.board.count_at(:waiting)
  conversations = current.board.calls.count(call => call is not none) - waiting
  current.ticks_worked <= max_count
    and tally.connected + tally.gave_up + waiting - current.ticks_worked <= pace.max_waiting
    and tally.dropped + conversations <= tally.connected + most_unexplained_conversations
    and tally.adds_up()
}

// A move that can be taken back connected nobody, so the counts have to add up without it.
fn is_last_move_counted(current: Shift) -> Bool {
  current.last_move?.way_back() is none or current.tally.connected < current.tally.moves
}

fn is_news_possible(current: Shift) -> Bool {
  current.bulletin.news.all(
    item => max(item.from, item.to) < current.board.shape.line_count()
      and 0 <= item.points <= most_points
  )
}

// A hint has been paid for, and is as short as can be, or it might not fit on the screen.
fn is_hint_possible(current: Shift) -> Bool {
  shown = current.hint else return true
  current.tally.hints > 0
    and current.board.calls[shown.line] is not none
    and shown.chain.moves.size <= shortest_chain(current.board, shown.line).moves.size
}
