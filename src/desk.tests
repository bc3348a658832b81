import json
import random
import ./board { Call }
import ./boards { hold, plug }
import ./desks { fumble, hinted_desk, other_hint_action }
import ./roster { Duty, Pace, duties }
import ./scoring { Tally }
import ./shift { LastMove, Request, SavedHint }
import ./shifts { new_years_eve, number_please }
import ./town

test "Tab goes to a call for the doctor that has come in since the last Tab" {
  duty = duties[new_years_eve]
  :timed(pace) = duty.kind else panic("that shift isn't timed")
  var current = Shift.open(Duty { ..duty, kind: :timed(Pace { ..pace, urgent_percent: 100 }) })
  current.offer(Request { from: 1, to: 1, talk_ticks: 600 }, 1)
  current.offer(Request { from: 4, to: 4, talk_ticks: 600 }, 2)
  var open = Desk.open(current, 1)
  open.resume()
  open.act(:select_most_pressing)
  expect open.selected == 1

  for _ in 0..2 * shift.ticks_per_second { open.tick() }
  open.act(:select_most_pressing)
  expect open.selected is some(line) and open.shift.board.calls[line]?.to == town.doctor
}

test "Tab never passes over a more pressing call that it hasn't yet been to" (seed: u64) {
  var open = Desk.open(Shift.open(duties[new_years_eve]), seed), rng = random.new(seed)
  open.resume()

  // The calls that have been selected since the last key that wasn't Tab.
  var visited = List<Line>()
  for _ in 0..300 {
    open.tick()
    visited.retain(line => open.shift.needs_operator(line))
    match rng.below(40) {
      0 => {
        open.act(:select(rng.below(max_lines)))
        open.act(:send(:cord))
        visited.clear()
      }
      1..=5 => {
        if open.selected is some(line) { visited.push(line) }
        open.act(:select_most_pressing)
        for line in open.shift.pressing_lines() {
          if line == open.selected { break }
          expect visited.has(line)
        }
      }
      else => {}
    }
  }
}

test "a desk that's saved at any moment comes back as a pause would leave it" (seed: u64) {
  fumble(duties[new_years_eve], seed, 200, open => {
    back = Desk.restore(duties[new_years_eve], open.saved()) else panic("it didn't come back")
    expect back.shift == open.shift and back.phase is :paused
    expect back.selected == open.selected and back.refused == open.refused
    expect back.undo_refusal() == open.undo_refusal()
    expect back.is_going_down_list == open.is_going_down_list
    expect json.encode(back.traffic) == json.encode(open.traffic)
  })
}

test "a hint doesn't come back if it's empty, is refused or leaves someone out" {
  open = hinted_desk()
  var saved = open.saved()
  saved.shift.hint = each(
    SavedHint { line: 2, moves: [] },
    SavedHint { line: 0, moves: [plug(0, 1)] },
    SavedHint { line: 0, moves: [plug(0, 0), hold(2)] },
    SavedHint { line: 5, moves: [plug(0, 0)] },
    SavedHint { line: 11, moves: [plug(0, 0)] },
  )
  expect Desk.restore(open.shift.duty, saved) is none
}

test "a desk doesn't come back in a lesson, or with a selection that has no call" {
  open = hinted_desk()
  expect Desk.restore(duties[number_please], open.saved()) is none
  expect Desk.restore(open.shift.duty, SavedDesk { ..open.saved(), selected: 11 }) is none
}

// Mrs Abbott, on line 0, is on hold, Col. Crabb on 2 is talking, and Miss Frost on 5 is waiting.
test "a desk doesn't come back with a last move that couldn't have been made" {
  open = hinted_desk()
  var saved = open.saved()
  (saved.shift.last_move, saved.shift.tally.moves) = each(
    (LastMove { line: 0, origin: :through(2) }, 0),
    (LastMove { line: 0, origin: :through(1) }, 1),  // on Col. Crabb's link
    (LastMove { line: 0, origin: :through(3) }, 1),
    (LastMove { line: 0, origin: :on_hold }, 1),
    (LastMove { line: 0, origin: :waiting }, 1),
    (LastMove { line: 5, origin: :on_hold }, 1),
    (LastMove { line: 11, origin: :through(0) }, 1),
  )
  expect Desk.restore(open.shift.duty, saved) is none
}

// These were recorded before a move could be taken back, and depend on each draw in `fumble_on`.
test "without u, each timed shift plays and scores as it always has" {
  set_time_limit(120s)
  (index, score, moves, connected, lost) = each(
    (5, -345, 41, 11, 2),
    (6, -415, 43, 12, 3),
    (7, -473, 45, 14, 4),
    (8, -605, 58, 11, 5),
    (9, -774, 52, 19, 14),
    (10, -1100, 58, 25, 31),
  )

  var last = Tally {}
  fumble(duties[index], 4, 20_000, uses_undo: false, open => last = open.shift.tally)
  expect (last.score, last.moves, last.connected, last.lost()) == (score, moves, connected, lost)
}

test "in random play, u does just what a player who remembers the last move expects" (seed: u64) {
  set_time_limit(120s)
  var rng = random.new(seed)
  var open = Desk.open(Shift.open(duties[rng.below(duties.size)]), seed)
  open.resume()

  // The call that was last moved, as it was before that move.
  var remembered: (Line, Call)? = none
  for _ in 0..200 {
    if open.shift.is_over() { return }
    before = open.shift
    match rng.below(10) {
      0..=2 => {
        open.act(:undo)
        if remembered is some((line, call)) and call.place is not :waiting {
          var calls = copy before.board.calls
          calls[line] = call
          expect open.shift.board.calls == calls and open.selected == line
          expect open.shift.tally == Tally { ..before.tally, moves: before.tally.moves - 1 }
          expect open.shift.hint is none and open.undo_refusal() is none
          remembered = none
        } else {
          expect open.shift == before
            and open.undo_refusal() is some(why)
            and (why is :nothing_to_take_back) == (remembered is none)
        }
      }
      3 => open.act(other_hint_action(open))
      4 => for _ in 0..rng.below(120) {
        open.tick()
        if remembered is some((line, _))
            and open.shift.board.calls[line] != before.board.calls[line] {
          remembered = none
        }
      }
      else => {
        line: Line = rng.below(before.board.shape.line_count())
        open.act(:select(line))
        open.act(:send(if rng.below(3) == 0 { :cord } else { :middle(rng.below(4)) }))
        if before.board.calls[line] is some(call) and open.shift.board != before.board {
          remembered = (line, call)
        }
      }
    }
  }
}
