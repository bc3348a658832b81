// Decides who rings whom in a timed shift, and when.
import json { Json }
import random { Rng }
import ./board { Board, Line, Move }
import ./planner { moves_to_free_cords, shortest_chain }
import ./roster { Pace }
import ./scoring { MovesNeeded }
import ./shift { Request, Shift, is_new_caller, is_taking_calls, ticks_per_second }
import ./town

pub type Traffic { rng: Rng, pub readonly ticks_to_next_lamp: Size = ticks_per_second }

pub Traffic is Json

// Starts a shift's traffic, with the conversations that the last operator left on the board.
pub fn Traffic.begin(edit current: Shift, seed: i128) -> Traffic {
  claim never panics
  claim terminates

  var traffic = Traffic { rng: random.new(seed) }
  pace = current.pace() else return traffic
  shape = current.board.shape
  for (from, to) in traffic.free_pairs(current.board, is_urgent: false) {
    if current.board.calls.count(call => call is not none) >= shape.line_count() * 2 / 3 { break }
    longest_talk = max(pace.lamp_gap * shape.line_count(), 5)
    talk_ticks = traffic.rng.between(5 * ticks_per_second, longest_talk * ticks_per_second)
    _ = current.inherit(Request { from, to, talk_ticks }, traffic.rng.below(shape.middles))
  }

  traffic
}

pub fn Traffic.tick(edit self, edit current: Shift) {
  claim never panics
  claim terminates

  // New callers never disturb the calls that are there, or a hint.
  claim every line, call in old current.board.calls {
    call is none
      or (current.board.calls[line] == call and current.tickets[line] == old current.tickets[line])
  }

  claim if old current.hint is not none or not is_taking_calls(old current) {
    current == old current
  }

  claim current.hint == old current.hint
    and current.ticks_worked == old current.ticks_worked
    and current.last_move == old current.last_move
    and current.duty == old current.duty

  // A new caller is left for the operator to put through.
  claim every line, call in current.board.calls {
    call == old current.board.calls[line] or is_new_caller(current, line)
  }

  pace = current.pace() else return
  if not current.is_clock_running() or current.seconds_to_closing() == 0 { return }

  // An operator who has nothing to do gets the next lamp sooner.
  step = if current.pressing_lines().is_empty() { 2 } else { 1 }
  @ticks_to_next_lamp = max(@ticks_to_next_lamp - step, 0)
  if @ticks_to_next_lamp > 0 or current.board.count_at(:waiting) >= pace.max_waiting { return }

  is_urgent = current.board.caller_of(town.doctor) is none and @percent_chance(pace.urgent_percent)
  (from, to, moves_needed) = @choose_call(current.board, pace, is_urgent) else {
    @ticks_to_next_lamp = ticks_per_second
    return
  }

  // Conversations last long enough to keep the board nearly full, but the doctor is brief.
  usual_talk = pace.lamp_gap * if is_urgent { 2 } else { current.board.shape.line_count() * 3 / 4 }
  current.offer(
    Request { from, to, talk_ticks: @ticks_around(usual_talk), is_urgent },
    moves_needed,
  )
  @ticks_to_next_lamp = @ticks_around(pace.lamp_gap)
}

// Returns two free lines, and how many moves it would take to join them. Blocked calls are the fun
// of the job, so it usually looks for one, but never for more of a tangle than the shift allows.
fn Traffic.choose_call(
  edit self,
  current: Board,
  pace: Pace,
  is_urgent: Bool,
) -> (Line, Line, MovesNeeded)? {
  claim never panics
  claim if result is some((from, to, _)) { current.with_caller(from, to) is not none }

  wants_tangle = @percent_chance(pace.tangle_percent)
  moves_owed = moves_to_free_cords(current)
  var candidates = List<(Line, Line, MovesNeeded)>()
  for (from, to) in @free_pairs(current, is_urgent) {
    ringing = current.with_caller(from, to) else panic("those lines were free")

    // Putting back the calls that are on hold isn't this caller's doing. With shortest chains the
    // difference is always at least 1, but that they're shortest is only tested.
    moves_needed = max(shortest_chain(ringing, from).moves.size - moves_owed, 1)
    if moves_needed <= pace.longest_chain { candidates.push((from, to, moves_needed)) }
  }

  if wants_tangle { candidates.max_by(candidate => candidate.2) } else { candidates.first() }
}

// Returns the pairs of free lines in random order. The doctor is rung only when it's urgent.
fn Traffic.free_pairs(edit self, current: Board, is_urgent: Bool) -> List<(Line, Line)> {
  claim every (from, to) in result { current.with_caller(from, to) is not none }

  var pairs = List<(Line, Line)>()
  for from in 0..current.shape.line_count() {
    for to in 0..current.shape.line_count() {
      is_free = current.with_caller(from, to) is not none
      if is_free and (to == town.doctor) == is_urgent { pairs.push((from, to)) }
    }
  }

  @rng.shuffle(edit pairs)
  pairs
}

fn Traffic.percent_chance(edit self, percent: Int) -> Bool { @rng.below(100) < percent }

fn Traffic.ticks_around(edit self, seconds: Int) -> Int {
  @rng.between(seconds * ticks_per_second * 6 / 10, longest_draw(seconds))
}

// The most ticks that are drawn for something that usually takes this many seconds.
pub fn longest_draw(seconds: Int) -> Int { seconds * ticks_per_second * 14 / 10 }
