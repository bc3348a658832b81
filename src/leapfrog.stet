// A way to put any call through, on any board. It isn't always the shortest, but it's proved to
// work, which is why no caller can ever be stranded.
//
// This is Paull's method, done with two cords. Choose a middle switch that's free at the call's
// incoming end, and one that's free at its outgoing end. Put whichever call is in the way on hold,
// plug in the first, and go on with the one on hold, using those two middle switches by turns.
import ./board { Board, Line, Middle, Move, max_lines, cord_count, held_count }
import ./chain { Chain }

// Returns a chain that puts back the calls on hold, and then puts this call through.
pub fn leapfrog(start: Board, line: Line) -> Chain {
  proved require start.calls[line] is not none

  claim never panics
  claim terminates
  claim result.start == start and result.connects(line)

  var moves = Chain.new(start)
  if start.count_at(:on_hold) == cord_count { moves.add(way_back(start)) }
  prove held_count(moves.end.calls) <= 1
  prove every a in 0..max_lines {
    every b in 0..max_lines {
      a == b or not is_held(moves.end, a) or not is_held(moves.end, b)
    }
  }

  if moves.end.calls.find_where(call => call?.place == :on_hold) is some(held) {
    seat(edit moves, held)
  }

  if not moves.end.is_connected(line) { seat(edit moves, line) }
  moves
}

// Returns a move that frees a cord, when both are in use.
fn way_back(current: Board) -> Move {
  proved require held_count(current.calls) == cord_count

  claim never panics
  claim is_held(current, result.line) and result.target is :middle(_)
  claim current.refusal(result) is none

  for line in 0..max_lines {
    for middle in 0..current.shape.middles {
      move = Move { line, target: :middle(middle) }
      if current.place_of(line) == :on_hold and current.refusal(move) is none { return move }
    }
  }

  panic("the board is jammed")
}

// A switch has as many links as lines, so its other calls can't be using all of them.
fn free_at_incoming(current: Board, line: Line) -> Middle {
  proved require current.calls[line] is not none

  claim never panics
  claim result < current.shape.middles and current.incoming_blocker(line, result) is none

  for middle in 0..current.shape.middles {
    if current.incoming_blocker(line, middle) is none { return middle }
  }

  panic("a switch has more calls than lines")
}

fn free_at_outgoing(current: Board, line: Line) -> Middle {
  proved require current.calls[line] is not none

  claim never panics
  claim result < current.shape.middles and current.outgoing_blocker(line, result) is none

  for middle in 0..current.shape.middles {
    if current.outgoing_blocker(line, middle) is none { return middle }
  }

  panic("a switch has more calls than lines")
}

// Puts a call through, along with each call that has to make way for it.
fn seat(edit moves: Chain, first: Line) {
  proved require is_only_loose_call(moves.end, first)

  claim never panics
  claim terminates
  claim moves.start == old moves.start and moves.connects(first)
  claim keeps_calls(old moves.end, moves.end)

  shape = moves.end.shape
  near = free_at_incoming(moves.end, first)
  far = free_at_outgoing(moves.end, first)
  var line = first, is_outbound = true

  // The walk ends because each turn crosses the board to a switch that it hasn't seen before.
  spec var seen_in = [false; max_lines]
  spec var seen_out = [false; max_lines]
  spec seen_in[shape.switch_of(first)] = true
  loop {
    invariant moves.start == old moves.start and keeps_calls(old moves.end, moves.end)
    invariant is_only_loose_call(moves.end, line)
    invariant line == first or moves.end.is_connected(first)
    invariant every other in 0..max_lines { not moves.end.has_incoming_link(other, line, near) }
    invariant every other in 0..max_lines { not moves.end.has_outgoing_link(other, line, far) }
    invariant seen_in[shape.switch_of(line)] == is_outbound
    invariant seen_out[far_switch(moves.end, line)] == not is_outbound
    invariant never_doubles_back(moves.end, near, far, seen_in, seen_out)
    decreases seen_in.count(is_seen => not is_seen) + seen_out.count(is_seen => not is_seen)

    spec seen_in[shape.switch_of(line)] = true
    spec seen_out[far_switch(moves.end, line)] = true
    prove held_count(moves.end.calls) <= 1

    blocker = if is_outbound {
      moves.end.outgoing_blocker(line, near)
    } else {
      moves.end.incoming_blocker(line, far)
    }

    if blocker is some(other) { moves.add(Move { line: other, target: :cord }) }
    middle = if is_outbound { near } else { far }
    prove moves.end.incoming_blocker(line, middle) is none
    prove moves.end.outgoing_blocker(line, middle) is none
    prove is_held(moves.end, line) or held_count(moves.end.calls) < cord_count
    moves.add(Move { line, target: :middle(middle) })
    line = blocker else return
    is_outbound = not is_outbound
  }
}

spec fn is_held(current: Board, line: Line) -> Bool { current.calls[line]?.place == :on_hold }

spec fn is_only_loose_call(current: Board, line: Line) -> Bool {
  current.calls[line]?.place is some(:waiting | :on_hold)
    and every other in 0..max_lines { other == line or not is_held(current, other) }
}

spec fn keeps_calls(before: Board, after: Board) -> Bool {
  before.shape == after.shape
    and every line in 0..max_lines { before.calls[line]?.to == after.calls[line]?.to }
}

spec fn far_switch(current: Board, line: Line) -> Int {
  current.shape.switch_of(current.calls[line]?.to else 0)
}

// The walk meets a call on `near` at its outgoing end, and one on `far` at its incoming end.
// Neither can lead it from a new switch to one that it has seen.
spec fn never_doubles_back(
  current: Board,
  near: Middle,
  far: Middle,
  seen_in: [Bool; max_lines],
  seen_out: [Bool; max_lines],
) -> Bool {
  every line in 0..max_lines {
    match (seen_in[current.shape.switch_of(line)], seen_out[far_switch(current, line)]) {
      (true, false) => current.calls[line]?.place != :through(near)
      (false, true) => current.calls[line]?.place != :through(far)
      else => true
    }
  }
}
