// The switchboard, and the moves that an operator can make on it. Nothing here knows about time.
//
// A call goes from an incoming switch, through a middle switch, to an outgoing switch. Each outer
// switch has one link to each middle switch, and a link carries one call.
import json { Json }

// The most lines on each side that fit on a terminal of 80 by 24.
pub const max_lines = 12
pub const max_middles = 4
pub const cord_count = 2

// A subscriber's line on either side, counted from the top. A call is known by its incoming line.
pub type Line = Int where 0 <= it < max_lines
pub type Middle = Int where 0 <= it < max_middles
type SwitchCount = Int where 2 <= it <= 6
type MiddleCount = Int where 2 <= it <= max_middles

// `switches` is the number on each side. Each has as many lines as there are middle switches, which
// is few enough that all of them can talk at once, and too many to do so without rearranging.
pub data Shape { switches: SwitchCount, middles: MiddleCount } where switches * middles <= max_lines

pub fn Shape.line_count(self) -> Int { @switches * @middles }
pub fn Shape.switch_of(self, line: Line) -> Int { line / @middles }

pub type Place = waiting | on_hold | through(Middle)
pub data Call { to: Line, place: Place }

pub type Target = cord | middle(Middle)
pub data Move { line: Line, target: Target }

pub type Refusal =
  | no_call
  | no_such_middle
  | already_there
  | not_talking  // Only a conversation can be put on hold.
  | cords_in_use
  | blocked(Line)  // That call has a link that this one needs.

pub type Board { pub readonly shape: Shape, pub readonly calls: [Call?; max_lines] }
  // Two calls never share a link.
  claim every a in 0..max_lines {
    every b in 0..max_lines { a == b or not share_a_link(@shape, @calls, a, b) }
  }

  // Nobody is on two calls at once.
  claim every a in 0..max_lines {
    every b in 0..max_lines {
      if @calls[a] is some(first) and @calls[b] is some(second) { a == b or first.to != second.to }
    }
  }

  // Calls use only the lines and the middle switches that this board has.
  claim every line, slot in @calls {
    if slot is some(call) {
      line < @shape.line_count()
        and call.to < @shape.line_count()
        and if call.place is :through(middle) { middle < @shape.middles }
    }
  }

  // When every cord is in use, one of the calls on hold can be put back.
  claim held_count(@calls) <= cord_count
  claim held_count(@calls) < cord_count or any line in 0..max_lines {
    any middle in 0..@shape.middles { can_return(@shape, @calls, line, middle) }
  }

// Reading a board tests all of those claims.
pub Board is Json

pub spec fn held_count(calls: [Call?; max_lines]) -> Int {
  calls.count(call => call?.place == :on_hold)
}

spec fn can_return(shape: Shape, calls: [Call?; max_lines], line: Line, middle: Middle) -> Bool {
  calls[line]?.place == :on_hold and is_path_free(shape, calls, line, middle)
}

// No call has either of the links that this line's call would take through a middle switch.
spec fn is_path_free(shape: Shape, calls: [Call?; max_lines], line: Line, middle: Middle) -> Bool {
  calls[line] is some(mine) and every other in 0..max_lines {
    if calls[other] is some(call) and call.place == :through(middle) {
      other / shape.middles != line / shape.middles
        and call.to / shape.middles != mine.to / shape.middles
    }
  }
}

spec fn share_a_link(shape: Shape, calls: [Call?; max_lines], a: Line, b: Line) -> Bool {
  calls[a] is some(first)
    and calls[b] is some(second)
    and first.place is :through(_)
    and first.place == second.place
    and (a / shape.middles == b / shape.middles
      or first.to / shape.middles == second.to / shape.middles)
}

pub fn Board.new(shape: Shape) -> Board { Board { shape, calls: [none; max_lines] } }

pub fn Board.place_of(self, line: Line) -> Place? { @calls[line]?.place }

pub fn Board.is_connected(self, line: Line) -> Bool { @place_of(line) is some(:through(_)) }

pub fn Board.count_at(self, place: Place) -> Size { @calls.count(call => call?.place == place) }

// Returns the call that has an outgoing line, whether it's talking yet or not.
pub fn Board.caller_of(self, to: Line) -> Line? { @calls.find_where(call => call?.to == to) }

// Returns the other call that's on the link from this line's incoming switch to a middle switch.
pub fn Board.incoming_blocker(self, line: Line, middle: Middle) -> Line? {
  claim match result {
    some(other) => @has_incoming_link(other, line, middle)
    none => every other in 0..max_lines { not @has_incoming_link(other, line, middle) }
  }

  for other in 0..max_lines {
    is_neighbor = other != line and @shape.switch_of(other) == @shape.switch_of(line)
    if is_neighbor and @place_of(other) == some(:through(middle)) { return other }
  }

  none
}

// Returns the other call that's on the link from a middle switch to this call's outgoing switch.
pub fn Board.outgoing_blocker(self, line: Line, middle: Middle) -> Line? {
  claim match result {
    some(other) => @has_outgoing_link(other, line, middle)
    none => every other in 0..max_lines { not @has_outgoing_link(other, line, middle) }
  }

  to = try @calls[line]?.to
  for other, slot in @calls {
    if other != line and slot is some(call) and call.place == :through(middle) {
      if @shape.switch_of(call.to) == @shape.switch_of(to) { return other }
    }
  }

  none
}

pub spec fn Board.has_incoming_link(self, other: Line, line: Line, middle: Middle) -> Bool {
  other != line
    and @calls[other]?.place == :through(middle)
    and @shape.switch_of(other) == @shape.switch_of(line)
}

pub spec fn Board.has_outgoing_link(self, other: Line, line: Line, middle: Middle) -> Bool {
  other != line
    and @calls[line] is some(mine)
    and @calls[other] is some(call)
    and call.place == :through(middle)
    and @shape.switch_of(call.to) == @shape.switch_of(mine.to)
}

// Says why a move can't be made, or returns none if it can.
pub fn Board.refusal(self, move: Move) -> Refusal? {
  // A free path is never refused, unless the cords are full and this call isn't on one.
  claim if move.target is :middle(middle) and middle < @shape.middles {
    (result is none)
      == (is_path_free(@shape, @calls, move.line, middle)
        and (held_count(@calls) < cord_count or @calls[move.line]?.place == :on_hold))
  }

  // Any conversation can be parked while a cord is free, and nothing else can be.
  claim if move.target is :cord {
    (result is none)
      == (@calls[move.line]?.place is some(:through(_)) and held_count(@calls) < cord_count)
  }

  place = @place_of(move.line) else return :no_call

  // While both cords are in use, nothing else may take the links that the second call left. So
  // there's always a way back, and the board can't jam.
  if place is not :on_hold and @count_at(:on_hold) >= cord_count { return :cords_in_use }

  match move.target {
    :cord => match place {
      :waiting => :not_talking
      :on_hold => :already_there
      :through(_) => none
    }
    :middle(middle) => {
      if middle >= @shape.middles { return :no_such_middle }
      if place == :through(middle) { return :already_there }
      blocker = @incoming_blocker(move.line, middle) else @outgoing_blocker(move.line, middle)
      :blocked(try blocker)
    }
  }
}

pub fn Target.place(self) -> Place {
  match self {
    :cord => :on_hold
    :middle(middle) => :through(middle)
  }
}

// Returns the board after a move, or none if the move is refused.
pub fn Board.after(self, move: Move) -> Board? {
  claim (result is none) == (@refusal(move) is not none)

  // The chosen call goes where it was sent, between the same two people, and no other is touched.
  claim if result is some(next) {
    next.shape == @shape
      and @calls[move.line] is some(call)
      and next.calls[move.line] == some(Call { to: call.to, place: move.target.place() })
      and every line in 0..max_lines { line == move.line or next.calls[line] == @calls[line] }
  }

  if @refusal(move) is not none { return none }
  call = try @calls[move.line]
  var calls = @calls
  calls[move.line] = Call { ..call, place: move.target.place() }

  // A call that has just been put on hold can go back where it was.
  prove if move.target is :cord and call.place is :through(left) {
    can_return(@shape, calls, move.line, left)
  }

  Board { shape: @shape, calls }
}

// Returns the board with a new caller waiting, or none unless both lines are there and are free.
pub fn Board.with_caller(self, from: Line, to: Line) -> Board? {
  if max(from, to) >= @shape.line_count() { return none }
  if @calls[from] is not none or @caller_of(to) is not none { return none }
  var calls = @calls
  calls[from] = Call { to, place: :waiting }
  Board { shape: @shape, calls }
}

pub fn Board.clear(edit self, line: Line) { @calls[line] = none }
