// A chain of moves, which can only be built from moves that the board allows.
import ./board { Board, Line, Move, max_lines }

pub type Chain {
  pub readonly start: Board,
  pub readonly moves: List<Move>,
  pub readonly end: Board,
}
  // The moves can all be made, in order, and they lead from `start` to `end`.
  claim outcome(@start, @moves) == some(@end)

pub spec fn outcome(start: Board, moves: [Move]) -> Board? {
  last = moves.last() else return start
  (try outcome(start, moves[..moves.size - 1])).after(last)
}

pub fn Chain.new(start: Board) -> Chain { Chain { start, moves: [], end: start } }

pub fn Chain.add(edit self, move: Move) {
  proved require @end.refusal(move) is none

  claim never panics
  claim @start == old @start and (old @end).after(move) == some(@end)

  @end = @end.after(move) else panic("the move was refused")
  @moves.push(move)
}

// Returns the chain of these moves, or none if the board refuses any of them.
pub fn Chain.of(start: Board, moves: [Move]) -> Chain? {
  claim result?.end == outcome(start, moves)
  claim if result is some(whole) { whole.start == start and whole.moves == moves }

  var made = Chain.new(start)
  for done, move in moves {
    proof refusal_is_final(start, moves, done + 1)
    if made.end.refusal(move) is not none { return none }
    made.add(move)
  }

  made
}

proof fn refusal_is_final(start: Board, moves: [Move], count: Size) {
  require count <= moves.size

  claim if outcome(start, moves[..count]) is none { outcome(start, moves) is none }

  if count < moves.size { refusal_is_final(start, moves[..moves.size - 1], count) }
}

// Returns what's left of the chain once its first move has been made.
pub fn Chain.rest(self) -> Chain {
  proved require not @moves.is_empty()

  claim @start.after(@moves[0]) == some(result.start)
  claim result.moves == @moves[1..] and result.end == @end

  proof first_move_first(@start, @moves)
  start = @start.after(@moves[0]) else panic("the first move was refused")
  Chain { start, moves: copy @moves[1..], end: @end }
}

pub proof fn first_move_first(start: Board, moves: [Move]) {
  require moves.size > 0 and outcome(start, moves) is not none

  claim start.after(moves[0]) is some(next) and outcome(next, moves[1..]) == outcome(start, moves)

  if moves.size > 1 { first_move_first(start, moves[..moves.size - 1]) }
}

// Says whether the chain ends with this call through, and with nobody left on hold.
pub fn Chain.connects(self, line: Line) -> Bool {
  claim result
    == (@end.calls[line]?.place is some(:through(_))
      and every other in 0..max_lines { @end.calls[other]?.place != :on_hold })

  @end.is_connected(line) and @end.count_at(:on_hold) == 0
}
