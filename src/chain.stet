// A chain of moves, which can only be built from moves that the board allows.
import ./board { Board, Line, Move, max_lines }

pub type Chain {
  pub readonly start: Board,
  pub readonly moves: List<Move>,
  pub readonly end: Board,
}
  // The moves can all be made, in order, and they lead from `start` to `end`.
  claim outcome(@start, @moves) == some(@end)

pub spec fn outcome(start: Board, moves: [Move]) -> Board? {
  last = moves.last() else return start
  (try outcome(start, moves[..moves.size - 1])).after(last)
}

pub fn Chain.new(start: Board) -> Chain { Chain { start, moves: [], end: start } }

pub fn Chain.add(edit self, move: Move) {
  proved require @end.refusal(move) is none

  claim never panics
  claim @start == old @start and (old @end).after(move) == some(@end)

  @end = @end.after(move) else panic("the move was refused")
  @moves.push(move)
}

// Says whether the chain ends with this call through, and with nobody left on hold.
pub fn Chain.connects(self, line: Line) -> Bool {
  claim result
    == (@end.calls[line]?.place is some(:through(_))
      and every other in 0..max_lines { @end.calls[other]?.place != :on_hold })

  @end.is_connected(line) and @end.count_at(:on_hold) == 0
}
