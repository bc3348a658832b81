// Finds the shortest chain of moves that puts a call through.
import ./board { Board, Line, Move, max_lines, max_middles }
import ./chain { Chain }
import ./leapfrog { leapfrog }

// Returns a shortest chain for the call on a line. It puts back any calls that are on hold, and
// leaves the other waiting callers as they are.
pub fn shortest_chain(start: Board, line: Line) -> Chain {
  proved require start.calls[line] is not none

  claim never panics
  claim terminates
  claim result.start == start and result.connects(line)

  known = leapfrog(start, line)
  search(start, line, known.moves.size - 1) else known
}

// Returns how many moves it takes to put back the calls that are on hold.
pub fn moves_to_free_cords(start: Board) -> Size {
  held = start.calls.find_where(call => call?.place == :on_hold) else return 0
  shortest_chain(start, held).moves.size
}

// Searches breadth first for a chain of 1 to `max_moves` moves.
fn search(start: Board, line: Line, max_moves: Int) -> Chain? {
  claim if result is some(found) { found.start == start and found.connects(line) }

  choices = moves_to_try(start, line)
  var seen = Set.of([arrangement(start)]), frontier: List<Chain> = [Chain.new(start)]
  for _ in 0..max_moves {
    invariant every reached in frontier { reached.start == start }

    var longer = List<Chain>()
    for reached in frontier {
      for move in choices {
        key = arrangement(reached.end.after(move) else continue)
        if seen.has(key) { continue }
        seen.add(key)
        var next = copy reached
        next.add(move)
        if next.connects(line) { return next }
        longer.push(next)
      }
    }

    frontier = longer
  }

  none
}

fn moves_to_try(start: Board, goal: Line) -> List<Move> {
  var moves = List<Move>()
  for line in 0..max_lines {
    place = start.place_of(line) else continue
    if place is :waiting and line != goal { continue }
    for middle in 0..start.shape.middles { moves.push(Move { line, target: :middle(middle) }) }
    moves.push(Move { line, target: :cord })
  }

  moves
}

// Packs every call's place into a number, which tells the arrangements of one search apart.
fn arrangement(current: Board) -> Int {
  var packed = 0
  for call in current.calls {
    packed = packed * (max_middles + 2) + match call?.place {
      none | some(:waiting) => 0
      some(:on_hold) => 1
      some(:through(middle)) => 2 + middle
    }
  }

  packed
}
