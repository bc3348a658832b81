import ./board { Shape, max_lines }
import ./boards { board_of, every_shape, hold, most_moves_in_hint, plug }
import ./chain { Chain }

// Parking takes more room than plugging in, but every call that's parked has to be put back. So no
// hint is wider than one in which every other move is to a cord.
test "the longest hint that any board could need fits in its two rows of 80 columns" {
  most_moves =
    every_shape.map(shape => most_moves_in_hint(shape)).max() else panic("there are no shapes")
  var widest = Chain.new(board_of(Shape { switches: 2, middles: 2 }, [(0, 0, 0)]))
  while widest.moves.size < most_moves {
    widest.add(hold(0))
    widest.add(plug(0, 0))
  }

  rows = tui.wrap(hint_chain(Hint { line: each(0..max_lines), chain: widest }), 80)
  expect rows.size == 2
  expect rows.flat_map(row => row).count(piece => piece.text is "a→park" | "a→1")
    == widest.moves.size
}
