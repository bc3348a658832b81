import ./desk { Desk }
import ./roster { duties }
import ./shifts { hold_the_line, make_way }

fn drawn(current: Shift, selected: Line?) -> Frame {
  var frame = Frame.new((80, 17))
  draw(edit frame, current, selected)
  frame
}

test "the board shows the people, the switches and the links" {
  expect drawn(Shift.open(duties[hold_the_line]), 0).text().lines()[1..7].join("\n") == """
                      ╔Hill═╗                                  ╔High═╗
    a Mrs Abbott    ●━╫━━━━━1━━━━┓        ╔═[1]═╗        ┏━━━━━1━━━━━a━● Doctor
    b Mr Bloom      ☼ ║     2┄╮  ┗━━━━━━━━a━━━━━a━━━━━━━━┛  ╭──2─────e─● Bakery
                      ╚═════╝ ┆  ╭────────d──╮  ║┄┄┄┄┄┄┄┄╮  │  ╚═════╝
                              ┆  │  ╭┄┄┄┄┄║  ╰──d─────╮  ┆  │
                      ╔Mill═╗ ┆  │  ┆     ╚═════╝     │  ┆  │  ╔Cross╗
    """
}

// Returns the cells that aren't blank and have a call's color.
fn cells_in_color(frame: Frame, line: Line) -> Set<Point> {
  var cells = Set<Point>()
  for y, runs in frame.runs() {
    var x = 0
    for run in runs {
      for char in run.text.chars {
        if char != ' ' and run.style.color == palette.call(line).color { cells.add(Point { x, y }) }
        x += 1
      }
    }
  }

  cells
}

// Each shift as it opens, with a few different seeds.
fn each_opening() -> Shift {
  Desk.open(Shift.open(duties[each(0..duties.size)]), each(1, 2, 3)).shift
}

test "the selected call is traced in its own color, without a break, from lamp to lamp" {
  current = each_opening()
  line = each(0..max_lines)
  some(Call { to, place: :through(_) }) = current.board.calls[line] else return
  plan = Layout.new(current.board.shape, 80, 17)
  var unvisited = cells_in_color(drawn(current, line), line), reached = Set<Point>()
  var frontier: List<Point> = [Point { x: layout.caller_width - 2, y: plan.line_row(line) }]
  while frontier.pop() is some(at) {
    if not unvisited.has(at) { continue }
    _ = unvisited.swap_remove(at)
    reached.add(at)
    frontier.extend([
      Point { ..at, x: at.x + 1 },
      Point { ..at, y: at.y + 1 },
      Point { ..at, y: at.y - 1 },
    ])
  }

  expect reached.has(Point { x: plan.outgoing[0].right() + 2, y: plan.line_row(to) })
}

// Returns the cells of the two links that a call is on, apart from their ends.
fn link_cells(plan: Layout, current: Board, line: Line) -> List<Point> {
  some(Call { to, place: :through(middle) }) = current.calls[line] else return []
  middles = plan.shape.middles
  [
    plan.incoming_links[line / middles * middles + middle],
    plan.outgoing_links[to / middles * middles + middle],
  ].flat_map(link => copy link[1..link.size - 1])
}

test "every call colors its own two links, except where another crosses them, and no other link" {
  current = each_opening()
  (plan, frame) = (Layout.new(current.board.shape, 80, 17), drawn(current, none))
  used = List.filled_by(max_lines, line => link_cells(plan, current.board, line))
  for line, own in used {
    colored = cells_in_color(frame, line)
    expect own.all(cell => colored.has(cell) or used.count(cells => cells.has(cell)) > 1)
    for link in plan.incoming_links + plan.outgoing_links {
      expect link[1..link.size - 1].all(cell => own.has(cell) or not colored.has(cell))
    }
  }
}

test "a blocked caller's free links are lit at both ends" {
  current = Shift.open(duties[make_way])
  plan = Layout.new(current.board.shape, 80, 17)
  lit = cells_in_color(drawn(current, 1), 1)
  expect lit.has(plan.incoming_links[1][1]) and not lit.has(plan.incoming_links[0][1])
  expect lit.has(plan.outgoing_links[2][1]) and not lit.has(plan.outgoing_links[3][1])
}
