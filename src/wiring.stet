// Routes wires from left to right across a grid of cells, using only level and upright runs.

pub data Point { x: Int, y: Int }

// The rows at which a wire enters and leaves.
pub data Ends { from: Int, to: Int }

// A wire turns onto an upright track, and follows it to another row.
data Jog { track: Int, row: Int }

type Wire { ends: Ends, jogs: List<Jog> = [] }

fn Wire.row(self) -> Int { @jogs.last()?.row else @ends.from }

pub type Routing { wires: List<Wire>, pub readonly track_count: Int = 0 }

// No two wires may enter or leave on the same row. If some are each on a row that another needs,
// one steps aside onto a spare row. Where there's none, it shares a row for a few cells.
pub fn route(ends: [Ends], spare_rows: [Int]) -> Routing {
  var routing = Routing { wires: ends.map(pair => Wire { ends: pair }) }
  while routing.wires.find_where(wire => wire.row() != wire.ends.to) is some(stuck) {
    if not routing.fill_track() {
      goal = routing.wires[stuck].ends.to
      row = routing.wires[stuck].row()
      free_rows = spare_rows.filter(spare => not ends.any(pair => pair.to == spare))
      aside = free_rows.min_by(spare => (spare - row).abs() + (spare - goal).abs()) else goal
      routing.wires[stuck].jogs.push(Jog { track: routing.track_count, row: aside })
    }

    routing.track_count += 1
  }

  routing
}

// Takes as many wires to their last rows as can share the next track. Returns false if none can go.
fn Routing.fill_track(edit self) -> Bool {
  rows = @wires.map(wire => wire.row())
  var spans = List<(Int, Int)>()
  for edit wire in @wires {
    (top, bottom) = (min(wire.row(), wire.ends.to), max(wire.row(), wire.ends.to))
    if rows.has(wire.ends.to) or spans.any(span => top <= span.1 and span.0 <= bottom) { continue }
    spans.push((top, bottom))
    wire.jogs.push(Jog { track: @track_count, row: wire.ends.to })
  }

  not spans.is_empty()
}

// Returns a wire's cells in order, from column `left` to column `right`, with the tracks spread
// between the two.
pub fn Routing.cells(self, index: Int, left: Int, right: Int) -> List<Point> {
  require right - left > @track_count

  wire = @wires[index]
  var path: List<Point> = [Point { x: left, y: wire.ends.from }]
  for jog in wire.jogs {
    x = left + (jog.track + 1) * (right - left) / (@track_count + 1)
    walk_to(edit path, Point { x, y: jog.row })
  }

  walk_to(edit path, Point { x: right, y: wire.ends.to })
  path
}

// Goes across first, and then up or down.
fn walk_to(edit path: List<Point>, goal: Point) {
  while path.last() is some(at) and at != goal {
    path.push(
      if at.x < goal.x {
        Point { ..at, x: at.x + 1 }
      } else {
        Point { ..at, y: at.y + (goal.y - at.y).sign() }
      }
    )
  }
}
