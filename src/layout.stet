// Where the switches and the links of a board go, for a given amount of room.
import ./board { Line, Middle, Shape }
import ./town
import ./wiring { Ends, Point, route }

// The room that the largest boards need.
pub const min_columns = 80
pub const min_rows = 17

// A name, with a letter, a countdown and a lamp on the left, or a lamp and a letter on the right.
pub const caller_width = town.name_width + 8
pub const party_width = town.name_width + 4

// A switch, including its border. It has a row for each port.
pub data Cabinet { left: Int, top: Int, width: Int, ports: Int }

pub fn Cabinet.right(self) -> Int { @left + @width - 1 }
pub fn Cabinet.bottom(self) -> Int { @top + @ports + 1 }
pub fn Cabinet.port_row(self, port: Int) -> Int { @top + 1 + port }

// Links are listed by their outer switch, and then by their middle one.
pub type Layout {
  pub readonly shape: Shape,
  pub readonly incoming: List<Cabinet>,
  pub readonly middle: List<Cabinet>,
  pub readonly outgoing: List<Cabinet>,
  pub readonly incoming_links: List<List<Point>>,
  pub readonly outgoing_links: List<List<Point>>,
}

pub fn Layout.new(shape: Shape, columns: Int, rows: Int) -> Layout {
  require columns >= min_columns and rows >= min_rows

  width = 7 + (columns - min_columns) / 20 * 2
  incoming = stack(shape.switches, shape.middles, caller_width, width, rows)
  outgoing_left = columns - party_width - width
  outgoing = stack(shape.switches, shape.middles, outgoing_left, width, rows)
  middle = stack(shape.middles, shape.switches, (caller_width + outgoing_left) / 2, width, rows)
  incoming_links = links(incoming, middle, rows)

  // The right half of the board is the mirror image of the left.
  axis = middle[0].left + middle[0].right()
  outgoing_links = incoming_links.map(link => mirrored(link, axis, outgoing_left))
  Layout { shape, incoming, middle, outgoing, incoming_links, outgoing_links }
}

// Spreads switches down a column. When there's little room, neighbors share a border.
fn stack(count: Int, ports: Int, left: Int, width: Int, rows: Int) -> List<Cabinet> {
  pitch = max(ports + 1, rows / count)
  top = (rows - pitch * (count - 1) - ports - 2) / 2
  List.filled_by(count, index => Cabinet { left, top: top + index * pitch, width, ports })
}

fn links(outer: [Cabinet], middle: [Cabinet], rows: Int) -> List<List<Point>> {
  var ends = List<Ends>()
  for i, from in outer {
    for j, to in middle {
      ends.push(Ends { from: from.port_row(j), to: to.port_row(i) })
    }
  }

  routing = route(ends, List.filled_by(rows, row => row))
  List.filled_by(ends.size, index => routing.cells(index, outer[0].right(), middle[0].left))
}

// If the width is odd, the mirror image falls a cell short of `right`.
fn mirrored(link: [Point], axis: Int, right: Int) -> List<Point> {
  var cells = link.reversed().map(cell => Point { ..cell, x: axis - cell.x })
  if cells.last() is some(end) and end.x < right { cells.push(Point { ..end, x: right }) }
  cells
}

// Returns the position of a link in `incoming_links` or `outgoing_links`.
pub fn Layout.link_index(self, line: Line, middle: Middle) -> Int {
  @shape.switch_of(line) * @shape.middles + middle
}

// A line has the same row on both sides.
pub fn Layout.line_row(self, line: Line) -> Int {
  @incoming[@shape.switch_of(line)].port_row(line % @shape.middles)
}
