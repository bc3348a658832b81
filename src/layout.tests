import ./roster { duties }
import ./shifts { number_please }

// Returns each pair of neighboring cells that a link joins.
fn steps(link: [Point]) -> List<(Point, Point)> {
  List.filled_by(link.size - 1, i => (link[i], link[i + 1]))
}

test "every link joins its own two ports, stays on the board and only crosses the others" {
  shape = duties[each(0..duties.size)].shape
  columns = each(80, 81, 133)
  for rows in min_rows..60 {
    layout = Layout.new(shape, columns, rows)
    var used = Set<(Point, Point)>()
    for index in 0..shape.line_count() {
      (outer, middle) = (index / shape.middles, index % shape.middles)
      (first, second, third) =
        (layout.incoming[outer], layout.middle[middle], layout.outgoing[outer])
      (inward, outward) = (layout.incoming_links[index], layout.outgoing_links[index])
      expect inward.first() == Point { x: first.right(), y: first.port_row(middle) }
      expect inward.last() == Point { x: second.left, y: second.port_row(outer) }
      expect outward.first() == Point { x: second.right(), y: second.port_row(outer) }
      expect outward.last() == Point { x: third.left, y: third.port_row(middle) }
      expect [first, second, third].all(cabinet => cabinet.top >= 0 and cabinet.bottom() < rows)
      for (a, b) in steps(inward) + steps(outward) {
        expect (a.x - b.x).abs() + (a.y - b.y).abs() == 1 and 0 <= b.y < rows
        expect not used.has((a, b)) and not used.has((b, a))
        used.add((a, b))
      }
    }
  }
}

// Returns each way to add one more cord to a switch.
fn with_another_cord(cords: [Ends], ports: Int) -> List<List<Ends>> {
  var found = List<List<Ends>>()
  for from in 0..ports {
    for to in 0..ports {
      if cords.all(cord => cord.from != from and cord.to != to) {
        found.push(cords + [Ends { from, to }])
      }
    }
  }

  found
}

// Drawing a switch would panic if its cords needed more tracks than it has room for.
test "any cords, in any order, fit inside the narrowest switch of every shift" {
  ports = duties.map(duty => max(duty.shape.switches, duty.shape.middles)).max()
    else panic("there are no shifts")
  cabinet = Layout.new(duties[number_please].shape, min_columns, min_rows).middle[0]
  var arrangements: List<List<Ends>> = [[]]
  for _ in 0..ports {
    arrangements = arrangements.flat_map(cords => with_another_cord(cords, ports))
    for cords in arrangements {
      routing = route(cords, [])
      for index, cord in cords {
        expect routing.cells(index, cabinet.left, cabinet.right()).last()
          == Point { x: cabinet.right(), y: cord.to }
      }
    }
  }
}

test "the links find room on a terminal of any height or width up to 300" {
  shape = duties[each(0..duties.size)].shape
  for size in min_rows..=300 {
    for (columns, rows) in [(min_columns, size), (max(size, min_columns), min_rows)] {
      layout = Layout.new(shape, columns, rows)
      for link in layout.incoming_links + layout.outgoing_links {
        expect link.all(cell => 0 <= cell.x < columns and 0 <= cell.y < rows)
      }
    }
  }
}
