import ./roster { duties }

// Returns each pair of neighboring cells that a link joins.
fn steps(link: [Point]) -> List<(Point, Point)> {
  List.filled_by(link.size - 1, i => (link[i], link[i + 1]))
}

test "every link joins its own two ports, stays on the board and only crosses the others" {
  shape = duties[each(0..duties.size)].shape
  columns = each(80, 81, 133)
  for rows in min_rows..60 {
    layout = Layout.new(shape, columns, rows)
    var used = Set<(Point, Point)>()
    for index in 0..shape.line_count() {
      (outer, middle) = (index / shape.middles, index % shape.middles)
      (first, second, third) =
        (layout.incoming[outer], layout.middle[middle], layout.outgoing[outer])
      (inward, outward) = (layout.incoming_links[index], layout.outgoing_links[index])
      expect inward.first() == Point { x: first.right(), y: first.port_row(middle) }
      expect inward.last() == Point { x: second.left, y: second.port_row(outer) }
      expect outward.first() == Point { x: second.right(), y: second.port_row(outer) }
      expect outward.last() == Point { x: third.left, y: third.port_row(middle) }
      expect [first, second, third].all(cabinet => cabinet.top >= 0 and cabinet.bottom() < rows)
      for (a, b) in steps(inward) + steps(outward) {
        expect (a.x - b.x).abs() + (a.y - b.y).abs() == 1 and 0 <= b.y < rows
        expect not used.has((a, b)) and not used.has((b, a))
        used.add((a, b))
      }
    }
  }
}
