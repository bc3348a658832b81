// Draws the board: the people, the switches, the links and the calls on them.
import extra/tui { Frame, Style }
import ./board { Board, Call, Line, Middle, max_lines }
import ./layout { Cabinet, Layout }
import ./palette
import ./roster { alarm_seconds }
import ./shift { Shift }
import ./town
import ./wiring { Ends, Point, route }

// Thickness tells the wires apart where there's no color. The corners go clockwise from top left.
table Stroke | level: Str | upright: Str | corners: [Str; 4] {
  dotted     | "┄"        | "┆"          | ["╭", "╮", "╯", "╰"]
  thin       | "─"        | "│"          | ["╭", "╮", "╯", "╰"]
  thick      | "━"        | "┃"          | ["┏", "┓", "┛", "┗"]
}

// A wire is drawn between its first and last cells, which belong to whatever it joins.
data Trace { cells: List<Point>, stroke: Stroke, style: Style }

pub fn draw(edit frame: Frame, current: Shift, selected: Line?) {
  require frame.columns >= layout.min_columns and frame.rows >= layout.min_rows

  plan = Layout.new(current.board.shape, frame.columns, frame.rows)
  draw_cabinets(edit frame, plan)
  idle_links = (plan.incoming_links + plan.outgoing_links).map(cells => Trace {
    cells,
    stroke: :dotted,
    style: palette.idle,
  })

  draw_traces(edit frame, idle_links)

  var others = List<Trace>()
  for line in 0..max_lines {
    if line != selected { others.append(call_traces(plan, current.board, line, :thin)) }
  }

  if selected is some(line) { others.append(free_links(plan, current.board, line)) }
  draw_traces(edit frame, others)
  if selected is some(line) {
    draw_traces(edit frame, call_traces(plan, current.board, line, :thick))
  }

  for line in 0..current.board.shape.line_count() {
    draw_caller(edit frame, plan, current, line, line == selected)
    draw_party(edit frame, plan, current.board, line, selected)
    draw_ports(edit frame, plan, current.board, line)
  }
}

fn draw_cabinets(edit frame: Frame, plan: Layout) {
  draw_stack(edit frame, plan.incoming, town.incoming_switches)
  draw_stack(edit frame, plan.outgoing, town.outgoing_switches)
  draw_stack(edit frame, plan.middle, ["[1]", "[2]", "[3]", "[4]"])
  for index, cabinet in plan.incoming {
    for middle in 0..cabinet.ports {
      row = cabinet.port_row(middle)
      frame.put(cabinet.right(), row, "{middle + 1}", palette.idle)
      frame.put(plan.outgoing[index].left, row, "{middle + 1}", palette.idle)
    }
  }
}

fn draw_stack(edit frame: Frame, cabinets: [Cabinet], titles: [Text]) {
  for index, cabinet in cabinets {
    (rule, gap) = ("═".repeat(cabinet.width - 2), " ".repeat(cabinet.width - 2))
    is_joined = index > 0 and cabinets[index - 1].bottom() == cabinet.top
    frame.put(
      cabinet.left,
      cabinet.top,
      if is_joined { "╠{rule}╣" } else { "╔{rule}╗" },
      palette.cabinet,
    )
    for port in 0..cabinet.ports {
      frame.put(cabinet.left, cabinet.port_row(port), "║{gap}║", palette.cabinet)
    }

    frame.put(cabinet.left, cabinet.bottom(), "╚{rule}╝", palette.cabinet)
    frame.put(
      cabinet.left + (cabinet.width - titles[index].size) / 2,
      cabinet.top,
      titles[index],
      palette.brass,
    )
  }
}

// Returns the two links that a call is on, and its cords inside the three switches.
fn call_traces(plan: Layout, current: Board, line: Line, stroke: Stroke) -> List<Trace> {
  some(Call { to, place: :through(middle) }) = current.calls[line] else return []
  var paths: List<List<Point>> = [
    plan.incoming_links[plan.link_index(line, middle)],
    plan.outgoing_links[plan.link_index(to, middle)],
  ]

  for (cabinet, ends) in crossings(plan, current, line) {
    // A cord is routed together with the others in its switch.
    var cords: List<Ends> = []
    for other in 0..max_lines {
      cords.append(
        crossings(plan, current, other).filter(pair => pair.0 == cabinet).map(pair => pair.1)
      )
    }

    index = cords.find(ends) else panic("a call isn't among its switch's cords")
    paths.push(route(cords, []).cells(index, cabinet.left, cabinet.right()))
  }

  paths.map(cells => Trace { cells, stroke, style: palette.call(line) })
}

// Returns the switches that a call goes through, with the rows at which it enters and leaves each.
fn crossings(plan: Layout, current: Board, line: Line) -> List<(Cabinet, Ends)> {
  some(Call { to, place: :through(middle) }) = current.calls[line] else return []
  (near, far) = (plan.shape.switch_of(line), plan.shape.switch_of(to))
  (first, second, third) = (plan.incoming[near], plan.middle[middle], plan.outgoing[far])
  [
    (first, Ends { from: plan.line_row(line), to: first.port_row(middle) }),
    (second, Ends { from: second.port_row(near), to: second.port_row(far) }),
    (third, Ends { from: third.port_row(middle), to: plan.line_row(to) }),
  ]
}

// Lights the links that are free at each end of a call that needs a path. It's blocked if they lead
// to different middle switches.
fn free_links(plan: Layout, current: Board, line: Line) -> List<Trace> {
  some(Call { to, place: :waiting | :on_hold }) = current.calls[line] else return []
  var paths = List<List<Point>>()
  for middle in 0..plan.shape.middles {
    if current.incoming_blocker(line, middle) is none {
      paths.push(plan.incoming_links[plan.link_index(line, middle)])
    }

    if current.outgoing_blocker(line, middle) is none {
      paths.push(plan.outgoing_links[plan.link_index(to, middle)])
    }
  }

  paths.map(cells => Trace { cells, stroke: :dotted, style: palette.bold(palette.call(line)) })
}

// Draws the level runs first, so that every upright and corner passes over them.
fn draw_traces(edit frame: Frame, traces: [Trace]) {
  for is_level_pass in [true, false] {
    for wire in traces {
      for index in 1..wire.cells.size - 1 {
        (before, at, after) = (wire.cells[index - 1], wire.cells[index], wire.cells[index + 1])
        if (before.y == after.y) == is_level_pass {
          frame.put(at.x, at.y, wire.stroke.glyph(before, at, after), wire.style)
        }
      }
    }
  }
}

// Wires only ever run from left to right.
fn Stroke.glyph(self, before: Point, at: Point, after: Point) -> Str {
  match ((at.y - before.y).sign(), (after.y - at.y).sign()) {
    (0, 0) => @level
    (-1, 0) => @corners[0]
    (0, 1) => @corners[1]
    (0, -1) => @corners[2]
    (1, 0) => @corners[3]
    else => @upright
  }
}

// Marks the ends of a call's links: with the middle switch's number on the outer switches, and with
// the call's letter on the middle one.
fn draw_ports(edit frame: Frame, plan: Layout, current: Board, line: Line) {
  some(Call { to, place: :through(middle) }) = current.calls[line] else return
  style = palette.inverse(palette.call(line))
  inward = plan.incoming_links[plan.link_index(line, middle)]
  outward = plan.outgoing_links[plan.link_index(to, middle)]
  for cell in [inward[0], outward[outward.size - 1]] {
    frame.put(cell.x, cell.y, "{middle + 1}", style)
  }

  for cell in [inward[inward.size - 1], outward[0]] {
    frame.put(cell.x, cell.y, "{town.letter(line)}", style)
  }
}

fn draw_caller(edit frame: Frame, plan: Layout, current: Shift, line: Line, is_selected: Bool) {
  row = plan.line_row(line)
  label = "{town.letter(line)} {town.callers[line].name}"
  frame.put(
    0,
    row,
    label.pad_end(town.name_width + 2),
    name_style(current.board, line, is_selected),
  )
  draw_lamp(edit frame, layout.caller_width - 2, row, current.board, line)
  draw_countdown(edit frame, row, current, line)
  if current.board.is_connected(line) {
    frame.put(
      layout.caller_width - 1,
      row,
      if is_selected { "━╫" } else { "─╫" },
      palette.call(line),
    )
  }
}

// A lamp flashes red when its call is urgent, or is about to be lost.
fn draw_countdown(edit frame: Frame, row: Int, current: Shift, line: Line) {
  seconds = current.seconds_to_spare(line) else return
  is_urgent = current.tickets[line].is_urgent
  is_alarming = is_urgent or seconds <= alarm_seconds
  frame.put(
    layout.caller_width - 5,
    row,
    "{seconds}".pad_start(2),
    if is_alarming { palette.alarm } else { palette.plain },
  )
  if is_alarming and current.ticks_worked % 6 < 3 {
    frame.put(
      layout.caller_width - 3,
      row,
      if is_urgent { " + " } else { " ! " },
      palette.inverse(palette.alarm),
    )
  }
}

fn draw_party(edit frame: Frame, plan: Layout, current: Board, to: Line, selected: Line?) {
  (edge, row) = (plan.outgoing[0].right(), plan.line_row(to))
  line = current.caller_of(to) else {
    frame.put(edge + 2, row, "○ {town.parties[to]}", palette.idle)
    return
  }

  frame.put(edge, row, "{town.letter(line)}", palette.bold(palette.call(line)))
  if current.is_connected(line) {
    frame.put(edge + 1, row, if line == selected { "━" } else { "─" }, palette.call(line))
  }

  draw_lamp(edit frame, edge + 2, row, current, line)
  frame.put(
    edge + 4,
    row,
    town.parties[to].pad_end(town.name_width),
    name_style(current, line, line == selected),
  )
}

fn name_style(current: Board, line: Line, is_selected: Bool) -> Style {
  style = match current.place_of(line) {
    none => palette.idle
    some(:through(_)) => palette.call(line)
    some(:waiting | :on_hold) => palette.bold(palette.call(line))
  }

  if is_selected { palette.inverse(style) } else { style }
}

fn draw_lamp(edit frame: Frame, column: Int, row: Int, current: Board, line: Line) {
  match current.place_of(line) {
    none => frame.put(column, row, "○", palette.idle)
    some(:through(_)) => frame.put(column, row, "●", palette.call(line))
    some(:waiting) => frame.put(column - 1, row, " ☼ ", palette.inverse(palette.call(line)))
    some(:on_hold) => frame.put(column - 1, row, " ‖ ", palette.inverse(palette.call(line)))
  }
}
