// Draws what surrounds the board: a heading above it, and the operator's desk below.
import extra/tui { Frame, Run }
import ./app { Desk }
import ./board { Line, Move, Refusal, cord_count }
import ./lettering { caller, key_help, put_paragraph, run }
import ./palette
import ./shift { Hint, Shift }
import ./town

pub const desk_rows = 6

pub fn draw(edit frame: Frame, desk: Desk) {
  draw_heading(edit frame, desk.shift)
  top = frame.rows - desk_rows
  draw_cords(edit frame, top, desk.shift)
  if desk.shift.is_over() {
    put_paragraph(edit frame, 0, top + 1, frame.columns, report(desk.shift))
  } else {
    frame.put_row(0, top + 1, selection(desk))
    if desk.selected is some(line) { frame.put_row(0, top + 2, choices(desk.shift, line)) }
    put_paragraph(edit frame, 0, top + 3, frame.columns, advice(desk.shift))
  }

  frame.put_row(0, top + 5, key_help(keys(desk)))
}

fn draw_heading(edit frame: Frame, current: Shift) {
  frame.put(0, 0, " {current.duty.title} ", palette.inverse(palette.brass))
  status = [run("Moves {current.tally.moves}"), run("  Par {current.par}", palette.quiet)]
  frame.put_row(frame.columns - tui.row_width(status), 0, status)
}

fn draw_cords(edit frame: Frame, row: Int, current: Shift) {
  held = current.lines_at(:on_hold)
  frame.put(0, row, "─".repeat(frame.columns), palette.cabinet)
  for cord in 0..cord_count {
    contents: List<Run> = if held.get(cord) is some(line) {
      [caller(line), run(" is holding")]
    } else {
      [run("free", palette.quiet)]
    }

    label = [run(" Cord ", palette.cabinet)] + contents
    column = 2 + cord * (frame.columns / 2 - 1)
    frame.put_row(column, row, label)
    frame.put(column + tui.row_width(label), row, " ", palette.plain)
  }
}

// Says who is calling whom, and then why the last move was refused or what the caller has to say.
fn selection(desk: Desk) -> List<Run> {
  line = desk.selected else return [
    run(
      "Press a letter to select a call.",
      if desk.refusal is none { palette.quiet } else { palette.alarm },
    ),
  ]

  call = desk.shift.board.calls[line] else panic("a call that has ended is still selected")
  var runs: List<Run> = [caller(line), run(" → {town.parties[call.to]}  ", palette.call(line))]
  if desk.refusal is some(why) {
    runs.push(run(explanation(why), palette.alarm))
  } else if call.place is :waiting {
    runs.push(run("“{town.callers[line].remark}”", palette.quiet))
  }

  runs
}

fn explanation(why: Refusal) -> Text {
  match why {
    :no_call => "There's no call on that line."
    :no_such_middle => "This board has no such middle switch."
    :already_there => "It's there already."
    :not_talking => "Only a call that's through can be parked."
    :cords_in_use => "Both cords are in use. Put one back first."
    :blocked(other) =>
      "{town.callers[other].name} ({town.letter(other)}) is on a link that it needs."
  }
}

// Says what each middle switch has to offer a call.
fn choices(current: Shift, line: Line) -> List<Run> {
  var runs = List<Run>()
  for middle in 0..current.board.shape.middles {
    runs.push(run("[{middle + 1}] ", palette.brass))
    match current.board.refusal(Move { line, target: :middle(middle) }) {
      none => runs.push(run("free", palette.bold(palette.good)))
      some(:already_there) => runs.push(run("here", palette.call(line)))
      some(:cords_in_use) => runs.push(run("no cord", palette.quiet))
      some(:blocked(_)) => {
        runs.push(run("blocked by", palette.quiet))
        var blockers = [
          current.board.incoming_blocker(line, middle),
          current.board.outgoing_blocker(line, middle),
        ].filter_map(other => other)
        blockers.dedup()
        runs.append(
          blockers.map(other => run(" {town.letter(other)}", palette.bold(palette.call(other))))
        )
      }
      some(:no_call | :no_such_middle | :not_talking) => panic("that choice wasn't offered")
    }

    runs.push(run("  "))
  }

  runs
}

fn advice(current: Shift) -> List<Run> {
  if current.hint is some(shown) { hint_chain(shown) } else { [run(current.duty.briefing)] }
}

fn hint_chain(shown: Hint) -> List<Run> {
  var runs: List<Run> = [run("Hint for "), caller(shown.line), run(": ")]
  for index, move in shown.chain.moves {
    target = if move.target is :middle(middle) { "{middle + 1}" } else { "park" }
    style = palette.bold(palette.call(move.line))
    runs.push(run(" "))
    runs.push(
      run(
        "{town.letter(move.line)}→{target}",
        if index == 0 { palette.inverse(style) } else { style },
      )
    )
  }

  runs
}

fn report(current: Shift) -> List<Run> {
  [
    lettering.stars(current.stars()),
    run(
      "  Everyone is through, in {current.tally.moves} moves. Par is {current.par}.",
      palette.good,
    ),
  ]
}

fn keys(desk: Desk) -> List<(Text, Text)> {
  if desk.shift.is_over() {
    return [("Enter", "next shift"), ("r", "try again"), ("q", "roster")]
  }

  if desk.shift.hint?.chain.moves.first() is some(next) {
    key = if next.target is :middle(middle) { "{middle + 1}" } else { "Space" }
    return [
      ("{town.letter(next.line)}", "and then"),
      (key, "is the next move."),
      ("?", "put the hint away"),
    ]
  }

  shape = desk.shift.board.shape
  [
    ("a-{town.letter(shape.line_count() - 1)}", "select"),
    ("Tab", "lamps"),
    ("1-{shape.middles}", "plug in"),
    ("Space", "park"),
    ("?", "hint"),
    ("r", "retry"),
    ("q", "roster"),
  ]
}
