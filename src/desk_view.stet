// Draws what surrounds the board: a heading above it, and the operator's desk below.
import extra/tui { Frame, Run }
import ./app { App }
import ./board { Call, Line, Move, Refusal, cord_count }
import ./bulletin { Bulletin, News }
import ./desk { Desk, Screen, UndoRefusal }
import ./lettering { caller, key_help, put_paragraph, run }
import ./palette
import ./roster { Pace, alarm_seconds, duties }
import ./scoring { Loss, Stars }
import ./shift { Hint, Shift }
import ./town

pub const desk_rows = 6

// A title has a space on each side. Two more columns set "Not saved" apart from the longest.
const longest_title =
  duties.map(duty => duty.title.char_count()).max() else panic("there are no shifts")

const column_after_title = longest_title + 2 + 2

// The library's word wrapping isn't proved not to panic, so it's kept apart from all that is.
pub fn draw(edit frame: Frame, desk: Desk, state: App) {
  top = frame.rows - desk_rows
  (row, runs) = paragraph(desk)
  put_paragraph(edit frame, 0, top + row, frame.columns, runs)
  draw_single_rows(edit frame, desk, state)
}

// Returns the text that may take several rows, and the row of the desk on which it starts.
fn paragraph(desk: Desk) -> (Int, List<Run>) {
  claim never panics

  current = desk.shift
  match desk.screen() {
    :lesson | :timed_play => (3, advice(current))
    :briefing =>
      (1, stopped_notice(current, "The shift lasts {lettering.clock(pace_of(current).length)}."))
    :paused => (1, stopped_notice(current, "Paused."))
    :question(:leave) => (1, stopped_notice(current, "Leave the shift?"))
    :question(:restart) => (1, stopped_notice(current, "Start the shift again?"))
    :report => (1, report(current))
  }
}

fn draw_single_rows(edit frame: Frame, desk: Desk, state: App) {
  claim never panics

  screen = desk.screen()
  draw_heading(edit frame, desk.shift)
  top = frame.rows - desk_rows
  draw_cords(edit frame, top, desk.shift)
  if screen is :lesson | :timed_play {
    frame.put_row(0, top + 1, selection(desk))
    if desk.selected is some(line) { frame.put_row(0, top + 2, choices(desk.shift, line)) }
  }

  frame.put_row(0, top + 5, key_help(keys(desk.shift, screen, state)))
}

pub fn draw_not_saved_beside_keys(edit frame: Frame) {
  claim never panics

  warning = [lettering.not_saved]
  frame.put_row(frame.columns - tui.row_width(warning), frame.rows - 1, warning)
}

pub fn draw_not_saved_in_heading(edit frame: Frame) {
  claim never panics

  frame.put_row(column_after_title, 0, [lettering.not_saved])
}

fn draw_heading(edit frame: Frame, current: Shift) {
  frame.put(0, 0, " {current.duty.title} ", palette.inverse(palette.brass))
  status = if current.pace() is none { lesson_status(current) } else { timed_status(current) }
  frame.put_row(frame.columns - tui.row_width(status), 0, status)
}

fn lesson_status(current: Shift) -> List<Run> {
  [run("Moves {current.tally.moves}"), run("  Par {current.par}", palette.quiet)]
}

fn timed_status(current: Shift) -> List<Run> {
  tally = current.tally
  clock = if current.hint is not none {
    "Clock stopped"
  } else if current.seconds_to_closing() == 0 {
    "Closing"
  } else {
    lettering.clock(current.seconds_to_closing())
  }

  [
    run("Score {tally.score}", palette.brass),
    run("  Streak {tally.streak}"),
    run("  Lost {tally.lost()}", if tally.lost() > 0 { palette.alarm } else { palette.quiet }),
    run("  {clock}"),
  ]
}

// The warning for a call on hold has this row to itself, so that no message can cover it.
fn draw_cords(edit frame: Frame, row: Int, current: Shift) {
  held = current.lines_at(:on_hold)
  frame.put(0, row, "─".repeat(frame.columns), palette.cabinet)
  for cord in 0..cord_count {
    contents: List<Run> = if held.get(cord) is some(line) {
      [caller(line), run(" "), hold_warning(current, line)]
    } else {
      [run("free", palette.quiet)]
    }

    label = [run(" Cord ", palette.cabinet)] + contents
    column = 2 + cord * (frame.columns / 2 - 1)
    frame.put_row(column, row, label)
    frame.put(column + tui.row_width(label), row, " ", palette.plain)
  }
}

fn hold_warning(current: Shift, line: Line) -> Run {
  seconds = current.seconds_to_spare(line) else return run("is holding")
  if seconds > alarm_seconds {
    run("drops in {seconds}s")
  } else {
    run("DROPS IN {seconds}s", palette.inverse(palette.alarm))
  }
}

fn pace_of(current: Shift) -> Pace { current.pace() else panic("a lesson has no clock to stop") }

// A briefing, a pause and a question have the same text, each under its own heading.
fn stopped_notice(current: Shift, heading: Str) -> List<Run> {
  pace = pace_of(current)
  [
    run("{heading}\n", palette.brass),
    run(current.duty.briefing),
    run(
      "\nA call that's parked for {pace.hold_limit} seconds drops. A hint costs {scoring.hint_cost} points.",
      palette.quiet,
    ),
  ]
}

// Says who is calling whom, and then why the last key was refused or what the caller has to say.
fn selection(desk: Desk) -> List<Run> {
  undo_refusal = desk.undo_refusal().map(why => run(undo_explanation(why), palette.alarm))
  line = desk.selected else return [
    undo_refusal else run(
      "Press a letter to select a call.",
      if desk.refusal() is none { palette.quiet } else { palette.alarm },
    ),
  ]

  call = desk.shift.board.calls[line] else panic("a call that has ended is still selected")
  var runs: List<Run> = [caller(line), run(" → {town.parties[call.to]}  ", palette.call(line))]
  if undo_refusal is some(message) {
    runs.push(message)
  } else if desk.refusal() is some(why) {
    runs.push(run(explanation(why), palette.alarm))
  } else if call.place is :waiting {
    runs.push(run("“{town.callers[line].remark}”", palette.quiet))
  }

  runs
}

fn explanation(why: Refusal) -> Text {
  match why {
    :no_call => "There's no call on that line."
    :no_such_middle => "This board has no such middle switch."
    :already_there => "It's there already."
    :not_talking => "Only a call that's through can be parked."
    :cords_in_use => "Both cords are in use. Put one back first."
    :blocked(other) =>
      "{town.callers[other].name} ({town.letter(other)}) is on a link that it needs."
  }
}

fn undo_explanation(why: UndoRefusal) -> Text {
  match why {
    :nothing_to_take_back => "Nothing to take back."
    :would_cut_off(line) =>
      "Taking that back would cut off {town.callers[line].name} ({town.letter(line)})."
  }
}

// Says what each middle switch has to offer a call.
fn choices(current: Shift, line: Line) -> List<Run> {
  var runs = List<Run>()
  for middle in 0..current.board.shape.middles {
    runs.push(run("[{middle + 1}] ", palette.brass))
    match current.board.refusal(Move { line, target: :middle(middle) }) {
      none => runs.push(run("free", palette.bold(palette.good)))
      some(:already_there) => runs.push(run("here", palette.call(line)))
      some(:cords_in_use) => runs.push(run("no cord", palette.quiet))
      some(:blocked(_)) => {
        runs.push(run("blocked by", palette.quiet))
        var blockers = [
          current.board.incoming_blocker(line, middle),
          current.board.outgoing_blocker(line, middle),
        ].filter_map(other => other)
        blockers.dedup()
        runs.append(
          blockers.map(other => run(" {town.letter(other)}", palette.bold(palette.call(other))))
        )
      }
      some(:no_call | :no_such_middle | :not_talking) => panic("that choice wasn't offered")
    }

    runs.push(run("  "))
  }

  runs
}

fn advice(current: Shift) -> List<Run> {
  if current.hint is some(shown) { return hint_chain(shown) }
  if current.pace() is none { return [run(current.duty.briefing)] }
  waiting_list(current) + bulletin_line(current.bulletin)
}

fn waiting_list(current: Shift) -> List<Run> {
  var runs: List<Run> = [run("Waiting:", palette.quiet)]
  for line in current.pressing_lines() {
    some(Call { to, place: :waiting }) = current.board.calls[line] else continue
    seconds = current.seconds_to_spare(line) else panic("a caller has no countdown")
    style = if current.tickets[line].is_urgent {
      palette.inverse(palette.alarm)
    } else {
      palette.call(line)
    }

    runs.extend([run("  "), run("{town.letter(line)} {town.parties[to]} {seconds}s", style)])
  }

  runs
}

fn bulletin_line(latest: Bulletin) -> List<Run> {
  match latest.news[..] {
    [] => []
    [only] => [run("\n"), one_call(only)]
    else => [run("\n"), several_losses(latest.news)]
  }
}

fn one_call(news: News) -> Run {
  (name, party) = (town.callers[news.from].name, town.parties[news.to])
  match news.outcome {
    :connected => run("You put {name} through to the {party}. +{news.points}", palette.good)
    :lost(:gave_up) => run("{name} gave up waiting for the {party}. -{news.points}", palette.alarm)
    :lost(:dropped) =>
      run("{name} and the {party} dropped, after too long on hold. -{news.points}", palette.alarm)
  }
}

// Several calls go by their letters, since their names might not fit on the row.
fn several_losses(news: [News]) -> Run {
  var text = ""
  for (loss, verb) in [(Loss.dropped, "dropped"), (Loss.gave_up, "gave up")] {
    var letters = news
      .filter(item => item.outcome == :lost(loss))
      .map(item => "{town.letter(item.from)}")
      .sorted()
    last = letters.pop() else continue
    calls = if letters.is_empty() { "Call {last}" } else { "Calls {letters.join(", ")} and {last}" }
    text.add("{calls} {verb}. ")
  }

  run("{text}-{news.sum(item => i128(item.points))}", palette.alarm)
}

fn hint_chain(shown: Hint) -> List<Run> {
  var runs: List<Run> = [run("Hint for "), caller(shown.line), run(": ")]
  for index, move in shown.chain.moves {
    target = if move.target is :middle(middle) { "{middle + 1}" } else { "park" }
    style = palette.bold(palette.call(move.line))
    runs.push(run(" "))
    runs.push(
      run(
        "{town.letter(move.line)}→{target}",
        if index == 0 { palette.inverse(style) } else { style },
      )
    )
  }

  runs + [run(" (x hides it)", palette.quiet)]
}

table verdict(stars: Stars) -> Str {
  3    => "Not one complaint. Head Office shall hear of it."
  2    => "A creditable shift. I have seen far worse."
  1    => "There have been letters, operator."
  else => "People are shouting across the street instead."
}

fn report(current: Shift) -> List<Run> {
  (stars, tally) = (current.stars(), current.tally)
  hints = tally.hints.with_noun("hint", "hints")
  var runs: List<Run> = [lettering.stars(stars)]
  if current.pace() is none {
    runs.push(run("  Everyone is through, in {tally.moves} moves, with {hints}.\n", palette.good))
  } else {
    runs.push(run("  The Postmistress: “{verdict(stars)}”\n", palette.brass))
    runs.push(
      run(
        "{tally.connected} connected, {tally.gave_up} gave up, {tally.dropped} dropped, {hints}.\n"
      )
    )
  }

  runs + [run(next_goal(current), palette.quiet)]
}

fn next_goal(current: Shift) -> Text {
  match current.stars() {
    3 => ""
    _ if current.pace() is none => "For three stars, do it in {current.par} moves with no hints."
    2 => "For three stars, lose no calls and take no hints."
    1 => "For two stars, lose two calls at most, and none of the doctor's."
    else => "For a star, connect two calls for each one that you lose."
  }
}

fn keys(current: Shift, screen: Screen, state: App) -> List<(Text, Text)> {
  match screen {
    :lesson => hint_keys(current) else (board_keys(current) + [("r", "retry"), ("q", "roster")])
    :timed_play => hint_keys(current) else (board_keys(current) + [("p", "pause")])
    :briefing => [("Enter", "begin"), ("q", "roster")]
    :paused => {
      var offered: List<(Text, Text)> = [
        ("Enter", "carry on"),
        ("r", "start again"),
        ("q", "leave the shift"),
      ]
      if not state.is_practice { offered.push(("s", "save and quit")) }
      offered
    }
    :question(:leave) => [("y", "leave the shift"), ("Enter", "carry on")]
    :question(:restart) => [("y", "start again"), ("Enter", "carry on")]
    :report => {
      onward = if state.is_next_shift_open() { "next shift" } else { "roster" }
      [("Enter", onward), ("r", "try again"), ("q", "roster")]
    }
  }
}

// Returns none unless a hint is shown.
fn hint_keys(current: Shift) -> List<(Text, Text)>? {
  next = try current.hint?.chain.moves.first()
  key = if next.target is :middle(middle) { "{middle + 1}" } else { "Space" }
  [("{town.letter(next.line)} then {key}", "makes the next move"), ("x", "put the hint away")]
}

fn board_keys(current: Shift) -> List<(Text, Text)> {
  shape = current.board.shape
  [
    ("a-{town.letter(shape.line_count() - 1)}", "select"),
    ("Tab", "lamps"),
    ("1-{shape.middles}", "plug"),
    ("Space", "park"),
    ("?", "hint"),
    ("u", "undo"),
  ]
}
