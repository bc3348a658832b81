// Pieces of styled text that several parts of the screen use.
import extra/tui { Frame, Run, Style }
import ./board { Line }
import ./palette
import ./scoring { Stars }
import ./town

pub fn run(text: Str, style: Style = palette.plain) -> Run { Run { text, style } }

pub const not_saved = run("Not saved", palette.alarm)

pub fn caller(line: Line) -> Run {
  run("{town.letter(line)} {town.callers[line].name}", palette.call(line))
}

pub fn stars(count: Stars) -> Run {
  run("★".repeat(count) + "☆".repeat(3 - count), palette.brass)
}

pub fn clock(seconds: Int) -> Text { "{seconds / 60}:{(seconds % 60).zero_pad(2)}" }

// Each pair is a key and what it does.
pub fn key_help(keys: [(Text, Text)]) -> List<Run> {
  var runs = List<Run>()
  for (key, meaning) in keys {
    runs.extend([run(key, palette.brass), run(" {meaning}  ", palette.quiet)])
  }

  runs
}

pub fn put_paragraph(edit frame: Frame, column: Int, row: Int, width: Size, runs: [Run]) {
  for index, line in tui.wrap(runs, width) { frame.put_row(column, row + index, line) }
}

pub fn put_centered(edit frame: Frame, row: Int, runs: [Run]) {
  frame.put_row((frame.columns - tui.row_width(runs)) / 2, row, runs)
}

pub fn fill_background(edit frame: Frame) {
  blank = " ".repeat(frame.columns)
  for row in 0..frame.rows { frame.put(0, row, blank, palette.plain) }
}
