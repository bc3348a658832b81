// Draws the opening screen, where the player chooses a shift.
import extra/tui { Frame }
import ./app { App }
import ./lettering { key_help, put_centered, put_paragraph, run }
import ./palette
import ./roster { duties }

const banner: [Str; 3] = [
  "╔╦╗╦ ╦╔═╗  ╔╗ ╦ ╦╔═╗╦ ╦  ╔═╗═╗ ╦╔═╗╦ ╦╔═╗╔╗╔╔═╗╔═╗",
  " ║ ╠═╣║╣   ╠╩╗║ ║╚═╗╚╦╝  ║╣ ╔╩╦╝║  ╠═╣╠═╣║║║║ ╦║╣ ",
  " ╩ ╩ ╩╚═╝  ╚═╝╚═╝╚═╝ ╩   ╚═╝╩ ╚═╚═╝╩ ╩╩ ╩╝╚╝╚═╝╚═╝",
]

const list_width = 60
const height = duties.size + 12

pub fn draw(edit frame: Frame, state: App) {
  (left, top) = ((frame.columns - list_width) / 2, top_row(frame))
  for row, line in banner {
    frame.put((frame.columns - line.char_count()) / 2, top + row, line, palette.brass)
  }

  put_centered(edit frame, top + 3, [
    run("Little Wimple, 1927. You are the only operator on duty.", palette.quiet),
  ])

  for index, duty in duties {
    is_chosen = index == state.duty_index
    length = if duty.kind is :timed(pace) { lettering.clock(pace.length) } else { "lesson" }
    title = "{if is_chosen { "☼" } else { " " }} {duty.title}".pad_end(24)
    frame.put_row(left, top + 5 + index, [
      run(title, if is_chosen { palette.inverse(palette.brass) } else { palette.plain }),
      run("  {length}".pad_end(9) + "{duty.shape.line_count()} lines".pad_start(8), palette.quiet),
    ])
    if state.locked_by(index) is not none {
      frame.put(left + 44, top + 5 + index, "locked", palette.quiet)
    } else if state.career.records.get(index) is some(best) {
      score = if duty.kind is :timed(_) { "  {best.score} points" } else { "" }
      frame.put_row(left + 44, top + 5 + index, [lettering.stars(best.stars), run(score)])
    }
  }

  put_paragraph(edit frame, left, top + duties.size + 6, list_width, [run(briefing(state))])
  put_centered(edit frame, top + height - 1, key_help([
    ("↑ ↓", "choose"),
    ("Enter", "take the shift"),
    ("q", "quit"),
  ]))
}

// This goes in the blank row above the list.
pub fn draw_not_saved(edit frame: Frame) {
  put_centered(edit frame, top_row(frame) + 4, [lettering.not_saved])
}

fn top_row(frame: Frame) -> Int { (frame.rows - height) / 2 }

fn briefing(state: App) -> Text {
  needed = state.locked_by(state.duty_index) else return duties[state.duty_index].briefing
  "Earn a star in {duties[needed].title} to open this shift."
}
