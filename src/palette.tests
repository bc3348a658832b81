import colors { ColorSupport }
import extra/tui { Color, Run }

// The color that a terminal is told to draw a style in.
fn as_shown(style: Style, support: ColorSupport) -> Color {
  var screen = tui.Pane.new(80, 24, 0)
  _ = screen.push(tui.format_runs([Run { text: "x", style }], support).bytes)
  screen.frame(0).runs()[0][0].style.color
}

test "in 16 colors no caller is red, and each three or four on a switch have a color apiece" {
  shown = List.filled_by(max_lines, line => as_shown(call(line), :ansi16))
  expect as_shown(alarm, :ansi16) == :numbered(9)
  expect not shown.any(color => color is :red | :numbered(1 | 9))
  for on_switch in shown.chunks(each(3, 4)) {
    expect on_switch.all(color => on_switch.count(other => other == color) == 1)
  }
}
