import colors { ColorSupport }
import extra/tui { Color, Run }
import ./boards { every_shape }

// The color that a terminal is told to draw a style in.
fn as_shown(style: Style, support: ColorSupport) -> Color {
  var screen = tui.Pane.new(80, 24, 0)
  _ = screen.push(tui.format_runs([Run { text: "x", style }], support).bytes)
  screen.frame(0).runs()[0][0].style.color
}

test "in 16 colors no caller is red, and each three or four on a switch have a color apiece" {
  shown = List.filled_by(max_lines, line => as_shown(call(line), :ansi16))
  expect as_shown(alarm, :ansi16) == :numbered(9)
  expect not shown.any(color => color is :red | :numbered(1 | 9))
  for on_switch in shown.chunks(each(3, 4)) {
    expect on_switch.all(color => on_switch.count(other => other == color) == 1)
  }
}

// Many terminals show bold as bright, so among 16 colors a bright one counts as its plain one.
fn seen_color(line: Line, support: ColorSupport) -> u8 {
  match as_shown(call(line), support) {
    :red => 1
    :green => 2
    :yellow => 3
    :blue => 4
    :magenta => 5
    :cyan => 6
    :numbered(number) if 9 <= number <= 14 => number - 8
    :numbered(number) if 16 <= number <= 231 => number
    else => panic("line {line} has no color")
  }
}

// A shade is a red if its hue is within 30 degrees of pure red, which takes in salmon and pink.
fn is_red(color: u8) -> Bool {
  if color < 16 { return color == 1 }
  levels = [0, 95, 135, 175, 215, 255]
  shade = Int(color) - 16
  (red, green, blue) = (levels[shade / 36], levels[shade / 6 % 6], levels[shade % 6])
  2 * (green - blue).abs() <= red - min(green, blue)
}

test "on any color terminal and any board, a caller is neither red nor the color of a neighbor" {
  support = each(ColorSupport.ansi16, :ansi256, :true_color)
  shown = List.filled_by(max_lines, line => seen_color(line, support))
  expect is_red(203) and not shown.any(color => is_red(color))
  for shape in every_shape {
    expect shown[..shape.line_count()].chunks(shape.middles)
      .all(on_switch => Set.of(on_switch).size == shape.middles)
  }

  if support is not :ansi16 { expect Set.of(shown).size == max_lines }
}
