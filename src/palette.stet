// The game's colors. It paints its own dark background, so that they suit any terminal.
import extra/tui { Style }
import ./board { Line, max_lines }

// Neighbors on a switch get colors that are far apart, even among 16. Red is kept for warnings, and
// that rules out pink and salmon, which a terminal with 16 colors shows as red.
const call_colors: [u8; max_lines] = [214, 45, 120, 213, 227, 75, 40, 86, 141, 154, 165, 159]

fn ink(color: u8) -> Style {
  Style { color: :numbered(color), background: :numbered(233) }
}

pub const plain = ink(252)
pub const quiet = ink(245)
pub const idle = ink(240)
pub const cabinet = ink(137)
pub const brass = Style { ..ink(179), bold: true }
pub const good = ink(114)
pub const alarm = Style { ..ink(203), bold: true }

pub fn call(line: Line) -> Style { ink(call_colors[line]) }
pub fn bold(style: Style) -> Style { Style { ..style, bold: true } }
pub fn inverse(style: Style) -> Style { Style { ..style, reverse: true } }
