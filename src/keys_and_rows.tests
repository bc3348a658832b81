// What the tests type, and the rows that they read, on a terminal of 80 by 24.

pub const up = "\x1b[A"
pub const down = "\x1b[B"

// The shift's title, and its counts and clock.
pub fn heading_row(screen: Str) -> Text { screen.lines()[0] }

// The heading, the board and the cords, which stay in view whatever the desk is saying.
pub fn rows_down_to_cords(screen: Str) -> Text { screen.lines()[..19].join("\n") }

// The selected call, and why a key was refused.
pub fn selection_row(screen: Str) -> Text { screen.lines()[19] }

// What each middle switch has to offer the selected call.
pub fn choices_row(screen: Str) -> Text { screen.lines()[20] }

// The hint, or else a lesson's instructions or who is waiting.
pub fn advice_row(screen: Str) -> Text { screen.lines()[21] }

pub fn bulletin_row(screen: Str) -> Text { screen.lines()[22] }

pub fn keys_row(screen: Str) -> Text { screen.lines()[23] }
