// The built program on a terminal of its own, for the scripts that play it.
import exec
import net
import settings
import system
import tasks
import extra/tui

pub const up = "\x1b[A"
pub const down = "\x1b[B"

pub fn program() -> system.Setting { settings.text("PROGRAM") else panic("PROGRAM isn't set") }

pub type Game {
  child: exec.Child,
  // A terminal emulator, which has been given all the output that has been read.
  pane: tui.Pane = tui.Pane.new(80, 24, 0),
}

pub fn Game.start(command: exec.Command) -> Game {
  on_terminal = exec.Start {
    input: :terminal,
    output: :terminal,
    rows: 24,
    columns: 80,
    input_permit: exec.any_input(),
  }

  :started(child) = exec.start(command, on_terminal) else panic("it didn't start")
  Game { child }
}

fn Game.terminal(self) -> net.ConnId {
  Exec.stream(@child, :input) else panic("it has no terminal")
}

pub fn Game.screen(self) -> Text { @pane.frame(0).text() }

pub fn Game.press(edit self, keys: Str) { @terminal().add(keys.bytes) }

// Reads the program's output, and answers its queries, until the screen shows `text`.
pub fn Game.wait_for(edit self, text: Str) {
  while not @screen().contains(text) {
    output = tasks.limit_waits(10s, () => @terminal().next()) catch _ { none }
    reply = @pane.push(output else panic("it didn't show {text}, but {@screen()}"))
    @terminal().add(reply.bytes)
  }
}

pub fn Game.expect_exit(edit self, status: Int) {
  // Read to the end, since it can't end while the terminal's buffer is full.
  while tasks.limit_waits(10s, () => @terminal().next()) is not none {}
  if exec.wait_for_end(@child) != :exited(status) { panic("it didn't end cleanly") }
}

pub fn Game.kill(edit self) {
  _ = Exec.signal(@child, :kill, group: false)
  _ = exec.wait_for_end(@child)
}
