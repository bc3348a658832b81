// Types into the built program, PROGRAM, on a terminal of its own, and checks what it draws.
import exec
import settings
import system
import tasks
import extra/tui
import ./screens { on_terminal, wait_for }

fn main() {
  program = settings.text("PROGRAM") else panic("PROGRAM isn't set")
  practice(program)
  kill_and_come_back(program)
}

fn practice(program: system.Setting) {
  :started(child) = exec.start("{program} --practice", on_terminal()) else panic("it didn't start")
  terminal = Exec.stream(child, :input) else panic("it has no terminal")
  var screen = tui.Pane.new(80, 24, 0)
  wait_for(terminal, edit screen, "Number, Please")
  terminal.add("\ra1b2".bytes)
  wait_for(terminal, edit screen, "Everyone is through")

  // The last shift has the largest board, and is above the first on the roster.
  terminal.add("q\x1b[A\r".bytes)
  wait_for(terminal, edit screen, "The shift lasts 3:00.")
  terminal.add("\r".bytes)
  wait_for(terminal, edit screen, "☼")

  // Only one of these calls comes back off its cord.
  terminal.add("a b c d e f ".bytes)
  terminal.add("u".repeat(30).bytes)
  wait_for(terminal, edit screen, "Nothing to take back.")
  wait_for(terminal, edit screen, "Cord free")
  wait_for(terminal, edit screen, "drops in")

  // The terminal freezes.
  _ = tasks.sleep(3s)
  wait_for(terminal, edit screen, "Paused.")
  terminal.add("\r?".bytes)
  wait_for(terminal, edit screen, "Hint for")
  terminal.add("qqq".bytes)
  wait_for(terminal, edit screen, "Leave the shift?")
  terminal.add("yq".bytes)

  // Read to the end, since it can't end while the terminal's buffer is full.
  while tasks.limit_waits(10s, () => terminal.next()) is not none {}
  if not exec.wait_for_end(child) is :exited(0) { panic("it didn't end cleanly") }
}

// Each step is some keys and what they should show. The game is killed outright after the last.
fn play_until_killed(program: system.Setting, steps: [(Text, Text)]) {
  :started(child) =
    exec.start("{program} --seed 3 --logbook log", on_terminal()) else panic("it didn't start")
  terminal = Exec.stream(child, :input) else panic("it has no terminal")
  var screen = tui.Pane.new(80, 24, 0)
  for (keys, text) in steps {
    terminal.add(keys.bytes)
    wait_for(terminal, edit screen, text)
  }

  second = exec.run("{program} --logbook log", exec.Start { error: :pipe })
  if second.code() != 1 or not second.error.contains("another game") {
    panic("a second game wasn't refused")
  }

  _ = Exec.signal(child, :kill, group: false)
  _ = exec.wait_for_end(child)
}

fn kill_and_come_back(program: system.Setting) {
  down = "\x1b[B"
  play_until_killed(program, [("", "locked"), ("{down}{down}\ra b1e1a2", "★★★")])
  play_until_killed(program, [("", "★★★"), (down.repeat(5) + "\r\ra ", "1:24")])
  play_until_killed(program, [
    ("", "Paused."),
    ("", "Mrs Abbott drops in"),
    ("\ru", "[3] here"),
    ("qy", "take the shift"),
  ])
  play_until_killed(program, [("", "take the shift")])
}
