// These tests run the real main on a fake terminal. Time is simulated, so waiting takes no time.
import sockets { FakeSignals }
import system { FakeDisk, FakeEnv, FakeLog, FakeStdin, FakeStdout }
import unix { FakeTerminal }

fn at_home() -> FakeEnv {
  var env = FakeEnv.new()
  env.vars["HOME"] = "/here"
  env
}

with Env = at_home(),
  Fs, Disk, FileInfo, FileControl = FakeDisk.new(),
  Log = FakeLog.new(),
  Signals = FakeSignals.new(),
  Stdin = FakeStdin { input: [], stays_open: true },
  Stdout, Console = FakeStdout.new(),
  Terminal = FakeTerminal.new()

test "q quits, and the terminal is put back" {
  // If the q were lost, the program would rightly keep running.
  run_as_written()
  Stdin.after(1s, "\ra1b2")
  Stdin.after(2s, "qq")
  expect main() == 0 and Terminal.mode is :normal
  expect Stdout.out.contains("Everyone is through")
}

test "Ctrl-C isn't a success" {
  run_as_written()
  Stdin.after(1s, "\x03")
  expect main() == 130
}

test "the terminal is put back after SIGTERM" {
  run_as_written()  // If the signal were lost, the program would rightly keep running.
  Signals.after(1s, :term)
  _ = main()
  expect Terminal.mode is :normal and Signals.exit_signal == :term
}

test "the game says so if there's no terminal" {
  Terminal.attached = false
  expect main() == 1 and Log.lines.any(line => line.contains("can't use the terminal"))
}

test "a timed shift runs by the real clock, and its first caller gives up if nobody answers" {
  run_as_written()
  Env.arguments = ["--practice", "--seed", "1"]
  Stdin.after(1s, "\x1b[A\r\r")
  Stdin.after(40s, "qyq")
  expect main() == 0 and Stdout.out.contains("gave up waiting")
}

test "a seed has to be a number" {
  Env.arguments = ["--seed", "soon"]
  expect main() == 2
}

// Plays the last shift for a moment, presses one key, and returns the game as that leaves it.
fn after_pressing(key: [u8]) -> App {
  run_as_written()
  var app = App.practice(1)
  Stdin.after(1s, "\x1b[A\r\r")
  Stdin.after(1200ms, key)
  Stdin.after(1400ms, "\x03")
  _ = run_on_screen(edit app)
  app
}

// A terminal sends Alt and a letter as Esc and that letter.
test "Alt with q or r doesn't end a shift that's under way" {
  expect after_pressing(each("\x1bq", "\x1br")).desk is some(open) and open.shift.ticks_worked > 0
}

test "Esc by itself pauses, and Alt with a letter does nothing" {
  (key, phase) = each(("\x1b", desk.Phase.paused), ("\x1ba", desk.Phase.working))
  expect after_pressing(key).desk is some(open) and open.phase == phase and open.selected is none
}

// The keys that are sent as a sequence, apart from Alt with a character.
const long_keys: List<Text> = [
  "\x1b[A",      // Up
  "\x1b\x1b[A",  // Alt-Up, on rxvt
  "\x1b[1;3B",   // Alt-Down
  "\x1b[Z",      // Shift-Tab
  "\x1b[3~",     // Delete
  "\x1bOP",      // F1
  "\x1bOQ",      // F2
  "\x1bOR",      // F3
  "\x1b[1;2Q",   // Shift-F2
  "\x1b[1;2R",   // Shift-F3
  "\x1bOq",      // 1 and 2 on the keypad
  "\x1bOr",
  "\x1b[200~qqrr\x1b[201~",  // a paste
]

test "no single press of a key ends a shift that's under way, however the terminal sends it" {
  set_time_limit(120s)
  characters = List.filled_by(128, code => "{Char(u8(code))}").filter(key => key != "\x03")
  keys = characters + characters.map(key => "\x1b{key}") + long_keys
  app = after_pressing(keys[each(0..keys.size)])
  expect app.desk is some(open) and open.shift.ticks_worked > 0 and not app.has_quit
}

test "the logbook is in the home folder, and practice doesn't touch the disk" {
  run_as_written()
  is_practice = each(false, true)
  if is_practice { Env.arguments = ["--practice"] }
  Stdin.after(1s, "\ra1b2qq")
  expect main() == 0 and Fs.files.has(".busy-exchange") == not is_practice
  expect Disk.open.calls.is_empty() == is_practice
}

test "with no home folder, the game says how to play anyway" {
  Env.vars.clear()
  expect main() == 1
    and Log.lines is [line]
    and line.contains("HOME")
    and line.contains("--practice")
}

test "practice can't have a logbook" {
  Env.arguments = ["--practice", "--logbook", "log"]
  expect main() == 2
}
