// Plays the built program, PROGRAM, while strace makes each renaming of a file take half a second.
import exec
import settings
import tasks
import extra/tui
import ./screens { on_terminal, wait_for }

fn main() {
  program = settings.text("PROGRAM") else panic("PROGRAM isn't set")
  can_trace = (exec.run("strace -o trace true").code() == 0) catch _ { false }
  if not can_trace { return Log.line("skipped, since strace can't be used here") }

  // The lesson that opens Early Turn uses up a seed, so Early Turn gets 3.
  :started(child) = exec.start(
    "strace -DD -f --seccomp-bpf -o trace -e trace=/^rename -e inject=/^rename:delay_enter=500000 {exec.any_argument(program)} --seed 2 --logbook log",
    on_terminal(),
  ) else panic("it didn't start")
  terminal = Exec.stream(child, :input) else panic("it has no terminal")
  var screen = tui.Pane.new(80, 24, 0)
  wait_for(terminal, edit screen, "locked")
  down = "\x1b[B"
  terminal.add("{down}{down}\ra b1e1a2q{down}{down}{down}\r".bytes)
  wait_for(terminal, edit screen, "The shift lasts 1:30.")
  terminal.add("\r".bytes)
  wait_for(terminal, edit screen, "p pause")

  start = Clock.monotonic()
  var late_keys = 0
  while Clock.monotonic() - start < 20s {
    for (key, text) in [("a", "a Mrs Abbott →"), ("l", "Press a letter")] {
      _ = tasks.sleep(50ms)
      pressed = Clock.monotonic()
      terminal.add(key.bytes)
      wait_for(terminal, edit screen, text)
      if Clock.monotonic() - pressed > 200ms { late_keys += 1 }
    }
  }

  heading = screen.frame(0).text().cut('\n').0.trim()
  terminal.add("\x03".bytes)
  while tasks.limit_waits(10s, () => terminal.next()) is not none {}
  if not exec.wait_for_end(child) is :exited(130) { panic("it didn't end cleanly") }
  if exec.run("grep -q DELAYED trace").code() != 0 { panic("the writes weren't slowed") }

  // A busy machine may hold up a key or two, but waiting for the writes holds up over ten.
  if late_keys > 2 or not ["1:09", "1:10", "1:11"].any(clock => heading.ends_with(clock)) {
    panic("{late_keys} keys were late, and the heading is {heading}")
  }
}
