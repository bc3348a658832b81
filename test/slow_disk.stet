// Plays the built program, PROGRAM, while strace makes each renaming of a file take half a second.
import exec
import tasks
import ./game { Game, down, program }

fn main() {
  can_trace = (exec.run("strace -o trace true").code() == 0) catch _ { false }
  if not can_trace { return Log.line("skipped, since strace can't be used here") }

  // The lesson that opens Early Turn uses up a seed, so Early Turn gets 3.
  var game = Game.start(
    "strace -DD -f --seccomp-bpf -o trace -e trace=/^rename -e inject=/^rename:delay_enter=500000 {exec.any_argument(program())} --seed 2 --logbook log"
  )
  game.wait_for("locked")
  game.press("{down}{down}\ra b1e1a2q{down}{down}{down}\r")
  game.wait_for("The shift lasts 1:30.")
  game.press("\r")
  game.wait_for("p pause")

  start = Clock.monotonic()
  var late_keys = 0
  while Clock.monotonic() - start < 20s {
    for (key, text) in [("a", "a Mrs Abbott →"), ("l", "Press a letter")] {
      _ = tasks.sleep(50ms)
      pressed = Clock.monotonic()
      game.press(key)
      game.wait_for(text)
      if Clock.monotonic() - pressed > 200ms { late_keys += 1 }
    }
  }

  heading = game.screen().cut('\n').0.trim()
  game.press("\x03")
  game.expect_exit(130)
  if exec.run("grep -q DELAYED trace").code() != 0 { panic("the writes weren't slowed") }

  // A busy machine may hold up a key or two, but waiting for the writes holds up over ten.
  if late_keys > 2 or not ["1:09", "1:10", "1:11"].any(clock => heading.ends_with(clock)) {
    panic("{late_keys} keys were late, and the heading is {heading}")
  }
}
