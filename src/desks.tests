// Desks for the tests of other modules.
import random
import ./desk { Action, Desk }
import ./roster { Duty, duties }
import ./shift { Shift }
import ./shifts { early_turn }

// Early Turn with `--seed 3`, three seconds in. Mrs Abbott is on hold, and the hint is a→1.
pub fn hinted_desk() -> Desk {
  var open = Desk.open(Shift.open(duties[early_turn]), 3)
  open.resume()
  open.act(:select(0))
  open.act(:send(:cord))
  for _ in 0..30 { open.tick() }
  open.act(:ask_for_hint)
  open
}

// Asks for a hint, or puts away the one that's shown.
pub fn other_hint_action(open: Desk) -> Action {
  if open.shift.hint is none { :ask_for_hint } else { :dismiss_hint }
}

// Works a timed shift at random, and shows `check` the desk before each key or tick.
pub fn fumble(duty: Duty, seed: u64, max_steps: Size, uses_undo: Bool = true, check: fn(Desk)) {
  fumble_on(Desk.open(Shift.open(duty), seed), seed, max_steps, uses_undo, check)
}

// Careful: desk.tests has scores that were recorded from this play, before there was a u. Any
// change to what's drawn from `rng`, or to what a draw does without `uses_undo`, changes those
// scores.
pub fn fumble_on(
  take open: Desk,
  seed: u64,
  max_steps: Size,
  uses_undo: Bool = true,
  check: fn(Desk),
) {
  var rng = random.new(seed)
  open.resume()

  // Half of the players make a hint's moves. The others only look at it, and so lose more calls.
  follows_hints = seed % 2 == 0
  for _ in 0..max_steps {
    if open.shift.is_over() { return }
    check(open)
    match rng.below(40) {
      0 => open.act(other_hint_action(open))
      1 => open.act(:select(rng.below(open.shift.duty.shape.line_count())))
      2 => open.act(:select_most_pressing)
      3 => open.act(:send(:cord))
      4 => open.act(:send(:middle(rng.below(4))))
      5..=20 if open.shift.hint is not none => open.act(:dismiss_hint)

      // u got the first draw that had no key of its own, so that the others play as they did.
      21 if uses_undo => open.act(:undo)
      _ if open.shift.hint?.chain.moves.first() is some(move) and follows_hints => {
        open.act(:select(move.line))
        open.act(:send(move.target))
      }
      else => open.tick()
    }
  }
}
