// Calls on hold: their countdown, their warning, and the bulletin when they drop.
import random
import ../board { Board, Call, max_lines }
import ../boards { first_talking }
import ../keys_and_rows { bulletin_row }
import ../shift { Shift, ticks_per_second }
import ../shifts { early_turn, new_years_eve, the_gale }
import ../town
import ./player { Player, keys_to_carry_on, random_move }
import ./tangles { player_facing, worst_tangles }

test "a parked call counts down on the screen, sounds the alarm, and only then drops" {
  var player = Player.begin_practice(early_turn)
  name = town.callers[player.park_first_call()].name
  for seconds in reverse 1..=20 {
    warning = if seconds > 5 { "drops in" } else { "DROPS IN" }
    expect player.screen().contains("{name} {warning} {seconds}s")
    _ = player.wait(1s)
  }

  expect player.screen().contains("dropped, after too long on hold. -40")
  expect player.desk().selected is none
}

test "both cords warn for all ten seconds at any size, whatever else the desk is saying" {
  var player = player_facing(worst_tangles[each(0, 1)])
  player.session.resize(each((80, 24), (81, 25), (80, 70), (133, 43), (250, 24)))
  held = player.desk().shift.lines_at(:on_hold)

  // These select calls, are refused, and pause or ask for a hint and then carry on.
  chatter = ["\t", "b1", "l ", "p", "?"]
  for seconds in reverse 1..=10 {
    keys = chatter[seconds % chatter.size]
    warning = "{if seconds > 5 { "drops in" } else { "DROPS IN" }} {seconds}s"
    for screen in [player.press(keys), player.press(keys_to_carry_on(keys)), player.wait(900ms)] {
      expect held.all(
        line => screen.contains("{town.letter(line)} {town.callers[line].name} {warning}")
      )
    }

    _ = player.wait(100ms)
  }

  expect held.size == 2 and player.desk().shift.tally.dropped == 2
}

test "a call that's parked just before a tick loses less than that tick from its ten seconds" {
  var player = Player.begin_practice(new_years_eve)
  player.session.advance(99ms)
  line = player.park_first_call()
  for step in List.filled(1, 1ms) + List.filled(98, 100ms) + [99ms] {
    player.session.advance(step)
    expect player.screen()
      .lower_ascii()
      .contains("{town.callers[line].name.lower_ascii()} drops in")
  }

  player.session.advance(1ms)
  expect player.screen().contains("dropped, after too long on hold")
}

test "two calls that are parked within a tenth of a second are both in the bulletin" {
  var player = Player.begin_practice(new_years_eve, seed: 3)
  player.session.advance(each(0ms, 70ms))
  _ = player.press("a ")
  player.session.advance(50ms)
  _ = player.screen()
  _ = player.press("b ")
  screen = player.wait(10s)
  expect screen.contains("Lost 2") and bulletin_row(screen) == "Calls a and b dropped. -80"
}

// Counts the calls on each link, with nothing of the board's own rules.
fn has_shared_link(current: Board) -> Bool {
  var links = Map<(Text, Int, Int), Int>()
  for from, slot in current.calls {
    some(Call { to, place: :through(middle) }) = slot else continue
    links.increment(("in", from / current.shape.middles, middle))
    links.increment(("out", to / current.shape.middles, middle))
  }

  links.values().any(calls => calls > 1)
}

// Checks what became of each conversation in one tick. `ticks_warned` is how long each line's
// warning has been on the screen.
fn expect_no_surprise(before: Shift, after: Shift, ticks_warned: [Int]) {
  for line, call in before.board.calls {
    if call is none or after.board.calls[line] == call { continue }
    match call?.place {
      some(:through(_)) => expect before.tickets[line].talk_left == 1
      some(:on_hold) => expect ticks_warned[line] >= 10 * ticks_per_second
      else => expect after.tally.gave_up > before.tally.gave_up
    }
  }
}

// Presses some keys, and then lets a tick pass. A warning counts only while the clock is running.
fn Player.watch_tick(edit self, keys: Str, edit ticks_warned: [Int; max_lines]) {
  screen = @press(keys).lower_ascii()
  before = @desk().shift
  @session.advance(100ms)
  _ = @screen()
  after = @desk().shift
  is_hidden = screen.contains("needs a terminal")
  is_stopped = is_hidden or screen.contains("paused.") or screen.contains("hint for")
  if is_stopped { expect after == before }
  if is_hidden { return }
  for line, caller in town.callers {
    is_warned = screen.contains("{caller.name.lower_ascii()} drops in")
    expect is_warned == (before.board.place_of(line) == :on_hold)
    ticks_warned[line] = if is_warned { ticks_warned[line] + Int(not is_stopped) } else { 0 }
  }

  expect_no_surprise(before, after, ticks_warned)
  expect not has_shared_link(after.board)
}

test "under random keys, no link is shared, and no conversation drops without ten seconds' warning" {
  set_time_limit(120s)
  var player = Player.begin_practice(each(early_turn..=new_years_eve)), rng = random.new(1)
  var ticks_warned = [0; max_lines]
  while not player.desk().shift.is_over() {
    keys = if rng.below(4) == 0 { random_move(edit rng) } else { "" }
    hint_key = if player.desk().shift.hint is none { "?" } else { "x" }
    player.watch_tick(if rng.below(300) == 0 { hint_key } else { keys }, edit ticks_warned)
  }

  expect player.desk().shift.tally.connected > 0
}

// Each run plays until a call drops, which is soon, since a call is parked whenever none is on
// hold.
test "with any seed, no conversation drops unwarned while the game is paused and resized" (
  seed: u64,
) {
  set_time_limit(120s)
  var rng = random.new(seed), ticks_warned = [0; max_lines]
  var player = Player.begin_practice(rng.between(the_gale, new_years_eve), seed)
  while player.desk().shift.tally.dropped == 0 and not player.desk().shift.is_over() {
    current = player.desk().shift
    if rng.below(if player.screen().contains("needs a terminal") { 3 } else { 30 }) == 0 {
      player.session.resize((rng.between(70, 120), rng.between(20, 40)))
    }

    talking = first_talking(current.board)
    keys: Text = match rng.below(40) {
      _ if not player.state.is_clock_running() => "\rx"
      _ if current.board.count_at(:on_hold) == 0 and talking is some(line) => "{town.letter(line)} "
      0..=7 => random_move(edit rng)
      8 => "p"
      9 => "?"
      10 => "u"
      else => ""
    }

    player.watch_tick(keys, edit ticks_warned)
  }

  expect player.desk().shift.tally.dropped > 0
}
