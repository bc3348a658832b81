// When a timed shift's clock runs, and what stops it.
import ../keys_and_rows { down }
import ../roster { duties }
import ../shifts { early_turn, new_years_eve }
import ./player { Player, keys_to_carry_on }

test "a timed shift waits for Enter, and then lamps light" {
  var player = Player.open_practice(early_turn)
  expect player.wait(5s).contains("A call that's parked for 20 seconds drops.")
  expect player.desk().shift.ticks_worked == 0
  _ = player.press("\r")
  screen = player.wait(2s)
  expect screen.contains("1:28") and screen.contains("☼")
}

test "no time passes during a pause or a hint, or while the terminal is too small" {
  var player = Player.begin_practice(early_turn)
  _ = player.park_first_call()
  (keys, size) = each(("p", (80, 24)), ("\x1b", (80, 24)), ("?", (80, 24)), ("", (60, 20)))
  player.session.resize(size)
  _ = player.press(keys)
  _ = player.wait(30s)
  expect player.desk().shift.ticks_worked == 0

  player.session.resize((80, 24))
  _ = player.press(keys_to_carry_on(keys))
  _ = player.wait(1s)
  expect player.desk().shift.ticks_worked == 10
}

test "a stall of any length counts as one tick" {
  var player = Player.begin_practice(early_turn)
  player.session.advance(10m)
  _ = player.screen()
  expect player.desk().shift.ticks_worked == 1
}

test "no moves are made during a pause or a question" {
  var player = Player.begin_practice(early_turn, then_wait: 2s)
  (key, heading) =
    each(("p", "Paused."), ("q", "Leave the shift?"), ("r", "Start the shift again?"))
  expect player.press(key).contains(heading)
  _ = player.park_first_call()
  expect player.desk().shift.tally.moves == 0 and player.desk().shift.ticks_worked == 20
  expect player.press("qY").contains("take the shift")
}

test "a freeze pauses a hint too, leaves a question up, and lets no key through" {
  var player = Player.begin_practice(new_years_eve, seed: 3, then_wait: 2s)
  (key, heading) =
    each(("", "Paused."), ("?", "Paused."), ("p", "Paused."), ("q", "Leave the shift?"))
  _ = player.press(key)
  before = player.desk().shift
  player.is_frozen = true
  frozen = player.screen()
  expect frozen.contains(heading) and player.press("yry\rp") == frozen

  player.is_frozen = false
  expect player.wait(1s) == frozen and player.desk().shift == before
}

test "Early Turn doesn't say that the clock is running in a pause or a question" {
  var player = Player.begin_practice(early_turn, seed: 3)
  for (key, heading) in [("p", "Paused."), ("q", "Leave the shift?")] {
    screen = player.press(key)
    expect screen.contains(heading) and not screen.contains("clock is running")
  }
}

test "no screen says that anything is running while the clock is stopped" {
  set_time_limit(120s)
  var player = Player.practice()
  _ = player.press(down.repeat(each(0..duties.size)))
  for keys in ["", "\r", "\rp", "q", "\r", "r", "\r?"] {
    screen = player.press(keys).lower_ascii()
    expect player.state.is_clock_running() or not screen.contains("running")
  }

  _ = player.press("x")
  expect not player.finish().contains("running")
}
