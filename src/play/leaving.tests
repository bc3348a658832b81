// Leaving a shift or starting it again, and the questions that come first.
import random
import ../keys_and_rows { heading_row, keys_row, rows_down_to_cords, up }
import ../shifts { early_turn, leapfrog, new_years_eve }
import ./player { Player }

test "a held q only asks whether to leave, and it takes y to do that" {
  var player = Player.begin_practice(new_years_eve, seed: 3, then_wait: 2s)
  before = player.screen()
  asked = player.press("q".repeat(30))
  expect asked.contains("Leave the shift?") and not player.session.has_quit()
  expect rows_down_to_cords(asked) == rows_down_to_cords(before)
  expect keys_row(asked) == "y leave the shift  Enter carry on"
  expect player.wait(5s) == asked
  expect player.press("\r") == before and player.press("y") == before

  screen = player.press("q" + "y".repeat(30))
  expect screen.contains("take the shift") and not player.session.has_quit()
  expect not screen.contains("★") and not screen.contains("☆")
}

test "a held r only asks whether to start again, and no moves are made meanwhile" {
  var player = Player.begin_practice(new_years_eve, seed: 3, then_wait: 2s)
  asked = player.press("pq" + "r".repeat(30))
  expect asked.contains("Start the shift again?") and not asked.contains("Leave the shift?")
  expect keys_row(asked) == "y start again  Enter carry on"
  expect player.press("a2") == asked and player.desk().shift.tally.moves == 0

  screen = player.press("y")
  expect screen.contains("The shift lasts 3:00.") and heading_row(screen).ends_with("3:00")
  expect player.press("q").contains("take the shift")
}

test "Enter, p and Esc withdraw a question, which has changed nothing, and other keys leave it up" {
  var player = Player.begin_practice(new_years_eve, seed: 3, then_wait: 2s)
  _ = player.park_first_call()
  before = player.press("?")
  asked = player.press(each("q", "r", "rq", "pr"))
  expect player.press("n?xb1 \t" + up) == asked and player.wait(1s) == asked
  expect player.press(each("\r", "p", "\x1b")) == before and before.contains("Hint for")
}

test "q and y do nothing while the terminal is too small" {
  var player = Player.begin_practice(new_years_eve, seed: 3, then_wait: 2s)
  for (asking, unseen) in [("", "qqy"), ("q", "y")] {
    before = player.press(asking)
    expect before.contains("Leave the shift?") == (asking == "q")
    player.session.resize((60, 20))
    _ = player.press(unseen)
    _ = player.wait(1s)
    player.session.resize((80, 24))
    expect player.screen() == before
  }
}

test "whatever is pressed at any size, a shift is abandoned just by y at a question on the screen" (
  seed: u64,
) {
  set_time_limit(120s)
  keys = ["q", "Q", "r", "R", "y", "Y", "p", "\r", "\x1b", "n", "a", " ", "1", "?", "x", "u"]
  var player = Player.begin_practice(new_years_eve, seed), rng = random.new(seed)
  _ = player.wait(100ms)
  for _ in 0..20 {
    player.session.resize(if rng.below(4) == 0 { (60, 20) } else { (80, 24) })
    key = keys[rng.below(keys.size)]
    var screen = player.screen()
    for _ in 0..rng.between(1, 3) {
      is_asked = screen.contains("Leave the shift?") or screen.contains("Start the shift again?")
      screen = player.press(key)
      is_abandoned = (player.state.desk?.shift.ticks_worked else 0) == 0
      expect is_abandoned == (is_asked and key is "y" | "Y")
      if is_abandoned { return }
    }
  }
}

test "Esc does nothing during a lesson, and shows the roster at its report" {
  var player = Player.open_practice(leapfrog, seed: 3)
  before = player.press("d c1b2g ")
  expect before.contains("Moves 4") and player.press("\x1b") == before
  expect player.press("d2h2g1").contains("★★★  Everyone is through, in 7 moves")
  expect player.press("\x1b").contains("take the shift")
}

test "Esc at a briefing shows the roster" {
  var player = Player.open_practice(early_turn)
  expect player.press("\x1b").contains("take the shift")
}
