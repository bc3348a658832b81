// The end of a shift, and where Enter goes from there.
import ../keys_and_rows { down, heading_row, keys_row }
import ../roster { duties }
import ../shifts { early_turn, hold_the_line, leapfrog, new_years_eve, number_please }
import ./player { Player, keys_in_hint }

test "a lesson is won with single keys, and Enter goes on to the next" {
  var player = Player.open_practice(number_please)
  expect player.press("\ra1b2").contains("★★★  Everyone is through, in 2 moves")
  expect player.press("\r").contains("Make Way")
  expect player.press("q").contains("★★★") and not player.session.has_quit()
}

test "a lesson that took over twice its par gets one star, and is told what three would take" {
  var player = Player.open_practice(number_please, seed: 3)
  report = player.press("a12121b2")
  expect report.contains("★☆☆  Everyone is through, in 6 moves, with 0 hints.")
  expect report.contains("For three stars, do it in 2 moves with no hints.")
}

test "a shift in which nobody is answered closes, waits for its last callers, and gets no star" {
  set_time_limit(120s)
  var player = Player.begin_practice(early_turn, seed: 3)
  closing = player.wait(91s)
  expect heading_row(closing).ends_with("Score -100  Streak 0  Lost 5  Closing")
  expect not closing.contains("The Postmistress")

  report = player.finish()
  expect report.contains("☆☆☆  The Postmistress: “People are shouting across the street instead.”")
  expect report.contains("0 connected, 7 gave up, 0 dropped, 0 hints.")
  expect report.contains("For a star, connect two calls for each one that you lose.")
}

test "a report offers the roster if the next shift is locked" {
  is_locked = each(true, false)
  var player = Player.with_stars(if is_locked { [leapfrog] } else { [hold_the_line] })
  _ = player.press(down.repeat(4) + "\r")
  while not player.desk().shift.is_over() { _ = player.press(keys_in_hint(player.press("?"))) }
  expect player.screen().contains(if is_locked { "Enter roster" } else { "Enter next shift" })
  expect player.press("\r")
    .contains(if is_locked { "☼ Early Turn" } else { "The shift lasts 1:30." })
}

test "the last shift's report offers the roster" {
  var player = Player.begin_practice(new_years_eve, seed: 3)
  expect keys_row(player.finish()) == "Enter roster  r try again  q roster"
}

test "every report says what Enter then does" {
  set_time_limit(120s)
  (index, is_practice) = (each(0..duties.size), each(false, true))
  var player = if is_practice {
    Player.practice()
  } else {
    Player.with_stars(List.filled_by(index, earlier => earlier))
  }

  _ = player.press(down.repeat(if is_practice { index } else { 0 }) + "\r\r")
  expect player.state.duty_index == index
  keys = keys_row(player.finish())
  shows_roster = player.press("\r").contains("take the shift")
  expect keys.starts_with(if shows_roster { "Enter roster" } else { "Enter next shift" })
}
