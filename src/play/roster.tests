// Choosing a shift, and earning the stars that open the next.
import ../keys_and_rows { down, up }
import ../planner { shortest_chain }
import ../roster { duties }
import ../shifts { new_years_eve, number_please }
import ./player { Player }

test "the roster lists every shift, and q quits from it" {
  var player = Player.practice()
  screen = player.screen()
  expect duties.all(duty => screen.contains(duty.title))
  _ = player.press(up)
  expect player.state.duty_index == new_years_eve
  _ = player.press("q")
  expect player.session.has_quit()
}

test "the roster keeps the best result" {
  var player = Player.open_practice(number_please)
  expect player.press("a1b2ra121b2").contains("★★☆")
  expect player.press("q").contains("★★★")
}

test "a locked shift says what would open it, and Enter does nothing there" {
  var player = Player.with_stars([])
  expect player.screen().contains("☼ Number, Please") and player.screen().count("locked") == 6
  _ = player.press(down.repeat(4))
  for needed in [
    "Hold the Line", "Early Turn", "Market Day", "Influenza", "The Gale", "Election Night",
  ] {
    screen = player.press(down)
    expect screen.contains("Earn a star in {needed} to open this shift.")
    expect player.press("\rr") == screen
  }
}

test "a star in Hold the Line opens Early Turn, and nothing else" {
  var player = Player.with_stars([])
  expect player.press(down.repeat(2) + "\ra b1e1a2q").count("locked") == 5
  expect player.press(down.repeat(3) + "\r").contains("The shift lasts 1:30.")
}

test "a star on a second try at Early Turn opens Market Day" {
  var player = Player.begin_early_turn_with_logbook()
  while not player.desk().shift.is_over() { player.state.tick() }
  expect player.screen().contains("Enter roster")
  _ = player.press("r\r")
  while not player.desk().shift.is_over() {
    player.state.tick()
    line = player.desk().shift.pressing_lines().first() else continue
    for move in shortest_chain(player.desk().shift.board, line).moves {
      player.state.handle(:act(:select(move.line)))
      player.state.handle(:act(:send(move.target)))
    }
  }

  expect player.screen().contains("★★★") and player.screen().contains("Enter next shift")
  screen = player.press("\r")
  expect screen.contains("Market Day") and screen.contains("The shift lasts 2:00.")
}
