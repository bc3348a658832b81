// Selecting a call, and what the desk then says of it.
import ../keys_and_rows { down, up }
import ../shifts { full_house, hold_the_line, make_way }
import ./player { Player }

test "the desk says who is in the way, and why a move was refused" {
  var player = Player.open_practice(hold_the_line)
  expect player.press("1").contains("Press a letter")
  expect player.press("b").contains("[1] blocked by a  [2] blocked by c")
  expect player.press("1").contains("Mrs Abbott (a) is on a link that it needs.")
  expect player.press(" ").contains("Only a call that's through can be parked.")
  expect player.press("a ").contains("Cord a Mrs Abbott is holding")
  expect player.press("c b1").contains("Both cords are in use. Put one back first.")
}

test "the arrows go round all the calls, and Tab round those that need the operator" {
  var player = Player.open_practice(make_way)
  for (keys, line) in [(up, 4), (down, 0), ("\t", 1), ("C \t", 1), ("\t", 2)] {
    _ = player.press(keys)
    expect player.desk().selected == line
  }
}

test "Tab after a move goes to the most pressing of the other calls" {
  var player = Player.open_practice(full_house)
  for (keys, line) in [("c \t", 1), ("b\t", 2), ("\t", 1), ("\t", 11), ("\t", 2)] {
    _ = player.press(keys)
    expect player.desk().selected == line
  }
}
