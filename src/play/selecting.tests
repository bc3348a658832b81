// Selecting a call and moving it, and what the desk then says of it.
import ../keys_and_rows { bulletin_row, choices_row, down, heading_row, selection_row, up }
import ../shifts { early_turn, full_house, hold_the_line, make_way }
import ./player { Player }

test "the desk says who is in the way, and why a move was refused" {
  var player = Player.open_practice(hold_the_line)
  expect player.press("1").contains("Press a letter")
  expect player.press("b").contains("[1] blocked by a  [2] blocked by c")
  expect player.press("1").contains("Mrs Abbott (a) is on a link that it needs.")
  expect player.press(" ").contains("Only a call that's through can be parked.")
  expect player.press("a ").contains("Cord a Mrs Abbott is holding")
  expect player.press("c b1").contains("Both cords are in use. Put one back first.")
}

test "a caller's remark gives way to the reason for a refused move, which isn't counted" {
  var player = Player.open_practice(make_way, seed: 3)
  expect selection_row(player.press("b")) == "b Mr Bloom → Vicarage  “Whenever you have a moment.”"
  expect selection_row(player.press("3"))
    == "b Mr Bloom → Vicarage  This board has no such middle switch."
  screen = player.press("a1")
  expect selection_row(screen) == "a Mrs Abbott → Doctor  It's there already."
  expect heading_row(screen).contains("Moves 0")
}

test "while both cords are in use, no middle switch is offered to any other call" {
  var player = Player.open_practice(make_way, seed: 3)
  screen = player.press("a c e")
  expect choices_row(screen) == "[1] no cord  [2] no cord"
    and heading_row(screen).contains("Moves 2")
}

test "the arrows go round all the calls, and Tab round those that need the operator" {
  var player = Player.open_practice(make_way)
  for (keys, line) in [(up, 4), (down, 0), ("\t", 1), ("C \t", 1), ("\t", 2)] {
    _ = player.press(keys)
    expect player.desk().selected == line
  }
}

test "Tab after a move goes to the most pressing of the other calls" {
  var player = Player.open_practice(full_house)
  for (keys, line) in [("c \t", 1), ("b\t", 2), ("\t", 1), ("\t", 11), ("\t", 2)] {
    _ = player.press(keys)
    expect player.desk().selected == line
  }
}

test "putting a caller through is in the bulletin, and adds to the score and the streak" {
  var player = Player.begin_practice(early_turn, seed: 3, then_wait: 2s)
  screen = player.press("a1b3")
  expect bulletin_row(screen) == "You put Mr Bloom through to the Dairy. +15"
  expect heading_row(screen).contains("Score 15  Streak 1  Lost 0")
}
