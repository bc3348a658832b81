// Taking a move back with u.
import ../keys_and_rows { down, keys_row, selection_row, up }
import ../logbook { Logbook }
import ../shifts { early_turn, full_house, hold_the_line, leapfrog, make_way }
import ../town
import ./player { Player, keys_in_hint }

const nothing_to_take_back = "Nothing to take back."

// Says whether a caller is through a middle switch, by the letter and the number on the screen.
fn Player.is_through(self, letter: Char, middle: Int) -> Bool {
  town.line_for_letter(letter) is some(line)
    and @desk().shift.board.place_of(line) == :through(middle - 1)
}

test "a slip that's taken back doesn't cost the third star, and the row of keys is whole" {
  var player = Player.open_practice(make_way, seed: 3)
  screen = player.press("u")
  expect selection_row(screen) == nothing_to_take_back and screen.contains("Moves 0")
  for key in "e2ua2b".chars {
    shown = player.press("{key}")
    expect keys_row(shown)
      == "a-f select  Tab lamps  1-2 plug  Space park  ? hint  u undo  r retry  q roster"
    expect not shown.contains(nothing_to_take_back)
    if key == 'u' {
      expect player.is_through('e', 1) and shown.contains("Moves 0")
    }
  }

  expect player.press("1").contains("★★★  Everyone is through, in 2 moves")
}

test "a held u takes back just one move" {
  var player = Player.open_practice(make_way, seed: 3)
  screen = player.press("e2a2" + "u".repeat(30))
  expect player.is_through('a', 1) and player.is_through('e', 2) and screen.contains("Moves 1")
  expect selection_row(screen) == "a Mrs Abbott → Doctor  {nothing_to_take_back}"
}

test "a refused move and a selection make no difference to u, which selects its call" {
  var player = Player.open_practice(hold_the_line, seed: 3)
  expect player.press("c b1").contains("is on a link that it needs")
  screen = player.press("eU")
  expect player.is_through('c', 2) and selection_row(screen) == "c Col. Crabb → Station"
  expect screen.count("Cord free") == 2 and screen.contains("Moves 0")
}

test "u can put a call back on the second cord" {
  var player = Player.open_practice(leapfrog, seed: 3)
  screen = player.press("d c1g g2u")
  expect ["Daisy is holding", "Lady Grey is holding", "Moves 3"].all(part => screen.contains(part))
  expect player.press("d2h2g1b2").contains("★★★  Everyone is through, in 7 moves")
}

test "u puts a hint away, and the hint still counts" {
  var player = Player.open_practice(hold_the_line, seed: 3)
  expect keys_in_hint(player.press("?a ")) == "b1e1a2"
  screen = player.press("u")
  expect player.is_through('a', 1)
    and not screen.contains("Hint for")
    and screen.contains("Moves 0")
  expect player.press("a b1e1a2").contains("★★☆  Everyone is through, in 4 moves, with 1 hint.")
}

test "u gives a call the whole countdown on its cord, and costs no points and no time" {
  var player = Player.begin_practice(early_turn, seed: 3)
  _ = player.press("a ")
  _ = player.wait(3s)
  _ = player.press("1")
  _ = player.wait(2s)
  screen = player.press("u")
  expect ["Mrs Abbott drops in 20s", "1:25", "Score 0"].all(part => screen.contains(part))
  expect keys_row(screen) == "a-i select  Tab lamps  1-3 plug  Space park  ? hint  u undo  p pause"
}

test "a move can be taken back after a pause or a question, but not after starting again" {
  var player = Player.begin_practice(early_turn, seed: 3)
  stopped = player.press("a1" + each("p", "q", "r"))
  expect player.press("u") == stopped and player.is_through('a', 1)
  _ = player.press("\ru")
  expect player.is_through('a', 3)
  expect selection_row(player.press("a1ry\ru")) == nothing_to_take_back
}

test "u doesn't bring back a call that has dropped, or its points" {
  var player = Player.begin_practice(early_turn, seed: 3)
  _ = player.press("a ")
  expect player.wait(20s).contains("dropped, after too long on hold. -40")
  before = player.desk().shift
  screen = player.press("u")
  expect selection_row(screen) == nothing_to_take_back and screen.contains("Score -40")
  expect player.desk().shift == before and before.board.calls[0] is none
}

test "u doesn't cut off a caller who was just put through, or reach past that to an earlier move" {
  var player = Player.open_practice(hold_the_line, seed: 3)
  _ = player.press("a b1c?")
  before = player.desk().shift
  expect selection_row(player.press("uu"))
    == "c Col. Crabb → Station  Taking that back would cut off Mr Bloom (b)."
  expect player.desk().shift == before and before.hint is not none
}

test "u does nothing on the roster, a briefing or a report" {
  var player = Player.practice()
  before = player.press(each("", "{up}\r", "{down}{down}\ra b1e1a2"))
  expect player.press("u") == before and not player.press("\r").contains(nothing_to_take_back)
}

test "a u that's refused doesn't lose Tab's place" {
  var player = Player.open_practice(full_house)
  _ = player.press("c d ub\t\t")
  expect player.desk().selected == 1 and player.press("u").contains(nothing_to_take_back)
  _ = player.press("\t")
  expect player.desk().selected == 11
}

test "u does the same in a shift that has come back as in one that was paused" {
  var stayed = Player.begin_early_turn_with_logbook()
  _ = stayed.press(each("", "u", "a1", "a ", "a 1", "a1u", "a1uu") + "p")
  var returned = Player.with_logbook(Logbook.decode(stayed.logbook_text()), seed: 99)
  for key in ["\r", "u", "u"] { expect returned.press(key) == stayed.press(key) }
}
