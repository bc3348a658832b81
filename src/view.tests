// Which key is which, and what the terminal's size allows. Each other subject has a file in play/.
import ./board { Target }
import ./keys_and_rows { down, up }
import ./play/player { Player }
import ./roster
import ./shifts { number_please }

test "each letter selects its own line, each digit is its own switch, and no other key but u moves a call" {
  for line, letter in "abcdefghijkl".char_list() {
    expect command_for(:char(letter)) == :act(:select(line))
  }

  for code in 0..256 {
    key = Char(u8(code))
    expect (command_for(:char(key)) == :act(:undo)) == (key is 'u' | 'U')
    target: Target? = if command_for(:char(key)) is some(:act(:send(sent))) { sent } else { none }
    expect target == match key {
      ' ' => :cord
      '1' => :middle(0)
      '2' => :middle(1)
      '3' => :middle(2)
      '4' => :middle(3)
      else => none
    }
  }
}

test "every briefing fits on the desk" {
  index = each(0..roster.duties.size)
  var player = Player.open_practice(index)
  expect player.screen().words().list().join(" ").contains(roster.duties[index].briefing)
}

test "a terminal that's too small says so, and takes no moves" {
  var player = Player.open_practice(number_please)
  player.session.resize(each((79, 24), (80, 23), (40, 5)))
  expect player.screen().contains("needs a terminal of 80 by 24")
  _ = player.press("a1")
  expect player.desk().shift.tally.moves == 0
}

test "any keys, at any size, leave the game standing" (choices: List<u8>, size: (u8, u8)) {
  var player = Player.open_practice(choices.size % roster.duties.size)
  player.session.resize((70 + size.0 % 70, 20 + size.1 % 30))
  keys = [
    "\r",
    "\t",
    "\x1b",
    " ",
    "?",
    "p",
    "q",
    "r",
    "u",
    "x",
    "y",
    up,
    down,
    "a",
    "b",
    "c",
    "l",
    "z",
    "0",
    "1",
    "2",
    "4",
    "9",
    "é",
  ]
  for choice in choices.first_items(40) {
    player.session.advance(100ms)
    expect not player.press(keys[choice % keys.size]).is_blank()
  }
}
