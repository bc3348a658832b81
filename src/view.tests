import random
import ./board { Target }
import ./keys_and_rows { down, up }
import ./logbook { Logbook }
import ./play/player { Player, keys_in_hint, random_move }
import ./roster
import ./shifts { full_house, hold_the_line, make_way, new_years_eve, number_please }

test "the desk says who is in the way, and why a move was refused" {
  var player = Player.open_practice(hold_the_line)
  expect player.press("1").contains("Press a letter")
  expect player.press("b").contains("[1] blocked by a  [2] blocked by c")
  expect player.press("1").contains("Mrs Abbott (a) is on a link that it needs.")
  expect player.press(" ").contains("Only a call that's through can be parked.")
  expect player.press("a ").contains("Cord a Mrs Abbott is holding")
  expect player.press("c b1").contains("Both cords are in use. Put one back first.")
}

test "the arrows go round all the calls, and Tab round those that need the operator" {
  var player = Player.open_practice(make_way)
  for (keys, line) in [(up, 4), (down, 0), ("\t", 1), ("C \t", 1), ("\t", 2)] {
    _ = player.press(keys)
    expect player.desk().selected == line
  }
}

test "Tab after a move goes to the most pressing of the other calls" {
  var player = Player.open_practice(full_house)
  for (keys, line) in [("c \t", 1), ("b\t", 2), ("\t", 1), ("\t", 11), ("\t", 2)] {
    _ = player.press(keys)
    expect player.desk().selected == line
  }
}

test "each letter selects its own line, each digit is its own switch, and no other key but u moves a call" {
  for line, letter in "abcdefghijkl".char_list() {
    expect command_for(:char(letter)) == :act(:select(line))
  }

  for code in 0..256 {
    key = Char(u8(code))
    expect (command_for(:char(key)) == :act(:undo)) == (key is 'u' | 'U')
    target: Target? = if command_for(:char(key)) is some(:act(:send(sent))) { sent } else { none }
    expect target == match key {
      ' ' => :cord
      '1' => :middle(0)
      '2' => :middle(1)
      '3' => :middle(2)
      '4' => :middle(3)
      else => none
    }
  }
}

test "every briefing fits on the desk" {
  index = each(0..roster.duties.size)
  var player = Player.open_practice(index)
  expect player.screen().words().list().join(" ").contains(roster.duties[index].briefing)
}

test "a terminal that's too small says so, and takes no moves" {
  var player = Player.open_practice(number_please)
  player.session.resize(each((79, 24), (80, 23), (40, 5)))
  expect player.screen().contains("needs a terminal of 80 by 24")
  _ = player.press("a1")
  expect player.desk().shift.tally.moves == 0
}

test "any keys, at any size, leave the game standing" (choices: List<u8>, size: (u8, u8)) {
  var player = Player.open_practice(choices.size % roster.duties.size)
  player.session.resize((70 + size.0 % 70, 20 + size.1 % 30))
  keys = [
    "\r",
    "\t",
    "\x1b",
    " ",
    "?",
    "p",
    "q",
    "r",
    "u",
    "x",
    "y",
    up,
    down,
    "a",
    "b",
    "c",
    "l",
    "z",
    "0",
    "1",
    "2",
    "4",
    "9",
    "é",
  ]
  for choice in choices.first_items(40) {
    player.session.advance(100ms)
    expect not player.press(keys[choice % keys.size]).is_blank()
  }
}

test "a shift that comes back shows what a paused one does, whatever is pressed next" (seed: Int) {
  set_time_limit(120s)
  var stayed = Player.begin_early_turn_with_logbook(), rng = random.new(seed)
  for _ in 0..rng.below(6) {
    for _ in 0..rng.below(60) { stayed.state.tick() }
    _ = stayed.press(random_move(edit rng) + ["", "", "\t", "?", "u"][rng.below(5)])
  }

  var returned = Player.with_logbook(Logbook.decode(stayed.logbook_text()), seed: 99)
  expect returned.screen() == stayed.press("p") and returned.press("\r") == stayed.press("\r")
  for _ in 0..5 {
    keys = ["", "\t", "?", "x", "u"][rng.below(5)] + random_move(edit rng)
    expect returned.press(keys) == stayed.press(keys)
    for _ in 0..60 {
      returned.state.tick()
      stayed.state.tick()
    }
  }
}

test "a lesson isn't kept, nor a shift that hasn't begun, or that was left or restarted" {
  var player = Player.begin_early_turn_with_logbook()
  (keys, is_kept) =
    each(("", true), ("q", true), ("qy", false), ("ry", false), ("qy{up}\ra2", false))
  _ = player.press(keys)
  expect player.logbook_text().contains("unfinished") == is_kept
}

const digits = ascii_set("0123456789")

test "with any one number changed, a logbook is refused or can be played and saved" {
  set_time_limit(120s)
  var first = Player.begin_early_turn_with_logbook()
  for _ in 0..300 { first.state.tick() }
  _ = first.press("a ?4")
  whole = first.logbook_text()
  number = each("-1", "0", "2", "3", "11", "1000", "{1 << 56}", "{Int.max_value()}")
  for at in 1..whole.size {
    if not whole[at].is_digit() or whole[at - 1].is_digit() { continue }
    changed = whole[..at] + number + whole[whole.skip(at, digits)..]
    var player = Player.with_logbook(Logbook.decode(changed) catch _ { continue })
    var undone = copy player.state
    for command in [Command.confirm, :act(:undo)] { undone.handle(command) }
    expect undone.logbook() is some(kept) and Logbook.decode(kept.encode()).career == undone.career

    _ = player.press(keys_in_hint(player.press("\r")) + "\t?x")
    for _ in 0..20 { player.state.tick() }
    expect Logbook.decode(player.logbook_text()).career == player.state.career
  }
}

test "s is offered, and asks to save, only in a pause that can be seen, outside practice" {
  keys = each("", "a0", "?", "q", "pr", "ry", "qy", "qy{up}\r", "p", "\x1b")
  is_practice = each(false, true)
  var player = if is_practice {
    Player.begin_practice(new_years_eve, seed: 3, then_wait: 2s)
  } else {
    Player.begin_early_turn_with_logbook()
  }

  before = player.press(keys)
  is_offered = keys is "p" | "\x1b" and not is_practice
  expect before.contains("s save and quit") == is_offered
  expect player.press("s") == before and player.state.take_save_request() == is_offered

  player.session.resize((60, 20))
  _ = player.press("s")
  expect not player.state.take_save_request()
}
