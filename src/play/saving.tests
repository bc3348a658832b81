// What's offered for saving, and how it comes back. src/launches.tests tests the file itself.
import random
import ../app { Command }
import ../autosave { SaveStatus }
import ../keys_and_rows { down, up }
import ../logbook { Logbook }
import ../shifts { early_turn, hold_the_line, new_years_eve }
import ./player { Player, keys_in_hint, random_move }

test "s is offered, and asks to save, only in a pause that can be seen, outside practice" {
  keys = each("", "a0", "?", "q", "pr", "ry", "qy", "qy{up}\r", "p", "\x1b")
  is_practice = each(false, true)
  var player = if is_practice {
    Player.begin_practice(new_years_eve, seed: 3, then_wait: 2s)
  } else {
    Player.begin_early_turn_with_logbook()
  }

  before = player.press(keys)
  is_offered = keys is "p" | "\x1b" and not is_practice
  expect before.contains("s save and quit") == is_offered
  expect player.press("s") == before and player.state.take_save_request() == is_offered

  player.session.resize((60, 20))
  _ = player.press("s")
  expect not player.state.take_save_request()
}

test "a lesson isn't kept, nor a shift that hasn't begun, or that was left or restarted" {
  var player = Player.begin_early_turn_with_logbook()
  (keys, is_kept) =
    each(("", true), ("q", true), ("qy", false), ("ry", false), ("qy{up}\ra2", false))
  _ = player.press(keys)
  expect player.logbook_text().contains("unfinished") == is_kept
}

test "a shift that comes back shows what a paused one does, whatever is pressed next" (seed: Int) {
  set_time_limit(120s)
  var stayed = Player.begin_early_turn_with_logbook(), rng = random.new(seed)
  for _ in 0..rng.below(6) {
    for _ in 0..rng.below(60) { stayed.state.tick() }
    _ = stayed.press(random_move(edit rng) + ["", "", "\t", "?", "u"][rng.below(5)])
  }

  var returned = Player.with_logbook(Logbook.decode(stayed.logbook_text()), seed: 99)
  expect returned.screen() == stayed.press("p") and returned.press("\r") == stayed.press("\r")
  for _ in 0..5 {
    keys = ["", "\t", "?", "x", "u"][rng.below(5)] + random_move(edit rng)
    expect returned.press(keys) == stayed.press(keys)
    for _ in 0..60 {
      returned.state.tick()
      stayed.state.tick()
    }
  }
}

const digits = ascii_set("0123456789")

test "with any one number changed, a logbook is refused or can be played and saved" {
  set_time_limit(120s)
  var first = Player.begin_early_turn_with_logbook()
  for _ in 0..300 { first.state.tick() }
  _ = first.press("a ?4")
  whole = first.logbook_text()
  number = each("-1", "0", "2", "3", "11", "1000", "{1 << 56}", "{Int.max_value()}")
  for at in 1..whole.size {
    if not whole[at].is_digit() or whole[at - 1].is_digit() { continue }
    changed = whole[..at] + number + whole[whole.skip(at, digits)..]
    var player = Player.with_logbook(Logbook.decode(changed) catch _ { continue })
    var undone = copy player.state
    for command in [Command.confirm, :act(:undo)] { undone.handle(command) }
    expect undone.logbook() is some(kept) and Logbook.decode(kept.encode()).career == undone.career

    _ = player.press(keys_in_hint(player.press("\r")) + "\t?x")
    for _ in 0..20 { player.state.tick() }
    expect Logbook.decode(player.logbook_text()).career == player.state.career
  }
}

// Returns the column and the row of each "Not saved" on the screen.
fn warnings(screen: Str) -> List<(Int, Int)> {
  var places = List<(Int, Int)>()
  for row, line in screen.lines() {
    if line.cut_text("Not saved") is (before, some(_)) { places.push((before.char_count(), row)) }
  }

  places
}

test "a failed write is warned of on the roster, a pause and a report, and a lock that failed on every screen" {
  var player = Player.with_stars([hold_the_line])
  player.save_status = each(SaveStatus.all)
  on_roster = (35, 4)
  in_heading = (18, 0)
  beside_keys = (71, 23)
  for (keys, place) in [
    ("", on_roster),
    ("\r", in_heading),                            // a lesson
    ("a1b2", beside_keys),                         // its report
    ("q{down.repeat(early_turn)}\r", in_heading),  // a briefing
    ("\r", in_heading),                            // a timed shift
    ("p", beside_keys),                            // a pause
    ("q", in_heading),                             // a question
  ] {
    is_warned =
      player.save_status is :locked_out or (player.save_status is :failing and place != in_heading)
    expect warnings(player.press(keys)) == if is_warned { [place] } else { [] }
  }
}
