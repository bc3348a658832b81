// A Session runs the view with no terminal.
import random
import ./roster

const up = "\x1b[A"
const down = "\x1b[B"

type Player { state: App, session: ui.Session }

fn Player.new() -> Player {
  var player = Player { state: App.new(), session: ui.Session.new((80, 24)) }
  _ = player.screen()
  player
}

// Chooses a shift on the roster, and takes it.
fn Player.on_duty(index: Size) -> Player {
  var player = Player.new()
  _ = player.press(down.repeat(index) + "\r")
  player
}

fn Player.screen(edit self) -> Text {
  @session.render((edit provider) => with ui.View = edit provider { show(edit @state) }).text()
}

fn Player.press(edit self, keys: Str) -> Text {
  @session.send_keys(keys)
  @screen()
}

fn Player.desk(self) -> app.Desk { @state.desk else panic("the roster is showing") }

test "the roster lists every shift, and q quits from it" {
  var player = Player.new()
  screen = player.screen()
  expect roster.duties.all(duty => screen.contains(duty.title))
  _ = player.press(up)
  expect player.state.duty_index == roster.duties.size - 1
  _ = player.press("q")
  expect player.session.has_quit()
}

test "a lesson is won with single keys, and Enter goes on to the next" {
  var player = Player.on_duty(0)
  expect player.press("\ra1b2").contains("★★★  Everyone is through, in 2 moves")
  expect player.press("\r").contains("Make Way")
  expect player.press("q").contains("★★★") and not player.session.has_quit()
}

test "the roster keeps the best result" {
  var player = Player.on_duty(0)
  expect player.press("a1b2ra121b2").contains("★★☆")
  expect player.press("q").contains("★★★")
}

test "the desk says who is in the way, and why a move was refused" {
  var player = Player.on_duty(2)
  expect player.press("1").contains("Press a letter")
  expect player.press("b").contains("[1] blocked by a  [2] blocked by c")
  expect player.press("1").contains("Mrs Abbott (a) is on a link that it needs.")
  expect player.press(" ").contains("Only a call that's through can be parked.")
  expect player.press("a ").contains("Cord a Mrs Abbott is holding")
  expect player.press("c b1").contains("Both cords are in use. Put one back first.")
}

test "the arrows go round all the calls, and Tab round those that need the operator" {
  var player = Player.on_duty(1)
  for (keys, line) in [(up, 4), (down, 0), ("\t", 1), ("C \t", 1), ("\t", 2)] {
    _ = player.press(keys)
    expect player.desk().selected == line
  }
}

test "every briefing fits on the desk" {
  index = each(0..roster.duties.size)
  var player = Player.on_duty(index)
  expect player.screen().words().list().join(" ").contains(roster.duties[index].briefing)
}

test "a terminal that's too small says so, and takes no moves" {
  var player = Player.on_duty(0)
  player.session.resize(each((79, 24), (80, 23), (40, 5)))
  expect player.screen().contains("needs a terminal of 80 by 24")
  _ = player.press("a1")
  expect player.desk().shift.tally.moves == 0
}

// Reads the hint off the screen, and returns the keys that it says to press.
fn keys_in_hint(screen: Str) -> Text {
  var keys = ""
  for word in screen.words() {
    if word.cut_text("→") is (call, some(target)) and not call.is_empty() {
      keys.add(call + if target == "park" { " " } else { target })
    }
  }

  keys
}

test "the hint shows the whole chain, and the keys for its next move" {
  var player = Player.on_duty(2)
  screen = player.press("?")
  expect screen.contains("Hint for b Mr Bloom:  a→park b→1 e→1 a→2")
  expect screen.contains("a and then  Space is the next move.")
  expect player.press("a ").contains("Hint for b Mr Bloom:  b→1 e→1 a→2")
  expect not player.press("?").contains("Hint for")
}

test "after any fumbling, typing what the hint shows puts its caller through" (seed: Int) {
  var rng = random.new(seed), player = Player.on_duty(each(2, 3, 4))
  for _ in 0..rng.below(60) {
    _ = player.press("{town.letter(rng.below(12))}{Char("123  "[rng.below(5)])}")
  }

  keys = keys_in_hint(player.press("?"))
  shown = player.desk().shift.hint else {
    expect player.desk().shift.is_over()
    return
  }

  _ = player.press(keys)
  end = player.desk().shift.board
  expect end.is_connected(shown.line) and end.count_at(:on_hold) == 0
}
