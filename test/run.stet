// Types into the built program, PROGRAM, on a terminal of its own, and checks what it draws.
import exec
import tasks
import ./game { Game, down, program, up }

fn main() {
  practice()
  kill_and_come_back()
}

fn practice() {
  var game = Game.start("{program()} --practice")
  game.wait_for("Number, Please")
  game.press("\ra1b2")
  game.wait_for("Everyone is through")

  // The last shift has the largest board, and is above the first on the roster.
  game.press("q{up}\r")
  game.wait_for("The shift lasts 3:00.")
  game.press("\r")
  game.wait_for("☼")

  // Only one of these calls comes back off its cord.
  game.press("a b c d e f ")
  game.press("u".repeat(30))
  game.wait_for("Nothing to take back.")
  game.wait_for("Cord free")
  game.wait_for("drops in")

  // The terminal freezes.
  _ = tasks.sleep(3s)
  game.wait_for("Paused.")
  game.press("\r?")
  game.wait_for("Hint for")
  game.press("qqq")
  game.wait_for("Leave the shift?")
  game.press("yq")
  game.expect_exit(0)
}

// Each step is some keys and what they should show. The game is killed outright after the last.
fn play_until_killed(steps: [(Text, Text)]) {
  var game = Game.start("{program()} --seed 3 --logbook log")
  for (keys, text) in steps {
    game.press(keys)
    game.wait_for(text)
  }

  second = exec.run("{program()} --logbook log", exec.Start { error: :pipe })
  if second.code() != 1 or not second.error.contains("another game") {
    panic("a second game wasn't refused")
  }

  game.kill()
}

fn kill_and_come_back() {
  play_until_killed([("", "locked"), ("{down}{down}\ra b1e1a2", "★★★")])
  play_until_killed([("", "★★★"), (down.repeat(5) + "\r\ra ", "1:24")])
  play_until_killed([
    ("", "Paused."),
    ("", "Mrs Abbott drops in"),
    ("\ru", "[3] here"),
    ("qy", "take the shift"),
  ])
  play_until_killed([("", "take the shift")])
}
