// Asking for a hint, following it and putting it away.
import random
import ../keys_and_rows { advice_row, keys_row }
import ../shifts { early_turn, full_house, hold_the_line, influenza, leapfrog }
import ../town
import ./player { Player, keys_in_hint }
import ./tangles { player_facing, worst_tangles }

test "the hint shows the whole chain, and the keys for its next move" {
  var player = Player.open_practice(hold_the_line)
  screen = player.press("?")
  expect screen.contains("Hint for b Mr Bloom:  a→park b→1 e→1 a→2")
  expect screen.contains("a then Space makes the next move")
  expect player.press("a ").contains("Hint for b Mr Bloom:  b→1 e→1 a→2")
  expect not player.press("x").contains("Hint for")
}

test "after any fumbling, typing what the hint shows puts its caller through" (seed: Int) {
  var rng = random.new(seed)
  var player = Player.open_practice(each(hold_the_line, leapfrog, full_house))
  for _ in 0..rng.below(60) {
    _ = player.press("{town.letter(rng.below(12))}{Char("123  "[rng.below(5)])}")
  }

  keys = keys_in_hint(player.press("?"))
  expect (player.desk().shift.hint is none) == player.desk().shift.is_over()
  shown = player.desk().shift.hint else return
  _ = player.press(keys)
  end = player.desk().shift.board
  expect end.is_connected(shown.line) and end.count_at(:on_hold) == 0
}

test "a whole shift can be worked by hints alone, and goes on the roster" {
  var player = Player.begin_practice(influenza)
  while not player.desk().shift.is_over() {
    _ = player.wait(2s)
    _ = player.press(keys_in_hint(player.press("?")))
  }

  tally = player.desk().shift.tally
  expect player.screen().contains("★★☆  The Postmistress")
  expect tally.lost() == 0 and tally.connected == tally.hints
  expect player.screen().contains("For three stars, lose no calls")
    and player.press("q").contains("★★☆  {tally.score} points")
}

test "a long hint is shown whole, and can be typed slowly with both cords a tick from dropping" {
  tangle = worst_tangles[each(0..worst_tangles.size)]
  var player = player_facing(tangle)
  _ = player.wait(9900ms)
  screen = player.press("{town.letter(tangle.caller.0)}?")
  keys = keys_in_hint(screen)
  expect screen.count("DROPS IN 1s") == 2 and keys.size == 2 * tangle.hint_size
  for done in 0..keys.size by 2 {
    (call, target) = (keys[done..done + 1], keys[done + 1..done + 2].replace(" ", "Space"))
    expect keys_in_hint(player.screen()) == keys[done..]
    expect player.screen().contains("{call} then {target} makes the next move")
    for key in keys[done..done + 2].chars {
      _ = player.wait(500ms)
      _ = player.press("{key}")
    }
  }

  expect player.wait(1s).count("Cord free") == 2
  end = player.desk().shift
  expect end.board.is_connected(tangle.caller.0) and end.tally.lost() == 0
  expect tangle.conversations.all(
    ((from, to, _)) => end.board.is_connected(from) and end.board.calls[from]?.to == to
  )
}

test "calls that are a tick from dropping do drop on the next tick, once a hint is put away" {
  var player = player_facing(worst_tangles[0])
  _ = player.wait(9900ms)
  _ = player.press("?x")
  expect player.desk().shift.tally.dropped == 0
  _ = player.wait(100ms)
  expect player.desk().shift.tally.dropped == 2
}

test "a held ? buys one hint, and x puts it away" {
  var player = Player.begin_practice(early_turn, seed: 3)
  hinted = player.press("a ?")
  expect ["Mrs Abbott:  a→1", "Clock stopped", "Score -15"].all(part => hinted.contains(part))
  key = each("?", "/")
  for _ in 1..30 {
    player.session.advance(33ms)
    expect player.press(key) == hinted
  }

  expect advice_row(hinted) == "Hint for a Mrs Abbott:  a→1 (x hides it)"
  expect keys_row(hinted) == "a then 1 makes the next move  x put the hint away"
  expect not player.press(each("x", "X")).contains("Hint for")
  running = player.wait(1s)
  expect running.contains("1:29") and player.press("x") == running
  expect player.press("?").contains("Score -30")
}

test "a held ? counts as one hint in a lesson" {
  var player = Player.open_practice(hold_the_line, seed: 3)
  expect player.press("?".repeat(30) + "a b1e1a2")
    .contains("★★☆  Everyone is through, in 4 moves, with 1 hint.")
}

test "a ? or an x that has nothing to do leaves a refused move's reason on the screen" {
  var player = Player.open_practice(hold_the_line, seed: 3)
  (before, key) = each(("?b1", "?"), ("b1", "x"))
  refused = player.press(before)
  expect refused.contains("is on a link that it needs") and player.press(key) == refused
}
