import random
import ./board { Board, Shape }
import ./boards { hold, plug }
import ./bulletin { News }
import ./desk { Desk, SavedDesk }
import ./desks { fumble, fumble_on, hinted_desk }
import ./roster { Duty, duties }
import ./shift { SavedHint, SavedShift }
import ./shifts { early_turn, new_years_eve }

// A check that's too strict would keep a player's shift from being saved.
test "every moment of a real shift is possible" (seed: u64) {
  set_time_limit(120s)
  fumble(duties[each(early_turn..=new_years_eve)], seed, 4000, open => {
    expect is_possible(open.shift, open.saved().traffic)
  })
}

// Mrs Abbott, on line 0, is on hold, Col. Crabb on 2 is talking, and Miss Frost on 5 is waiting.
fn passes_after(change: fn(edit SavedShift)) -> Bool {
  open = hinted_desk()
  var saved: SavedDesk = open.saved()
  change(edit saved.shift)
  back = Desk.restore(open.shift.duty, saved) else panic("it didn't get as far as the audit")
  is_possible(back.shift, saved.traffic)
}

test "a call can't have more time or worth than its shift gives, or none" {
  expect passes_after(saved => saved.tickets[0].countdown = 200)
  expect not passes_after(saved => saved.tickets[0].countdown = 201)
  expect not passes_after(saved => saved.tickets[0].countdown = 0)
  expect passes_after(saved => saved.tickets[5].countdown = 260)
  expect not passes_after(saved => saved.tickets[5].countdown = 261)
  expect not passes_after(saved => saved.tickets[5].countdown = 0)
  expect not passes_after(saved => saved.tickets[2].talk_left = 0)
  expect not passes_after(saved => saved.tickets[2].talk_left = 36_000)
  expect not passes_after(saved => saved.tickets[5].is_urgent = true)
  expect not passes_after(saved => saved.tickets[5].worth = 20)
}

test "the counts and the score have to add up, and leave room to play on" {
  expect not passes_after(saved => saved.tally.score = 0)
  expect not passes_after(saved => saved.tally.score = Int.min_value())
  expect not passes_after(saved => saved.tally.moves = 1 << 56)
  expect not passes_after(saved => saved.ticks_worked = 1 << 56)
  expect not passes_after(saved => saved.tally.streak = 1)
  expect not passes_after(saved => saved.tally.urgent_lost = 1)
  expect not passes_after(saved => (saved.tally, saved.last_move) = (scoring.Tally {}, none))
}

test "the counts have to add up once the last move is taken back" {
  expect not passes_after(saved => saved.tally.connected = 1)
  expect passes_after(saved => (saved.tally.connected, saved.tally.moves) = (1, 2))
}

test "the board, the bulletin and the hint have to be ones that the shift could show" {
  expect not passes_after(saved => {
    saved.board =
      Board.new(Shape { switches: 2, middles: 2 }).with_caller(0, 1) else panic("it's free")
    saved.hint = none
    saved.last_move = none
  })

  expect not passes_after(saved => saved.news = News {
    outcome: :connected,
    from: 11,
    to: 1,
    points: 10,
  })

  expect not passes_after(saved => saved.hint = SavedHint {
    line: 0,
    moves: [plug(0, 0), hold(0), plug(0, 0)],
  })
}

type Number =
  | ticks_worked
  | score
  | moves
  | hints
  | connected
  | gave_up
  | dropped
  | urgent_lost
  | streak
  | worth
  | countdown
  | talk_left

fn set(edit saved: SavedShift, number: Number, line: Line, value: Size) {
  match number {
    :ticks_worked => saved.ticks_worked = value
    :score => saved.tally.score = -value
    :moves => saved.tally.moves = value
    :hints => (saved.tally.hints, saved.tally.score) = (value, -scoring.hint_cost * value)
    :connected => saved.tally.connected = value
    :gave_up => saved.tally.gave_up = value
    :dropped => saved.tally.dropped = value
    :urgent_lost => saved.tally.urgent_lost = value
    :streak => saved.tally.streak = value
    :worth => saved.tickets[line].worth = min(value, 1000)
    :countdown => saved.tickets[line].countdown = value
    :talk_left => saved.tickets[line].talk_left = value
  }
}

fn opened(duty: Duty, saved: SavedDesk) -> Desk? {
  back = try Desk.restore(duty, saved)
  if is_possible(back.shift, saved.traffic) { back } else { none }
}

// The values that a number is tried at, from the least.
const edge_values: List<Size> = List.filled_by(40, value => value) + [
  most_points,  // the most that one lost call may take off the score
  1 << 48,      // once the limit on a count. Play stops at the present one, which has its own test.
  1 << 56,      // the largest Size
]

// Gives a number the least, or the greatest, of those values with which the logbook still opens.
fn push_to_edge(duty: Duty, edit saved: SavedDesk, number: Number, line: Line, is_upward: Bool) {
  for value in if is_upward { edge_values.reversed() } else { edge_values } {
    var changed = saved
    set(edit changed.shift, number, line, value)
    if opened(duty, changed) is not none {
      saved = changed
      return
    }
  }
}

fn after_connecting_everyone(take open: Desk) -> Desk {
  open.resume()
  while open.shift.pressing_lines().first() is some(line) {
    for move in shortest_chain(open.shift.board, line).moves {
      open.act(:select(move.line))
      open.act(:send(move.target))
    }
  }

  open
}

fn after_dropping_two(take open: Desk) -> Desk {
  open.resume()
  for line in 0..max_lines {
    open.act(:select(line))
    open.act(:send(:cord))
  }

  while open.shift.board.count_at(:on_hold) > 0 { open.tick() }
  open
}

// A write is refused unless it would open, so play must never lead out of what the audit allows.
test "a shift that opens still does after any play, however it was changed by hand" (seed: u64) {
  set_time_limit(120s)
  (number, is_upward) = (each(Number.all), each(false, true))
  var rng = random.new(seed)
  duty = duties[rng.between(early_turn, new_years_eve)]
  var saved = Desk.open(Shift.open(duty), seed).saved()
  fumble(duty, seed, rng.below(200), open => saved = open.saved())
  saved.shift.hint = none
  line = saved.shift.board.calls.find_where(call => call?.place == :waiting) else 0
  for _ in 0..rng.below(3) {
    push_to_edge(duty, edit saved, Number.all[rng.below(Number.all.size)], line, rng.below(2) == 0)
  }

  push_to_edge(duty, edit saved, number, line, is_upward)
  start = opened(duty, saved) else panic("it doesn't open")
  fumble_on(start, seed, 200, open => { expect opened(duty, open.saved()) is not none })
  for end in [after_connecting_everyone(start), after_dropping_two(start)] {
    expect end.shift.is_over() or opened(duty, end.saved()) is not none
  }
}

test "the largest count that play can reach still opens" {
  var moves: Size = max_count - 1
  scoring.count_up(edit moves)
  expect passes_after(saved => saved.tally.moves = moves)
  expect not passes_after(saved => saved.tally.moves = moves + 1)
}

fn loss(line: Line) -> News {
  News { outcome: :lost(:gave_up), from: line, to: 1, points: 20 }
}

test "a bulletin of several calls has only losses, and each line once" {
  (earlier, passes) =
    each((loss(1), true), (loss(8), false), (News { ..loss(1), outcome: :connected }, false))
  var saved = hinted_desk().saved()
  (saved.shift.earlier_news, saved.shift.news) = ([earlier], loss(8))
  expect (opened(duties[early_turn], saved) is not none) == passes
}

test "a bulletin has each line once, even if a call that was put in it by hand is then lost" {
  var saved = hinted_desk().saved()
  (saved.shift.hint, saved.shift.tickets[5].countdown) = (none, 1)
  saved.shift.news = News { ..loss(5), tick: saved.shift.ticks_worked }
  var open = opened(duties[early_turn], saved) else panic("it doesn't open")
  open.resume()
  open.tick()
  expect open.shift.tally.gave_up == 1 and opened(duties[early_turn], open.saved()) is not none
}
