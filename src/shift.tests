import ./boards { hold, plug }
import ./roster { duties }
import ./shifts { hold_the_line, leapfrog, make_way, number_please }

fn after_moves(duty: Duty, moves: [Move]) -> Shift {
  var current = Shift.open(duty)
  for move in moves {
    if current.make(move) is some(why) { panic("{move}: {why}") }
  }

  current
}

test "each lesson takes the moves that it was designed for, and none is over before it begins" {
  lessons = duties.filter(duty => duty.kind is :lesson(_)).map(duty => Shift.open(duty))
  expect lessons.map(lesson => lesson.par) == [2, 2, 4, 7, 6]
  expect lessons.all(lesson => not lesson.is_over())
}

test "a lesson isn't over until the call on hold is put back" {
  moves = [hold(0), plug(1, 0), plug(4, 0), plug(0, 1)]
  expect not after_moves(duties[hold_the_line], moves[..3]).is_over()
  expect after_moves(duties[hold_the_line], moves).is_over()
}

test "a lesson's stars go by the number of moves" {
  solution: List<Move> = [plug(0, 1), plug(1, 0)]
  dither: List<Move> = [plug(4, 1), plug(4, 0)]
  expect after_moves(duties[make_way], solution).stars() == 3
  expect after_moves(duties[make_way], dither + solution).stars() == 2
  expect after_moves(duties[make_way], dither + dither + solution).stars() == 1
}

test "a move that's refused isn't counted" {
  var current = Shift.open(duties[make_way])
  expect current.make(plug(1, 0)) == :blocked(0) and current.tally.moves == 0
}

test "a hint shortens as it's followed, and costs the third star" {
  var current = Shift.open(duties[leapfrog])
  current.ask_for_hint(1)
  moves = current.hint?.chain.moves else panic("no hint")
  for done, move in moves {
    expect current.hint?.chain.moves == copy moves[done..]
    expect current.make(move) is none
  }

  expect current.hint is none and current.is_over() and current.stars() == 2
}

test "a hint outlasts a refused move, but not a different one" {
  var current = Shift.open(duties[make_way])
  current.ask_for_hint(1)
  expect current.make(plug(1, 0)) is not none and current.hint is not none
  expect current.make(hold(4)) is none and current.hint is none
}

// Mrs Abbott has just rung the Station, and will talk for 30 seconds.
fn timed_shift() -> Shift {
  pace = Pace {
    length: 60,
    patience: 20,
    hold_limit: 10,
    lamp_gap: 5,
    max_waiting: 3,
    longest_chain: 4,
    tangle_percent: 0,
    urgent_percent: 0,
  }

  shape = Shape { switches: 3, middles: 2 }
  var current = Shift.open(Duty { title: "", briefing: "", shape, kind: :timed(pace) })
  current.offer(Request { from: 0, to: 2, talk_ticks: 300 }, 1)
  current
}

// Returns how many ticks pass before a call leaves the board.
fn Shift.ticks_until_gone(edit self, line: Line) -> Int {
  start = @ticks_worked
  for _ in 0..1000 {
    if @board.calls[line] is not none { @tick() }
  }

  @ticks_worked - start
}

test "a caller who isn't answered gives up when the countdown ends" {
  var current = timed_shift()
  expect current.seconds_to_spare(0) == 20 and current.ticks_until_gone(0) == 200
  expect current.bulletin.news
    == [News { outcome: :lost(:gave_up), from: 0, to: 2, points: 20, tick: 200 }]
  expect current.tally == Tally { score: -20, gave_up: 1 }
}

test "patience depends on the caller, the urgency and the tangle" {
  var current = timed_shift()
  current.offer(Request { from: 1, to: 1, talk_ticks: 1 }, 1)
  current.offer(Request { from: 2, to: 3, talk_ticks: 1 }, 1)
  current.offer(Request { from: 3, to: 4, talk_ticks: 1 }, 4)
  current.offer(Request { from: 4, to: 0, talk_ticks: 1, is_urgent: true }, 2)
  expect [1, 2, 3, 4].filter_map(line => current.seconds_to_spare(line)) == [30, 12, 26, 14]
  expect current.pressing_lines() == [4, 2, 0, 3, 1]
}

test "a call scores once, however often it's moved, and hanging up is no loss" {
  var current = timed_shift()
  for move in [plug(0, 0), plug(0, 1), hold(0), plug(0, 0)] { expect current.make(move) is none }
  expect current.ticks_until_gone(0) == 300
  expect current.tally == Tally { score: 10, moves: 4, connected: 1, streak: 1 }
}

test "a call on hold drops when its countdown ends, even if the talk was nearly over" {
  var current = timed_shift()
  _ = current.make(plug(0, 0))
  for _ in 0..299 { current.tick() }
  _ = current.make(hold(0))
  expect current.seconds_to_spare(0) == 10 and current.ticks_until_gone(0) == 100
  expect current.bulletin.news is [only]
    and only.outcome == :lost(:dropped)
    and current.tally.dropped == 1
}

test "no time passes in a lesson or during a hint" {
  var lesson = Shift.open(duties[make_way]), hinted = timed_shift()
  hinted.ask_for_hint(0)
  expect lesson.ticks_until_gone(1) == 0 and hinted.ticks_until_gone(0) == 0
  hinted.dismiss_hint()
  expect hinted.ticks_until_gone(0) == 200
}

test "closing time waits for the last caller, and cuts nobody off" {
  var current = timed_shift()
  for _ in 0..599 { current.tick() }
  current.offer(Request { from: 0, to: 2, talk_ticks: 300 }, 1)
  for _ in 0..50 { current.tick() }
  expect current.seconds_to_closing() == 0 and not current.is_over()
  _ = current.make(plug(0, 0))
  expect current.is_over() and current.ticks_until_gone(0) == 0 and current.board.is_connected(0)
}

test "a move that's taken back leaves a lesson as it was" {
  var current = after_moves(duties[make_way], [each(plug(4, 1), hold(4))])
  expect current.undo() == 4 and current == Shift.open(duties[make_way])
}

test "only the last move can be taken back, until there's another" {
  var current = after_moves(duties[make_way], [plug(4, 1), plug(0, 1)])
  expect current.undo() == 0
  once = current
  expect current.undo() is none and current == once
  expect current.make(hold(2)) is none and current.undo() == 2 and current == once
}

test "a caller who has been put through isn't sent back to wait" {
  var current = timed_shift()
  _ = current.make(plug(0, 0))
  before = current
  expect current.undo() is none and current == before
}

test "a call that goes back on a cord has the whole countdown, and no clock is wound back" {
  var current = timed_shift()
  for move in [plug(0, 0), hold(0), plug(0, 1)] {
    _ = current.make(move)
    for _ in 0..30 { current.tick() }
  }

  expect current.undo() == 0 and current.ticks_worked == 90 and current.tickets[0].talk_left == 240
  expect current.tally == Tally { score: 10, moves: 2, connected: 1, streak: 1 }
  expect current.ticks_until_gone(0) == 100
}

test "a move isn't taken back once its call has ended, even if the line has a new caller" {
  var current = timed_shift()
  for move in [plug(0, 0), each(plug(0, 1), hold(0))] { _ = current.make(move) }
  _ = current.ticks_until_gone(0)
  current.offer(Request { from: 0, to: 2, talk_ticks: 300 }, 1)
  before = current
  expect current.undo() is none and current == before
}

test "taking a move back puts away a hint, even one that starts with the way back" {
  var current = after_moves(duties[number_please], [plug(0, 0), hold(0)])
  current.ask_for_hint(1)
  expect current.hint?.chain.moves == [plug(0, 0), plug(1, 1)]
  expect current.undo() == 0 and current.hint is none and current.tally.hints == 1
}

test "a saved shift can't have last moved a caller who is still waiting" {
  current = timed_shift()
  var saved = current.saved()
  saved.tally.moves = 1
  saved.last_move = LastMove { line: 0, origin: :through(0) }
  expect Shift.restore(current.duty, saved) is none
}
