import ./board { Shape }
import ./boards { fewest_moves, hold, tangled_board }
import ./roster { Duty, duties }
import ./shifts { new_years_eve }

const timed_duties: List<Duty> = duties.filter(duty => duty.kind is :timed(_))

// A shift that was worked to its end, and how many moves each call needed when its lamp lit.
type Worked { shift: Shift, chains: List<Int> }

// Plays as someone who always sees the best move, but takes a while over each. `check` sees each
// new lamp, with the shift as it is just afterward.
fn work(duty: Duty, seed: Int, ticks_per_move: Int, check: fn(Shift, Line)) -> Worked {
  var current = Shift.open(duty), chains = List<Int>(), ticks_thinking = 0
  var goal: Line? = none
  var traffic = Traffic.begin(edit current, seed)
  while not current.is_over() {
    current.tick()
    before = current.board
    traffic.tick(edit current)
    for line, call in current.board.calls {
      if call != before.calls[line] {
        chains.push(shortest_chain(current.board, line).moves.size - moves_to_free_cords(before))
        check(current, line)
      }
    }

    if goal is some(line) and current.board.calls[line] is none { goal = none }
    line = goal else current.pressing_lines().first() else continue
    ticks_thinking += 1
    if ticks_thinking >= ticks_per_move {
      ticks_thinking = 0
      moves = shortest_chain(current.board, line).moves
      if moves.first() is some(move) { expect current.make(move) is none }
      goal = if moves.size > 1 { line } else { none }
    }
  }

  Worked { shift: current, chains }
}

test "a quick operator can serve everyone, and has real tangles to undo" {
  duty = timed_duties[each(0..timed_duties.size)]
  shifts = List.filled_by(4, seed => work(duty, seed, 8, (_, _) => {}))
  expect shifts.all(worked => worked.shift.stars() == 3 and worked.shift.tally.connected >= 10)

  chains = shifts.flat_map(worked => worked.chains)
  expect chains.count(moves => moves > 1) * 5 >= chains.size
  expect duty.kind is :timed(pace) and chains.all(moves => moves <= pace.longest_chain)
}

test "the last shift is too much for a slow operator" {
  expect work(duties[new_years_eve], 1, 40, (_, _) => {}).shift.stars() < 2
}

test "lamps keep to the shift's limits, and only urgent calls go to the doctor" {
  duty = timed_duties[each(0..timed_duties.size)]
  var urgent_count = 0
  worked = work(duty, 7, 30, (current, line) => {
    is_urgent = current.tickets[line].is_urgent
    expect is_urgent == (current.board.calls[line]?.to == town.doctor)
    expect current.pace() is some(pace) and current.board.count_at(:waiting) <= pace.max_waiting
    expect current.seconds_to_closing() > 0
    urgent_count += Int(is_urgent)
  })

  expect (urgent_count > 0) == (worked.shift.pace()?.urgent_percent != 0)
}

test "a shift opens busy, and a seed always gives the same traffic" {
  duty = timed_duties[0]
  var current = Shift.open(duty)
  _ = Traffic.begin(edit current, 1)
  expect current.board.calls.count(call => call is not none) >= 4 and current.tally.score == 0

  shifts = [1, 1, 2].map(seed => work(duty, seed, 20, (_, _) => {}).shift)
  expect shifts[0] == shifts[1] and shifts[0] != shifts[2]
}

test "a shift can open on the smallest board, with a lamp every second" {
  :timed(pace) = timed_duties[0].kind else panic("that shift isn't timed")
  shape = Shape { switches: 2, middles: 2 }
  var current =
    Shift.open(Duty { ..timed_duties[0], shape, kind: :timed(Pace { ..pace, lamp_gap: 1 }) })
  _ = Traffic.begin(edit current, 0)
  expect current.board.calls.any(call => call is not none)
}

// It takes two moves to put Mrs Abbott back, and then any new caller has a free path.
test "a blocked call on hold doesn't add to the next caller's worth, or keep the lamp from lighting" {
  :timed(pace) = timed_duties[0].kind else panic("that shift isn't timed")
  kind = roster.Kind.timed(Pace { ..pace, longest_chain: each(2, 1) })
  var current =
    Shift.open(Duty { ..timed_duties[0], shape: Shape { switches: 3, middles: 2 }, kind })
  expect current.inherit(Request { from: 0, to: 0, talk_ticks: 600 }, 0)
  expect current.make(hold(0)) is none
  expect current.inherit(Request { from: 1, to: 2, talk_ticks: 600 }, 0)
  expect current.inherit(Request { from: 2, to: 1, talk_ticks: 600 }, 1)

  var traffic = Traffic { rng: random.new(1), ticks_to_next_lamp: 1 }
  traffic.tick(edit current)
  expect current.lines_at(:waiting).map(line => current.tickets[line].worth) == [10]
}

test "a caller counts for just the moves that it adds to the operator's work" (seed: Int) {
  set_time_limit(120s)
  var traffic = Traffic { rng: random.new(seed) }
  duty = timed_duties[traffic.rng.below(timed_duties.size)]
  :timed(pace) = duty.kind else panic("that shift isn't timed")

  // The callers who were waiting have given up, which leaves lines free.
  var current = tangled_board(duty.shape, seed)
  for line in 0..duty.shape.line_count() {
    if current.place_of(line) == :waiting { current.clear(line) }
  }

  if traffic.choose_call(current, pace, is_urgent: false) is some((from, to, moves_needed)) {
    expect moves_needed == moves_added(current, from, to) <= pace.longest_chain
  } else {
    expect traffic.free_pairs(current, is_urgent: false)
      .all(((from, to)) => moves_added(current, from, to) > pace.longest_chain)
  }
}

fn moves_added(current: Board, from: Line, to: Line) -> Int {
  ringing = current.with_caller(from, to) else panic("those lines aren't free")
  fewest_moves(ringing, from) - fewest_moves(current, none)
}
