import random
import ./board { Shape, max_lines }
import ./boards { board_of, every_shape, hold, most_moves_in_hint, plug }
import ./chain { Chain }
import ./roster { duties }
import ./shift { Request }
import ./shifts { new_years_eve }

// Parking takes more room than plugging in, but every call that's parked has to be put back. So no
// hint is wider than one in which every other move is to a cord.
test "the longest hint that any board could need fits in its two rows of 80 columns" {
  most_moves =
    every_shape.map(shape => most_moves_in_hint(shape)).max() else panic("there are no shapes")
  var widest = Chain.new(board_of(Shape { switches: 2, middles: 2 }, [(0, 0, 0)]))
  while widest.moves.size < most_moves {
    widest.add(hold(0))
    widest.add(plug(0, 0))
  }

  rows = tui.wrap(hint_chain(Hint { line: each(0..max_lines), chain: widest }), 80)
  expect rows.size == 2
  expect rows.flat_map(row => row).count(piece => piece.text is "a→park" | "a→1")
    == widest.moves.size
}

// The row that names the selected call, and says why a move was refused.
fn selection_text(desk: Desk) -> Text { selection(desk).map(piece => piece.text).join("") }

test "the desk stops blaming a call that has hung up" {
  var current = Shift.open(duties[new_years_eve])
  expect current.inherit(Request { from: 0, to: 1, talk_ticks: 1 }, 0)
  current.offer(Request { from: 1, to: 4, talk_ticks: 600 }, 1)
  var open = Desk.open(current, 1)
  open.resume()
  open.act(:select(1))
  open.act(:send(:middle(0)))
  expect selection_text(open).contains("Mrs Abbott (a) is on a link that it needs.")

  open.tick()
  expect open.shift.board.calls[0] is none and not selection_text(open).contains("Mrs Abbott")
}

test "the desk gives a refused move's reason for just as long as it's true" (seed: u64) {
  var open = Desk.open(Shift.open(duties[new_years_eve]), seed), rng = random.new(seed)
  open.resume()
  for _ in 0..12 {
    line: Line = rng.below(max_lines)
    move = if rng.below(3) == 0 { hold(line) } else { plug(line, rng.below(4)) }
    is_refused = open.shift.board.refusal(move) is not none
    open.act(:select(line))
    plain = selection_text(open)
    open.act(:send(move.target))
    for _ in 0..40 {
      if is_refused and open.selected is not none {
        expect match open.shift.board.refusal(move) {
          some(why) => selection_text(open).ends_with(explanation(why))
          none => selection_text(open) == plain
        }
      }

      open.tick()
    }
  }
}

test "the desk stops saying that u would cut off a call once that has hung up" {
  var current = Shift.open(duties[new_years_eve])
  current.offer(Request { from: 0, to: 9, talk_ticks: 1 }, 1)
  var open = Desk.open(current, 1)
  open.resume()

  // Opening the desk has put other conversations on the board.
  move = [plug(0, 0), plug(0, 1), plug(0, 2)].first_where(
    choice => open.shift.board.refusal(choice) is none
  ) else panic("she's blocked")
  for action in [desk.Action.select(0), :send(move.target), :undo] { open.act(action) }
  expect selection_text(open)
    == "a Mrs Abbott → Town Hall  Taking that back would cut off Mrs Abbott (a)."

  open.tick()
  expect selection_text(open) == "Nothing to take back."
}

type Countdown = Int where 1 <= it <= 4

// The most calls that can be lost together are two on hold and four waiting, one for the doctor.
test "the bulletin gives each call that was just lost, and their whole cost, on one row" (
  countdowns: [Countdown; 6],
) {
  var current = Shift.open(duties[new_years_eve])
  for line in 0..6 {
    request = Request { from: line, to: 5 - line, talk_ticks: 600, is_urgent: line == 5 }
    current.offer(request, 1)
    if line < 2 {
      expect current.make(plug(line, 0)) is none and current.make(hold(line)) is none
    }
  }

  var saved = current.saved()
  for line, countdown in countdowns { saved.tickets[line].countdown = countdown }
  current = Shift.restore(current.duty, saved) else panic("it didn't come back")
  costs = [40, 40, 20, 20, 20, 60]
  for now in 1..=4 {
    current.tick()
    if not countdowns.has(now) { continue }
    rows = tui.wrap(advice(current), 80)
    row = rows[1].map(piece => piece.text).join("")
    words = row.words().map(word => Text(word.trim_suffix(",")))
    var cost = 0
    for line, countdown in countdowns {
      is_just_lost = now - 1 <= countdown <= now
      is_given = row.contains(town.callers[line].name) or words.has("{town.letter(line)}")
      expect is_given == is_just_lost
      if is_just_lost { cost += costs[line] }
    }

    expect rows.size == 2 and row.ends_with(" -{cost}")
    expect Shift.restore(current.duty, current.saved()) == current
    if countdowns == [1; 6] {
      expect row == "Calls a and b dropped. Calls c, d, e and f gave up. -200"
    }
  }
}
