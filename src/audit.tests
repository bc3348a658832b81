import ./board { Board, Shape }
import ./boards { hold, plug }
import ./desk { Desk, SavedDesk }
import ./desks { fumble, hinted_desk }
import ./roster { duties }
import ./shift { News, SavedHint, SavedShift }

// A check that's too strict would keep a player's shift from being saved.
test "every moment of a real shift is possible" (seed: u64) {
  set_time_limit(120s)
  fumble(duties[each(5..duties.size)], seed, 4000, open => {
    expect is_possible(open.shift, open.saved().traffic)
  })
}

// Mrs Abbott, on line 0, is on hold, Col. Crabb on 2 is talking, and Miss Frost on 5 is waiting.
fn passes_after(change: fn(edit SavedShift)) -> Bool {
  open = hinted_desk()
  var saved: SavedDesk = open.saved()
  change(edit saved.shift)
  back = Desk.restore(open.shift.duty, saved) else panic("it didn't get as far as the audit")
  is_possible(back.shift, saved.traffic)
}

test "a call can't have more time or worth than its shift gives, or none" {
  expect passes_after(saved => saved.tickets[0].countdown = 200)
  expect not passes_after(saved => saved.tickets[0].countdown = 201)
  expect not passes_after(saved => saved.tickets[0].countdown = 0)
  expect passes_after(saved => saved.tickets[5].countdown = 260)
  expect not passes_after(saved => saved.tickets[5].countdown = 261)
  expect not passes_after(saved => saved.tickets[5].countdown = 0)
  expect not passes_after(saved => saved.tickets[2].talk_left = 0)
  expect not passes_after(saved => saved.tickets[2].talk_left = 36_000)
  expect not passes_after(saved => saved.tickets[5].is_urgent = true)
  expect not passes_after(saved => saved.tickets[5].worth = 20)
}

test "the counts and the score have to add up, and leave room to play on" {
  expect not passes_after(saved => saved.tally.score = 0)
  expect not passes_after(saved => saved.tally.score = Int.min_value())
  expect not passes_after(saved => saved.tally.moves = 1 << 56)
  expect not passes_after(saved => saved.ticks_worked = 1 << 56)
  expect not passes_after(saved => saved.tally.streak = 1)
  expect not passes_after(saved => saved.tally.urgent_lost = 1)
  expect not passes_after(saved => (saved.tally, saved.last_move) = (scoring.Tally {}, none))
}

test "the counts have to add up once the last move is taken back" {
  expect not passes_after(saved => saved.tally.connected = 1)
  expect passes_after(saved => (saved.tally.connected, saved.tally.moves) = (1, 2))
}

test "the board, the bulletin and the hint have to be ones that the shift could show" {
  expect not passes_after(saved => {
    saved.board =
      Board.new(Shape { switches: 2, middles: 2 }).with_caller(0, 1) else panic("it's free")
    saved.hint = none
    saved.last_move = none
  })

  expect not passes_after(saved => saved.news = News {
    outcome: :connected,
    from: 11,
    to: 1,
    points: 10,
  })

  expect not passes_after(saved => saved.hint = SavedHint {
    line: 0,
    moves: [plug(0, 0), hold(0), plug(0, 0)],
  })
}
