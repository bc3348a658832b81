// The hardest boards that are known, for the tests of hints and cords.
import ../app { App }
import ../board { Line, Middle, Shape }
import ../boards { hold }
import ../desk { Desk }
import ../roster { Duty, duties }
import ../shift { Request, Shift }
import ../shifts { new_years_eve }
import ./player { Player }

// A board with both cords in use and a caller waiting. Each call is its incoming line, its outgoing
// line and its middle switch. The first conversation is parked before the others are laid, and the
// last one afterward.
pub data Tangle {
  shape: Shape,
  conversations: List<(Line, Line, Middle)>,
  caller: (Line, Line),
  hint_size: Int,
}

// These needed the longest hints among 150,000 random boards of each shape.
pub const worst_tangles: List<Tangle> = [
  Tangle {
    shape: Shape { switches: 5, middles: 2 },
    conversations: [
      (5, 6, 0),
      (1, 5, 0),
      (3, 4, 1),
      (4, 3, 0),
      (6, 8, 0),
      (7, 0, 1),
      (8, 7, 1),
      (9, 1, 0),
      (0, 2, 1),
    ],
    caller: (2, 9),
    hint_size: 10,
  },
  Tangle {
    shape: Shape { switches: 4, middles: 3 },
    conversations: [
      (2, 6, 0),
      (0, 9, 2),
      (1, 8, 1),
      (3, 3, 2),
      (5, 11, 0),
      (6, 1, 2),
      (7, 7, 0),
      (8, 10, 1),
      (11, 5, 1),
      (9, 2, 0),
    ],
    caller: (4, 4),
    hint_size: 9,
  },
  Tangle {
    shape: Shape { switches: 3, middles: 4 },
    conversations: [
      (1, 2, 0),
      (3, 5, 0),
      (4, 6, 3),
      (5, 4, 1),
      (6, 10, 2),
      (9, 11, 0),
      (10, 1, 1),
      (11, 3, 3),
      (0, 0, 2),
    ],
    caller: (2, 7),
    hint_size: 8,
  },
]

// Begins the last shift on that board, which gives a parked call ten seconds.
pub fn player_facing(tangle: Tangle) -> Player {
  var current = Shift.open(Duty { ..duties[new_years_eve], shape: tangle.shape })
  for index, (from, to, middle) in tangle.conversations {
    expect current.inherit(Request { from, to, talk_ticks: 600 }, middle)
    if index == 0 or index == tangle.conversations.size - 1 {
      expect current.make(hold(from)) is none
    }
  }

  current.offer(Request { from: tangle.caller.0, to: tangle.caller.1, talk_ticks: 600 }, 5)
  var player = Player.new(App.practice(1, Desk.open(current, 1)))
  _ = player.press("\r")
  player
}
