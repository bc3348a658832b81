// The shifts that the player can work, in order.
import ./board { Line, Middle, Shape }
import ./scoring { MovesNeeded }

pub data Duty { title: Text, briefing: Text, shape: Shape, kind: Kind }

pub type Kind = lesson(Lesson) | timed(Pace)

// Nothing in a shift takes longer than an hour.
pub type Seconds = Int where 1 <= it <= 3600

// How busy a timed shift is.
pub data Pace {
  // How long new lamps keep lighting.
  length: Seconds,
  // How long an ordinary caller waits for a call that isn't blocked.
  patience: Patience,
  hold_limit: HoldLimit,
  // The usual time from one lamp to the next.
  lamp_gap: Seconds,
  max_waiting: Int,
  // The most moves that a call may need when its lamp lights.
  longest_chain: MovesNeeded,
  // How many of the calls are chosen for being hard to connect, and how many are for the doctor.
  tangle_percent: Int,
  urgent_percent: Int,
}

// The countdown on a cord turns red for its last seconds, which are never all of it.
pub const alarm_seconds = 5
pub type HoldLimit = Int where 2 * alarm_seconds <= it <= 60
pub type Patience = Int where 2 * alarm_seconds <= it <= 60

// An untimed puzzle. Each call is an incoming line and an outgoing one, and a conversation also has
// its middle switch.
pub data Lesson { conversations: List<(Line, Line, Middle)>, callers: List<(Line, Line)> }

pub type DutyIndex = Int where 0 <= it < duties.size

// The lesson that teaches parking, which is all that the first timed shift needs.
const hold_the_line: DutyIndex = 2

// Returns the shift in which it takes a star to open this one.
pub fn prerequisite(index: DutyIndex) -> DutyIndex? {
  if duties[index].kind is :lesson(_) { return none }
  if duties[index - 1].kind is :timed(_) { index - 1 } else { hold_the_line }
}

pub const duties: List<Duty> = [
  Duty {
    title: "Number, Please",
    briefing: "Two lamps are lit. Press a caller's letter, and then the number of a middle switch to put them through it. Each link carries only one call.",
    shape: Shape { switches: 2, middles: 2 },
    kind: :lesson(Lesson { conversations: [], callers: [(0, 2), (1, 1)] }),
  },
  Duty {
    title: "Make Way",
    briefing: "The Vicarage is free, but each way there has a call on it. Press the letter of a call that's in the way, and move it to the other middle switch.",
    shape: Shape { switches: 3, middles: 2 },
    kind: :lesson(Lesson { conversations: [(0, 0, 0), (2, 2, 1), (4, 4, 0)], callers: [(1, 3)] }),
  },
  Duty {
    title: "Hold the Line",
    briefing: "Now the calls in the way can't move either. Space parks a call on a holding cord, which frees its links. Don't forget to put it back.",
    shape: Shape { switches: 3, middles: 2 },
    kind: :lesson(Lesson {
      conversations: [(0, 0, 0), (2, 2, 1), (3, 4, 0), (4, 1, 1)],
      callers: [(1, 3)],
    }),
  },
  Duty {
    title: "Leapfrog",
    briefing: "You have two cords. Park whoever blocks the call on hold, plug that one in, and go on down the chain. With both cords in use, you can only put one back.",
    shape: Shape { switches: 5, middles: 2 },
    kind: :lesson(Lesson {
      conversations: [
        (0, 0, 0),
        (2, 2, 1),
        (3, 4, 0),
        (4, 1, 1),
        (5, 6, 0),
        (6, 5, 1),
        (7, 8, 0),
        (8, 7, 1),
      ],
      callers: [(1, 3)],
    }),
  },
  Duty {
    title: "Full House",
    briefing: "Three middle switches, and every line in town is in use. Find the link that's free at each end of a call, and work with just those two switches.",
    shape: Shape { switches: 4, middles: 3 },
    kind: :lesson(Lesson {
      conversations: [
        (0, 6, 2),
        (2, 3, 1),
        (3, 5, 0),
        (4, 2, 2),
        (5, 8, 1),
        (6, 10, 1),
        (7, 1, 0),
        (8, 9, 2),
        (9, 11, 0),
        (10, 4, 2),
      ],
      callers: [(1, 0), (11, 7)],
    }),
  },
  Duty {
    title: "Early Turn",
    briefing: "From here on, shifts are timed. Callers give up when their countdown ends, and a conversation that's left on hold too long drops.",
    shape: Shape { switches: 3, middles: 3 },
    kind: :timed(Pace {
      length: 90,
      patience: 24,
      hold_limit: 20,
      lamp_gap: 6,
      max_waiting: 2,
      longest_chain: 2,
      tangle_percent: 90,
      urgent_percent: 0,
    }),
  },
  Duty {
    title: "Market Day",
    briefing: "Colonel Crabb and Lady Grey won't wait as long as the others, but they count double. Tab goes to whoever has the least time left.",
    shape: Shape { switches: 4, middles: 2 },
    kind: :timed(Pace {
      length: 120,
      patience: 22,
      hold_limit: 18,
      lamp_gap: 6,
      max_waiting: 2,
      longest_chain: 4,
      tangle_percent: 90,
      urgent_percent: 0,
    }),
  },
  Duty {
    title: "Influenza",
    briefing: "Half the town is in bed. Calls for the doctor flash red, can't wait, and count treble. If you must, park someone and sort it out afterward.",
    shape: Shape { switches: 4, middles: 3 },
    kind: :timed(Pace {
      length: 120,
      patience: 20,
      hold_limit: 16,
      lamp_gap: 6,
      max_waiting: 3,
      longest_chain: 5,
      tangle_percent: 90,
      urgent_percent: 25,
    }),
  },
  Duty {
    title: "The Gale",
    briefing: "The wind has brought down all but two middle switches, and the chains are long. If you're lost, ? stops the clock and shows the way.",
    shape: Shape { switches: 5, middles: 2 },
    kind: :timed(Pace {
      length: 150,
      patience: 22,
      hold_limit: 14,
      lamp_gap: 7,
      max_waiting: 2,
      longest_chain: 9,
      tangle_percent: 90,
      urgent_percent: 15,
    }),
  },
  Duty {
    title: "Election Night",
    briefing: "The Post Office has lent you a fourth middle switch, and you'll need it. Everyone wants the result, and Judge Jay wants it first.",
    shape: Shape { switches: 3, middles: 4 },
    kind: :timed(Pace {
      length: 150,
      patience: 16,
      hold_limit: 12,
      lamp_gap: 4,
      max_waiting: 3,
      longest_chain: 7,
      tangle_percent: 90,
      urgent_percent: 15,
    }),
  },
  Duty {
    title: "New Year's Eve",
    briefing: "Five to midnight, and the whole town has picked up the telephone. Good luck, operator.",
    shape: Shape { switches: 4, middles: 3 },
    kind: :timed(Pace {
      length: 180,
      patience: 14,
      hold_limit: 10,
      lamp_gap: 3,
      max_waiting: 4,
      longest_chain: 12,
      tangle_percent: 90,
      urgent_percent: 20,
    }),
  },
]
