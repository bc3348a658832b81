// Points and stars.
import ./town { Temper }

pub type Stars = Int where 0 <= it <= 3

// How many moves a call needs when its lamp lights. No board comes near the upper limit.
pub type MovesNeeded = Int where 1 <= it <= 50
pub type Worth = Int where 0 <= it <= 1000

pub const hint_cost = 15
const drop_cost = 40
const max_streak_bonus = 10

// A call is worth more for each move that it needed when its lamp lit.
pub fn worth(moves_needed: MovesNeeded, temper: Temper, is_urgent: Bool) -> Worth {
  (5 + 5 * moves_needed) * if is_urgent { 3 } else if temper is :impatient { 2 } else { 1 }
}

pub data Tally {
  score: Int = 0,
  moves: Size = 0,
  hints: Size = 0,
  connected: Size = 0,
  gave_up: Size = 0,
  dropped: Size = 0,
  urgent_lost: Size = 0,
  // Calls connected since the last loss or hint.
  streak: Size = 0,
}

// No shift gets this far. Play and the logbook have the same limit, so that any count can be saved.
pub const max_count = 1 << 50

pub fn count_up(edit count: Size) {
  claim count == old count + 1 and count <= max_count

  if count >= max_count { counter_is_full() }
  count += 1
}

fn add_points(edit score: Int, points: Int) {
  score = score.checked_add(points) else counter_is_full()
}

// The one panic that the claims allow. It would take millions of years of play in a single shift.
pub fn counter_is_full() -> never { panic("a count or the score is out of range") }

pub fn Tally.lost(self) -> Int { @gave_up + @dropped }

// No call earns or costs more than this.
pub const most_points = worth(50, :impatient, is_urgent: true) + max_streak_bonus

// Says whether the counts and the score could have come about together.
pub fn Tally.adds_up(self) -> Bool {
  if max(max(@moves, @hints), max(@gave_up, @dropped)) > max_count { return false }
  spent = hint_cost * @hints
  @streak <= @connected <= @moves
    and @urgent_lost <= @lost()
    and -most_points * @lost() - spent <= @score <= most_points * @connected - spent
}

// Returns the points that the call earned.
pub fn Tally.add_connection(edit self, call_worth: Worth) -> Int {
  points = call_worth + min(@streak, max_streak_bonus)
  add_points(edit @score, points)
  count_up(edit @connected)
  count_up(edit @streak)
  points
}

pub type Loss = gave_up | dropped

// Returns the points that the loss cost.
pub fn Tally.add_loss(edit self, loss: Loss, is_urgent: Bool) -> Int {
  points = (if loss is :dropped { drop_cost } else { drop_cost / 2 })
    * if is_urgent { 3 } else { 1 }
  match loss {
    :gave_up => count_up(edit @gave_up)
    :dropped => count_up(edit @dropped)
  }

  if is_urgent { count_up(edit @urgent_lost) }
  add_points(edit @score, -points)
  @streak = 0
  points
}

pub fn Tally.add_hint(edit self) {
  add_points(edit @score, -hint_cost)
  count_up(edit @hints)
  @streak = 0
}

pub fn Tally.lesson_stars(self, par: Size) -> Stars {
  if @moves <= par and @hints == 0 { 3 } else if @moves <= 2 * par { 2 } else { 1 }
}

pub fn Tally.timed_stars(self) -> Stars {
  if @lost() == 0 and @hints == 0 { return 3 }
  if @lost() <= 2 and @urgent_lost == 0 { return 2 }
  if @connected >= 2 * @lost() { 1 } else { 0 }
}
