// Points and stars.
import ./town { Temper }

pub type Stars = Int where 0 <= it <= 3

pub const hint_cost = 15
const drop_cost = 40
const max_streak_bonus = 10

// A call is worth more for each move that it needed when its lamp lit.
pub fn worth(moves_needed: Int, temper: Temper, is_urgent: Bool) -> Int {
  (5 + 5 * moves_needed) * if is_urgent { 3 } else if temper is :impatient { 2 } else { 1 }
}

pub data Tally {
  score: Int = 0,
  moves: Int = 0,
  hints: Int = 0,
  connected: Int = 0,
  gave_up: Int = 0,
  dropped: Int = 0,
  urgent_lost: Int = 0,
  // Calls connected since the last loss or hint.
  streak: Int = 0,
}

pub fn Tally.lost(self) -> Int { @gave_up + @dropped }

// Returns the points that the call earned.
pub fn Tally.add_connection(edit self, call_worth: Int) -> Int {
  points = call_worth + min(@streak, max_streak_bonus)
  @score += points
  @connected += 1
  @streak += 1
  points
}

pub type Loss = gave_up | dropped

// Returns the points that the loss cost.
pub fn Tally.add_loss(edit self, loss: Loss, is_urgent: Bool) -> Int {
  points = (if loss is :dropped { drop_cost } else { drop_cost / 2 })
    * if is_urgent { 3 } else { 1 }
  match loss {
    :gave_up => @gave_up += 1
    :dropped => @dropped += 1
  }

  if is_urgent { @urgent_lost += 1 }
  @score -= points
  @streak = 0
  points
}

pub fn Tally.add_hint(edit self) {
  @score -= hint_cost
  @hints += 1
  @streak = 0
}

pub fn Tally.lesson_stars(self, par: Int) -> Stars {
  if @moves <= par and @hints == 0 { 3 } else if @moves <= 2 * par { 2 } else { 1 }
}

pub fn Tally.timed_stars(self) -> Stars {
  if @lost() == 0 and @hints == 0 { return 3 }
  if @lost() <= 2 and @urgent_lost == 0 { return 2 }
  if @connected >= 2 * @lost() { 1 } else { 0 }
}
