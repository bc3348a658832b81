// The operator's best results, and the shifts that they have opened.
import ./roster { DutyIndex, duties, prerequisite }
import ./scoring { Stars }

// The best stars and the best score, which may come from different tries.
pub data Record { stars: Stars, score: Int }

// A shift that has never been finished has no record.
pub data Career { records: Map<DutyIndex, Record> = Map() }

pub fn Career.has_star(self, index: DutyIndex) -> Bool {
  @records.get(index) is some(best) and best.stars > 0
}

// Returns the shift in which a star would open this one, or none if it's open already.
pub fn Career.locked_by(self, index: DutyIndex) -> DutyIndex? {
  claim (result is none) == has_earned(self, index)

  needed = try prerequisite(index)
  if @has_star(needed) { none } else { needed }
}

// The five lessons are open, Hold the Line opens Early Turn, and each timed shift opens the next.
// The positions are written out, so that they don't follow a slip in the roster's.
pub spec fn has_earned(career: Career, index: DutyIndex) -> Bool {
  index < 5
    or (career.records.get(if index == 5 { 2 } else { index - 1 }) is some(best)
      and best.stars >= 1)
}

// Returns the first shift with no star, or else the last.
pub fn Career.next_goal(self) -> DutyIndex {
  for index in 0..duties.size {
    if not @has_star(index) { return index }
  }

  duties.size - 1
}

pub fn Career.add(edit self, index: DutyIndex, earned: Record) {
  claim is_no_worse(self, old self) and is_at_least(@records.get(index), earned)

  best = @records.get(index) else earned
  @records[index] = Record {
    stars: max(best.stars, earned.stars),
    score: max(best.score, earned.score),
  }
}

// No star or best score has been lost or lowered.
pub spec fn is_no_worse(now: Career, before: Career) -> Bool {
  every index in 0..duties.size {
    if before.records.get(index) is some(was) { is_at_least(now.records.get(index), was) }
  }
}

pub spec fn is_at_least(record: Record?, least: Record) -> Bool {
  record is some(best) and best.stars >= least.stars and best.score >= least.score
}
