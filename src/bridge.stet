// A run of blind swings, in which the torch holds its line across a filled stretch of groove.

must not panic

import ./encoder { Position }
import ./record { Interval }
import ./sectors { Sector, combined }
import ./settings { Steps }

// Its steps go from `from` up to `to`, but not including it. If the tank rolled back, it has none.
pub data Bridge { from: Position, to: Position, measured: Sector }

// The bridge after one more blind swing, which began in the step `start` and ended in `end`.
pub fn extended(so_far: Bridge?, start: Position, end: Position, measured: Sector) -> Bridge {
  Bridge {
    from: so_far?.from else start,
    to: end,
    measured: combined(so_far?.measured, Sector { ..measured, is_bridged: true }),
  }
}

// How many of its steps aren't over the good weld, on the turn that laid it or on the next.
pub fn Bridge.new_steps(self, joined: Interval?, steps_per_turn: Steps) -> Int {
  claim result == count_new(@from, @to, joined, steps_per_turn)

  all = @steps_within(@from, @to)
  good = joined else return all

  // Once the good weld is longer than a turn, the two overlap.
  next_turn = @steps_within(max(good.from + steps_per_turn, good.to), good.to + steps_per_turn)
  all - @steps_within(good.from, good.to) - next_turn
}

inline fn Bridge.steps_within(self, from: Int, to: Int) -> Int {
  max(min(@to, to) - max(@from, from), 0)
}

// The same, counted a step at a time.
pub spec fn count_new(from: Int, to: Int, joined: Interval?, steps_per_turn: Int) -> Int {
  decreases max(to - from, 0)

  if to <= from { return 0 }
  step = to - 1
  is_old = joined is some(good)
    and (good.from <= step < good.to or good.from <= step - steps_per_turn < good.to)
  count_new(from, step, joined, steps_per_turn) + Int(not is_old)
}
