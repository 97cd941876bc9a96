// What was welded, by where it is on the tank.

must not panic

import ./encoder { Position }
import ./outcome { Interruption }
import ./sectors { Sector, combined, merge }
import ./settings { Settings, Steps, max_sectors }

// The steps from `from` up to `to`, but not including it. Those past a whole turn lie over the ones
// at the start.
pub data Interval { from: Position, to: Position } where from <= to

// One try at burning the arc, from its strike until it was put out.
pub data Pass { struck_at: Position, good: Interval? = none, interruption: Interruption? = none }

// The slots for all the passes are made at the start, so that nothing is allocated during a weld.
pub type Record {
  pub readonly steps_per_turn: Steps,
  slots: List<Pass>,
  pass_count: Size,
  // The unbroken stretch of good weld onward from the first step that was recorded. An early
  // restart may add good weld behind it, which doesn't move its start.
  pub readonly covered: Interval? = none,
  // Where the earliest good interval that meets or overlaps that stretch begins.
  joined_from: Position? = none,
  // Sector i starts at 360 * i / sectors.size degrees. It's none if it has no good weld.
  pub readonly sectors: List<Sector?>,
  // The good swings in the step just past the latest pass's good interval. They only go into the
  // sectors if the pass finishes that step.
  unfinished: Sector? = none,
} where pass_count <= slots.size and 1 <= sectors.size <= max_sectors
  // The stretch has no step that isn't in some pass's good interval.
  claim if @covered is some(covered) {
    every position in covered.from..covered.to {
      any at in 0..@pass_count { @slots[at].is_good_at(position) }
    }
  }
  // No good weld lies beyond the stretch.
  claim every at in 0..@pass_count {
    if @slots[at].good is some(good) { @covered is some(covered) and good.to <= covered.to }
  }
  claim if @covered is some(covered) {
    @joined_from is some(from) and from <= covered.from
  } else {
    @joined_from is none
  }
  // From `joined_from` to the stretch's end lie exactly the good intervals that meet or overlap it.
  claim every position: Int {
    (@joined_from is some(from) and @covered is some(covered) and from <= position < covered.to)
      == any at in 0..@pass_count {
        @slots[at].is_good_at(position) and @slots[at].meets(@covered)
      }
  }

spec fn Pass.meets(self, stretch: Interval?) -> Bool {
  @good is some(good) and stretch is some(other) and good.from <= other.to and other.from <= good.to
}

spec fn Pass.is_good_at(self, position: Int) -> Bool {
  @good is some(good) and good.from <= position < good.to
}

internal spec fn Record.is_good_at(self, position: Int) -> Bool {
  any at in 0..@pass_count { @slots[at].is_good_at(position) }
}

internal fn Record.new(settings: Settings) -> Record {
  Record {
    steps_per_turn: settings.steps_per_turn,
    slots: List.filled(settings.max_restarts + 1, Pass { struck_at: 0 }),
    pass_count: 0,
    sectors: List<Sector?>.filled(settings.sector_count, none),
  }
}

// The tank's angle at a position, in thousandths of a degree past the encoder's zero.
pub fn Record.millidegrees(self, position: Position) -> Int {
  position.floor_mod(@steps_per_turn) * 360_000 / @steps_per_turn
}

pub fn Record.passes(self) -> [Pass] { @slots[..@pass_count] }

internal spec fn Record.strikes(self) -> [Position] { @passes().map(pass => pass.struck_at) }

// Whether an encoder step lies in one of the good intervals.
pub fn Record.is_good(self, step: Int) -> Bool {
  claim result == any position: Int {
    @is_good_at(position) and position.floor_mod(@steps_per_turn) == step
  }

  0 <= step < @steps_per_turn and @passes().any(pass => pass.covers(step, @steps_per_turn))
}

fn Pass.covers(self, step: Int, steps_per_turn: Steps) -> Bool {
  require 0 <= step < steps_per_turn
  claim result == any position: Int {
    @is_good_at(position) and position.floor_mod(steps_per_turn) == step
  } by {
    if @good is some(good) {
      first = good.from + (step - good.from).floor_mod(steps_per_turn)
      prove first.floor_mod(steps_per_turn) == step
    }
  }

  @good is some(good) and (step - good.from).floor_mod(steps_per_turn) < good.to - good.from
}

// The covered stretch, along with any good weld of an early restart that meets or overlaps it.
internal fn Record.joined_weld(self) -> Interval? {
  claim every position: Int {
    (result is some(joined) and joined.from <= position < joined.to) == any at in 0..@pass_count {
      @slots[at].is_good_at(position) and @slots[at].meets(@covered)
    }
  }

  Interval { from: try @joined_from, to: (try @covered).to }
}

// Whether the good weld goes all the way around, and this far over its own start.
internal fn Record.is_closed(self, overlap: Steps) -> Bool {
  @covered is some(covered) and covered.closes(@steps_per_turn, overlap)
}

internal fn Interval.closes(self, steps_per_turn: Steps, overlap: Steps) -> Bool {
  @to - @from >= steps_per_turn + overlap
}

internal proof fn closed_covers_every_step(record: Record, overlap: Steps) {
  require record.is_closed(overlap)
  claim every step in 0..record.steps_per_turn { record.is_good(step) } by {
    if record.covered is some(covered) {
      position = covered.from + (step - covered.from).floor_mod(record.steps_per_turn)
      prove position.floor_mod(record.steps_per_turn) == step
    }
  }
}

internal fn Record.has_room(self) -> Bool { @pass_count < @slots.size }

internal spec fn Record.is_interrupted(self) -> Bool {
  @pass_count > 0 and @slots[@pass_count - 1].interruption is not none
}

internal fn Record.latest_pass(self) -> Pass {
  require @pass_count > 0

  @slots[@pass_count - 1]
}

internal fn Record.begin_pass(edit self, position: Position) {
  require @has_room()

  @slots[@pass_count] = Pass { struck_at: position }
  @pass_count += 1
  @unfinished = none
}

internal fn Record.interrupt_pass(edit self, interruption: Interruption) {
  require @pass_count > 0

  @slots[@pass_count - 1].interruption = interruption
}

// Whether weld that began in the step `start` would leave a gap behind it, if it were added to the
// latest pass.
internal fn Record.would_leave_gap(self, start: Position) -> Bool {
  require @pass_count > 0

  if @latest_pass().good is some(good) { return start > good.to }
  @covered is some(covered) and first_whole_step(start) > covered.to
}

// Only part of the step that a pass's good weld began in was welded by it.
fn first_whole_step(start: Position) -> Int { start + 1 }

// Adds a good swing or a whole bridge, which began in the step `start` and ended in `end`, to the
// latest pass. If that would leave a gap behind it, this adds nothing and returns false.
internal fn Record.add_good_weld(
  edit self,
  start: Position,
  end: Position,
  measured: Sector,
) -> Bool {
  require @pass_count > 0

  // Nothing but its own steps becomes good, and nothing stops being good.
  claim @pass_count == old @pass_count and @is_interrupted() == (old self).is_interrupted()
  claim every at in 0..@pass_count {
    every position: Int {
      if (old @slots)[at].is_good_at(position) {
        @slots[at].is_good_at(position)
      } else {
        not @slots[at].is_good_at(position) or start <= position < end
      }
    }
  }

  if end <= start {
    @measure_within(end, measured)
    return true
  }

  if @would_leave_gap(start) { return false }

  so_far = @latest_pass().good
  good = (so_far else Interval { from: first_whole_step(start), to: end }).extended_to(end)
  @extend_pass(good)
  if so_far is some(earlier) { @measure_unfinished(earlier.to, end) }
  @measure_steps(max(start, good.from), end, measured)
  true
}

// Gives the latest pass a longer good interval, and the covered stretch grows with it.
fn Record.extend_pass(edit self, good: Interval) {
  proved require @pass_count > 0
  proved require if @latest_pass().good is some(so_far) {
    good.from == so_far.from and good.to >= so_far.to
  } else {
    @covered is not some(covered) or good.from <= covered.to
  }

  covered = @covered else good
  @slots[@pass_count - 1].good = good
  @covered = covered.extended_to(good.to)
  if good.to >= covered.from { @joined_from = min(@joined_from else good.from, good.from) }
}

// A swing that finished no step, as most do with a coarse encoder, belongs to the one it ended in.
fn Record.measure_within(edit self, step: Position, measured: Sector) {
  require @pass_count > 0

  good = @latest_pass().good else return
  if step == good.to {
    @unfinished = combined(@unfinished, measured)
  } else if good.from <= step < good.to {
    @measure_steps(step, step + 1, measured)
  }
}

// Moves the swings that were waiting in `step` into the sectors, if the weld has ended beyond it.
fn Record.measure_unfinished(edit self, step: Position, end: Position) {
  if end > step and @unfinished.take() is some(waiting) { @measure_steps(step, step + 1, waiting) }
}

fn Record.measure_steps(edit self, from: Position, to: Position, measured: Sector) {
  merge(edit @sectors, @steps_per_turn, from, to, measured)
}

internal fn Interval.extended_to(self, end: Position) -> Interval {
  Interval { ..self, to: max(@to, end) }
}
