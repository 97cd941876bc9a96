// Reduces the thousands of samples in a swing to one voltage for each zone. A median of three drops
// lone spikes, and the mean over the zone then takes out the noise and the ripple.

import ./settings { Millivolts, SwingSamples, max_mv, max_swing_samples }
import ./weave { Zone }

// A fixed-point voltage, in 256ths of a millivolt.
pub const fine_per_mv = 256
pub type FineVoltage = Int where 0 <= it <= max_mv * fine_per_mv

pub data Profile { left: FineVoltage, middle: FineVoltage, right: FineVoltage }

// A swing is unreadable if too many of its samples were disturbed.
pub type Swing = measured(Profile) | unreadable

type Count = Int where 0 <= it <= max_swing_samples

type Total { sum: Int = 0, count: Count = 0 } where 0 <= sum <= count * max_mv

// All that's kept of a swing's voltages.
pub type Voltages {
  left: Total = Total {},
  middle: Total = Total {},
  right: Total = Total {},
  // The two latest samples. They carry over from one swing to the next.
  older: Millivolts? = none,
  newer: Millivolts? = none,
}

pub type SwingFilter {
  pub readonly samples: SwingSamples,
  // How many of this swing's samples were trusted, and how many weren't.
  pub readonly trusted: Count = 0,
  pub readonly skipped: Count = 0,
  pub readonly voltages: Voltages = Voltages {},
}
  claim @voltages.count() <= @trusted < @samples

pub fn SwingFilter.new(samples: SwingSamples) -> SwingFilter { SwingFilter { samples } }

pub spec fn SwingFilter.is_at_start(self) -> Bool {
  @trusted == 0 and @skipped == 0 and @voltages.is_empty()
}

// Lets a disturbed sample go by. A swing only ends on a trusted sample, so if this was its last, it
// runs long. The count can stop at a whole swing's worth, since that already makes it unreadable.
pub fn SwingFilter.skip(edit self) {
  if @skipped < @samples { @skipped += 1 }
}

// Adds a trusted sample, and returns the swing if that ends it.
pub fn SwingFilter.add(edit self, zone: Zone, arc_mv: Millivolts) -> Swing? {
  @voltages.add(zone, arc_mv)
  trusted = @trusted + 1
  elapsed = trusted + @skipped
  if elapsed < @samples {
    @trusted = trusted
    return none
  }

  swing = if 4 * trusted < 3 * elapsed { Swing.unreadable } else { @voltages.swing(@samples) }
  voltages = Voltages { older: @voltages.older, newer: @voltages.newer }
  self = SwingFilter { samples: @samples, voltages }
  swing
}

fn Voltages.add(edit self, zone: Zone, arc_mv: Millivolts) {
  proved require @count() < max_swing_samples

  // A pass's first two samples have no median, and either of them could be a spike.
  earlier = (@older, @newer)
  @older = @newer
  @newer = arc_mv
  (some(older), some(newer)) = earlier else return
  median = max(min(older, newer), min(max(older, newer), arc_mv))

  match zone {
    :left => @left = @left.plus(median)
    :middle => @middle = @middle.plus(median)
    :right => @right = @right.plus(median)
  }
}

pub fn Voltages.is_empty(self) -> Bool { self == Voltages {} }

fn Voltages.count(self) -> Int { @left.count + @middle.count + @right.count }

// It takes an eighth of the swing's samples in each zone. That's half of what an end should get.
fn Voltages.swing(self, samples: SwingSamples) -> Swing {
  if 8 * min(@left.count, min(@middle.count, @right.count)) < samples { return :unreadable }
  :measured(Profile { left: @left.mean(), middle: @middle.mean(), right: @right.mean() })
}

fn Total.plus(self, arc_mv: Millivolts) -> Total {
  require @count < max_swing_samples

  Total { sum: @sum + arc_mv, count: @count + 1 }
}

fn Total.mean(self) -> FineVoltage {
  require @count > 0

  @sum * fine_per_mv / @count
}

// The mean over a swing. Each zone has a fixed weight, so samples that are missing from one of them
// don't tilt it.
pub fn Profile.mean(self) -> FineVoltage { (@left + 2 * @middle + @right) / 4 }

// The arc is longer on the side that's nearer to the bottom of the groove, so this is positive when
// the seam lies to the right.
pub fn Profile.imbalance(self) -> Int { @right - @left }

// How much longer the arc is in the middle than at the ends. It's zero on flat plate.
pub fn Profile.depth(self) -> Int { @middle - (@left + @right) / 2 }
