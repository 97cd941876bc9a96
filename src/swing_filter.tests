import random
import ./weave { Weave }

// Filters one swing. A sample that's none is disturbed, and the last one has to be trusted.
fn filtered(samples: [Millivolts?]) -> Swing? {
  var filter = SwingFilter.new(samples.size), weave = Weave.new(samples.size), swing: Swing? = none
  for sample in samples {
    expect swing is none
    if sample is some(arc_mv) { swing = filter.add(weave.zone(), arc_mv) } else { filter.skip() }
    weave.advance()
  }

  swing
}

fn level(arc_mv: Millivolts) -> Swing {
  :measured(Profile { left: arc_mv * 256, middle: arc_mv * 256, right: arc_mv * 256 })
}

// The plain version keeps every sample, sorts for its medians, and works in floats.
fn plain_mean(samples: [Millivolts?], eighths: [Int]) -> F64 {
  var trusted = List<Int>(), medians = List<F64>()
  for at, sample in samples {
    arc_mv = sample else continue
    trusted.push(arc_mv)
    if trusted.size < 3 { continue }
    if eighths.has(8 * at / samples.size) { medians.push(F64(trusted.last_items(3).sorted()[1])) }
  }

  medians.sum() / F64(medians.size)
}

test "the fixed-point filter is within one unit of the plain one" (seed: u32, top: Millivolts) {
  var rng = random.new(seed), samples = List<Millivolts?>()
  for at in 0..200 + rng.below(200) {
    samples.push(if at % 7 == rng.below(7) { none } else { rng.below(top + 1) })
  }

  samples.push(top)
  some(:measured(profile)) = filtered(samples) else panic("the swing should be readable")
  zones: [(Int, List<Int>)] = [
    (profile.right, [1, 2]),
    (profile.left, [5, 6]),
    (profile.middle, [0, 3, 4, 7]),
  ]
  for (fine, eighths) in zones {
    expect (F64(fine) - 256.0 * plain_mean(samples, eighths)).abs() < 1.0
  }
}

test "a lone spike leaves no trace" {
  var samples = List<Millivolts?>.filled(256, 12_000)
  samples[each(0..256)] = each(5001, 29_999)
  expect filtered(samples) == level(12_000)
}

test "lone spikes change no swing, wherever they fall" (seed: u32, level_mv: Millivolts) {
  var rng = random.new(seed)
  samples = 200 + rng.below(50)
  var clean = SwingFilter.new(samples), spiked = SwingFilter.new(samples)
  var weave = Weave.new(samples), since_spike = 2
  for _ in 0..6 * samples {
    if rng.chance(0.1) {
      clean.skip()
      spiked.skip()
    } else {
      is_spike = since_spike >= 2 and rng.chance(0.3)
      since_spike = if is_spike { 0 } else { since_spike + 1 }
      arc_mv = if is_spike { rng.below(max_mv + 1) } else { level_mv }
      expect spiked.add(weave.zone(), arc_mv) == clean.add(weave.zone(), level_mv)
    }

    weave.advance()
  }
}

test "a steady arc is readable, however short the swing and wherever in the weave it begins" {
  samples = each(200..224)
  var filter = SwingFilter.new(samples), weave = Weave.new(samples), swings = List<Swing>()

  // The first swing runs long, which shifts the later ones along the weave.
  delay = each(0..2 * samples)
  for at in 0..3 * samples + delay {
    if samples - 1 <= at < samples - 1 + delay {
      filter.skip()
    } else if filter.add(weave.zone(), 12_000) is some(swing) {
      swings.push(swing)
    }

    weave.advance()
  }

  expect swings[if delay == 0 { 0 } else { 1 }..].all(swing => swing == level(12_000))
  expect swings.size == 3
}

test "a swing needs half of each end" {
  var samples = List<Millivolts?>.filled(256, 12_000)
  end = each(32, 160)
  samples[end..end + 32].fill(none)
  expect filtered(samples) == level(12_000)
  samples[end + 32] = none
  expect filtered(samples) == :unreadable
}

test "a swing needs three quarters of its samples" {
  var samples = List<Millivolts?>.filled(256, 12_000)
  samples[96..160].fill(none)
  expect filtered(samples) == level(12_000)
  samples[0] = none
  expect filtered(samples) == :unreadable
}

test "the samples that a swing runs long by count against it" {
  var filter = SwingFilter.new(240), weave = Weave.new(240)
  for _ in 0..239 {
    expect filter.add(weave.zone(), 12_000) is none
    weave.advance()
  }

  skipped = each(0..1000)
  for _ in 0..skipped { filter.skip() }
  expect filter.add(:middle, 12_000) == if skipped <= 80 { level(12_000) } else { :unreadable }
}

test "a swing waits for a trusted sample to end it" {
  var filter = SwingFilter.new(200)
  for _ in 0..500 { filter.skip() }
  expect filter.add(:middle, 12_000) == :unreadable
}
