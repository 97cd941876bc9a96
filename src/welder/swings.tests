// These feed a welder good and bad swings by hand, with bridging off.

import ../record { Pass }

// Steering

test "the torch settles over a seam that's off to one side" {
  var welder = welder_in(:welding, any_speed), command = Command {}
  seam_um = each(-700, 700)
  for sample in 0..4000 {
    arc_mv = in_groove(command, seam_um)
    command = welder.step(Reading { ..burning, arc_mv, encoder_step: i32(sample / 40) })
  }

  expect (welder.center.cross_um - seam_um).abs() <= 5
  expect welder.center.height_um.abs() <= 20
}

test "the voltages of ignition don't move the torch" {
  var welder = welder_in(:striking)
  while welder.phase != :welding {
    expect welder.center == Slides {}
    _ = welder.step(Reading { ..burning, arc_mv: 25_000 })
  }

  for _ in 0..256 { _ = welder.step(burning) }
  expect welder.pass.filter.trusted == 0 and welder.center == Slides {}
}

test "a short circuit and its recovery don't move the torch" {
  var welder = welder_in(:welding)
  start = each(0..256)
  for sample in 0..512 {
    arc_mv: i32 = match sample - start {
      0..=2 => 4000
      3..=4 => 25_000
      else => 12_000
    }

    _ = welder.step(Reading { ..burning, arc_mv, encoder_step: i32(sample / 32) })
    expect welder.center == Slides {} and welder.phase == :welding
  }
}

test "a slow swing still steers" {
  var welder = welder_in(:welding)
  welder.swing_by(6, :off_center)
  expect welder.center.cross_um > 100
}

// Bad swings

test "the torch has one overlap to find the seam in" {
  var welder = welder_in(:welding)
  welder.weld_to(200, has_groove: false)
  expect welder.position == 24 and welder.record.covered is none
  expect welder.record.latest_pass().interruption == :no_groove
}

test "a flawed swing that uses up the whole overlap interrupts the pass" {
  var welder = welder_in(:welding, Settings { ..quick, overlap_steps: 8 })
  welder.spoil_swing(:no_groove)
  expect welder.record.passes() == [Pass { struck_at: 0, interruption: :no_groove }]
}

test "a flawed swing at the start of a pass isn't recorded along with the good one after it" {
  var welder = welder_in(:welding)
  welder.spoil_swing(flaws[each(0..flaws.size)])
  expect welder.phase == :welding and welder.record.covered is none

  end = welder.position else 0
  welder.weld_to(end + 8)
  expect welder.record.passes()
    == [Pass { struck_at: 0, good: Interval { from: end + 1, to: end + 8 } }]
}

test "a spike on a swing's first sample doesn't pass flat plate off as a groove" {
  var welder = welder_in(:welding)
  for sample in 1..=256 {
    arc_mv: i32 = if sample == 1 { 24_000 } else { 12_000 }
    _ = welder.step(Reading { ..burning, arc_mv, encoder_step: i32(sample / 32) })
  }

  expect welder.record.covered is none
  expect welder.center == Slides {}
}

test "once the weld is good, one bad swing interrupts it" {
  var welder = welder_in(:welding)
  welder.weld_to(8)
  welder.weld_to(200, has_groove: false)
  expect welder.position == 16 and welder.record.covered == Interval { from: 1, to: 8 }
  expect welder.record.latest_pass().interruption == :no_groove
}

test "a flawed swing after a good one isn't recorded, and interrupts the pass" {
  var welder = welder_in(:welding)
  flaw = flaws[each(0..flaws.size)]
  welder.weld_to(8)
  welder.spoil_swing(flaw)
  expect welder.phase == :cooling
  expect welder.record.passes()
    == [Pass { struck_at: 0, good: Interval { from: 1, to: 8 }, interruption: flaw }]
}

// The tank's pace

test "a swing may be exactly as long as the limit" {
  var welder = welder_in(:welding, Settings { ..quick, max_steps_per_swing: 8 })
  welder.weld_to(8)
  expect welder.record.covered == Interval { from: 1, to: 8 }
}

test "a swing may be exactly as short as the limit" {
  var welder = welder_in(:welding)
  welder.weld_to(40)
  welder.swing_by(7)
  expect welder.record.passes() == [Pass { struck_at: 0, good: Interval { from: 1, to: 47 } }]
}

test "a tank that turns too fast leaves no good weld" {
  var welder = welder_in(:welding), command = Command {}
  for sample in 1..=256 {
    arc_mv = in_groove(command, 0)
    command = welder.step(Reading { ..burning, arc_mv, encoder_step: i32(sample / 4) })
  }

  expect welder.record.covered is none
  expect welder.record.latest_pass().interruption == :tank_too_fast
}

test "one slow swing is welded again, and the seam is finished" {
  var welder = welder_in(:welding)
  welder.weld_to(40)
  welder.swing_by(6)
  welder.back_up()
  welder.run_to(:welding)
  welder.weld_to(200)
  welder.run_to(:finished)
  expect welder.outcome() == :complete
  expect welder.record.passes() == [
    Pass { struck_at: 0, good: Interval { from: 1, to: 40 }, interruption: :tank_too_slow },
    Pass { struck_at: 20, good: Interval { from: 21, to: 124 } },
  ]
}

test "two slow swings in a row are a stall, whatever their voltages" {
  var welder = welder_in(:welding)
  voltages: [Interruption?] = [none, :unsteady_arc, :no_groove]
  welder.swing_by(6, voltages[each(0..3)])
  expect welder.phase == :welding
  welder.swing_by(each(-1, 0, 6), voltages[each(0..3)])
  expect welder.phase == :postflow and welder.fault == :tank_stalled
  expect welder.record.passes() == [Pass { struck_at: 0 }]
}

test "slow swings with a faster one between them aren't a stall" {
  var welder = welder_in(:welding)
  welder.swing_by(3)
  welder.spoil_swing(each(:unsteady_arc, :no_groove, :tank_too_fast))
  welder.swing_by(3)
  expect welder.phase == :welding
}

test "slow swings with a restart between them aren't a stall" {
  var welder = welder_in(:welding)
  welder.weld_to(40)
  welder.swing_by(6)
  welder.back_up()
  welder.run_to(:welding)
  welder.swing_by(6)
  expect welder.phase == :welding
}

test "with no least speed, the tank may stand or roll back for two swings" {
  var welder = welder_in(:welding, any_speed)
  welder.weld_to(40)
  steps = each(-1, 0)
  for _ in 0..2 { welder.swing_by(steps) }
  expect welder.phase == :welding
}

// The sectors

test "a sector has the center that it was welded about, and not the corrected one" {
  var welder = welder_in(:welding), command = Command {}
  for sample in 1..=256 {
    arc_mv = in_groove(command, 300)
    command = welder.step(Reading { ..burning, arc_mv, encoder_step: i32(sample / 32) })
  }

  expect welder.center.cross_um > 100
  expect welder.record.sectors[10]?.center == Slides {}
}

test "a sector has the voltage of a swing that began and ended within one step" {
  var welder =
    welder_in(:welding, Settings { ..any_speed, sector_count: 100, height_um_per_volt: 0 })
  var command = Command {}

  // Each step takes two swings, and the first of those in step 3 reads 700 mV high.
  for sample in 1..=5 * 512 {
    arc_mv = in_groove(command, 0) + if (sample - 1) / 256 == 6 { 700 } else { 0 }
    command = welder.step(Reading { ..burning, arc_mv, encoder_step: i32(sample / 512) })
  }

  expect welder.record.covered == Interval { from: 1, to: 5 }
  expect welder.record.sectors[1..5].map(sector => (sector?.high_mv else 0) > 12_600)
    == [false, false, true, false]
}
