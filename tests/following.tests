// Whole welds that try how the torch finds the seam and follows it.

import random
import seamweld { Interval, Settings }
import seamweld/simulator { Tank }
import ./rig { Rig, checked_weld }
import ./tanks { any_mishaps, flat_plate, quick, small_tank }

// Steering

test "a wandering seam is welded in one pass, from any angle" {
  report = checked_weld(Tank { ..small_tank, start_step: each(0, 123, 1199) }, quick)
  expect report.outcome == :complete and report.record.passes().size == 1
}

// This seam moves up to 0.16 mm in a swing. Correcting half the error lags it by two swings, a
// sector can be half a swing from the middle of its own, and a change of height between the two
// ends reads as another half. That makes 0.48 mm.
test "the record traces the seam by angle" {
  tank = Tank { ..small_tank, start_step: 700 }
  for degree, slot in checked_weld(tank, quick).record.sectors {
    sector = slot else panic("a complete seam has every sector")
    (cross_mm, height_mm) = tank.seam_mm((F64(degree) + 0.5) * 1200.0 / 360.0)
    expect (F64(sector.center.cross_um) / 1000.0 - cross_mm).abs() < 0.5
    expect (F64(sector.center.height_um) / 1000.0 - height_mm).abs() < 0.5
    expect 11_600 < sector.low_mv <= sector.high_mv < 12_400
  }
}

test "a torch that doesn't steer loses a wandering seam" {
  report = checked_weld(small_tank, Settings { ..quick, max_correction_um: 0 })
  expect report.outcome is :incomplete(:out_of_restarts(_))
}

test "a torch that starts off center finds the seam before anything is recorded" {
  report =
    checked_weld(Tank { ..small_tank, wander_mm: 0.0, misalignment_mm: each(-1.5, 1.5) }, quick)
  expect report.outcome == :complete
  expect report.record.covered is some(covered) and covered.from > 20
}

test "a slide with just enough travel follows the seam" {
  set_time_limit(120s)
  var rig = Rig.new(Tank {}, Settings { height_travel_um: 3100 })
  rig.finish_with_torch_down()
  rig.expect_sound(passes: 1)
}

test "a seam that rises beyond the slide's travel ends the weld in its first pass" {
  report = checked_weld(Tank {}, Settings { height_travel_um: 2000 })
  expect report.outcome == :incomplete(:out_of_travel) and report.record.passes().size == 1
  expect report.record.covered == Interval { from: 1, to: 2101 }
}

// Flat plate

test "a bead on flat plate isn't a seam" {
  report = checked_weld(Tank { ..small_tank, groove_depth_mm: 0.0, ovality_mm: 0.0 }, quick)
  expect report.outcome == :incomplete(:out_of_restarts(:no_groove))
  expect report.record.covered is none
}

// Noise is random, so no length of swing rules this out for every seed.
test "flat plate gets no good weld, at any length of swing that's accepted" {
  set_time_limit(120s)
  settings = Settings { sample_hz: 2 * each(1..=300), max_restarts: 2 }
  if settings.error() is none {
    expect checked_weld(flat_plate, settings).record.covered is none
  }
}

test "a sample rate at which noise would pass for a groove is refused" {
  expect checked_weld(flat_plate, Settings { sample_hz: 128 }) fails :swing_too_brief
}

// The groove and the weave

test "a groove of 1 mm is welded in one pass, and so is a weave of 1 mm" {
  set_time_limit(120s)
  (groove_depth_mm, weave_um) = each((1.0, 2000), (2.5, 1000))
  var rig = Rig.new(Tank { groove_depth_mm }, Settings { weave_um })
  rig.finish_with_torch_down()
  rig.expect_sound(passes: 1)
}

test "a groove of 3.5 mm is welded in one pass" {
  set_time_limit(120s)
  var rig = Rig.new(Tank { groove_depth_mm: 3.5 })
  rig.finish_with_torch_down()
  rig.expect_sound(passes: 1)
}

test "a groove of 6 mm is welded if the settings allow it" {
  set_time_limit(120s)
  var rig = Rig.new(Tank { groove_depth_mm: 6.0 }, Settings { max_groove_mv: 1300 })
  rig.finish_with_torch_down()
  rig.expect_sound(passes: 1)
}

test "the widest weave that the settings allow is welded in one pass" {
  set_time_limit(120s)
  settings = each(Settings { weave_um: 2500 }, Settings { weave_um: 3000, max_weave_um: 3000 })
  var rig = Rig.new(Tank {}, settings)
  rig.finish_with_torch_down()
  rig.expect_sound(passes: 1)
}

test "a groove or a weave that's too small to feel gets no good weld" {
  (groove_depth_mm, weave_um) = each((0.5, 2000), (2.5, 300))
  report = checked_weld(Tank { groove_depth_mm }, Settings { weave_um })
  expect report.outcome == :incomplete(:out_of_restarts(:no_groove))
  expect report.record.passes().all(pass => pass.good is none)
}

test "a deep groove gets no good weld" {
  set_time_limit(120s)
  report = checked_weld(Tank { groove_depth_mm: each(4.5, 7.0) })
  expect report.outcome == :incomplete(:out_of_restarts(:groove_too_deep))
  expect report.record.passes().all(pass => pass.good is none)
}

test "a weave over max_weave_um is refused, and so is no weave at all" {
  expect checked_weld(Tank {}, Settings { weave_um: each(2501, 4000) }) fails :weave_too_wide
  expect checked_weld(Tank {}, Settings { weave_um: 0 }) fails :no_weave
}

test "however deep the groove, only welded steps are recorded" (seed: u64) {
  var rng = random.new(seed)
  tank = Tank {
    ..small_tank,
    groove_depth_mm: 10.0 * rng.float(),
    misalignment_mm: 2.0 * (rng.float() - 0.5),
  }

  _ = checked_weld(tank, quick, any_mishaps(edit rng), seed)
}

test "with any weave that's accepted, only welded steps are recorded" (seed: u64) {
  var rng = random.new(seed)
  settings = Settings { ..quick, weave_um: rng.below(6000) }
  tank = Tank { ..small_tank, groove_depth_mm: 1.0 + 2.5 * rng.float() }
  if settings.error() is none {
    _ = checked_weld(tank, settings, any_mishaps(edit rng), seed)
  }
}
