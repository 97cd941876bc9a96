// Whole welds of tanks whose groove is filled by tacks, or by the driver's own bead.

import random
import seamweld { Interval, Pass, Record, Report, Settings }
import seamweld/simulator { Mishap, Tack, Tank, Trouble }
import ./rig { Rig, checked_weld }
import ./tanks {
  any_mishaps, any_tacked_tank, bridging, filling_tank, flat_plate, gentle_tank, mishap_at, quick,
  quick_bridging, short_bridging, short_tank, small_tank, tack, tacked_tank,
}

fn is_bridged(record: Record, sector: Int) -> Bool { record.sectors[sector]?.is_bridged == true }

// With bridging off

test "with bridging off, a tack or a bead that fills the groove ends the weld" {
  tacks = [Tack { first_step: 150, length_steps: 80, fill_mm: 1.5 }]
  tank = each(Tank { ..small_tank, tacks }, Tank { ..small_tank, bead_fill_mm: 1.5 })
  expect checked_weld(tank, quick).outcome is :incomplete(:out_of_restarts(_))
}

test "with bridging off, the first tack uses up the restarts" {
  report = checked_weld(tacked_tank)
  expect report.outcome is :incomplete(:out_of_restarts(_)) and not report.record.is_good(1550)
}

// Crossing a tack

test "a tacked tank is welded in one pass, with the torch held across each tack" {
  set_time_limit(120s)
  var rig = Rig.new(tacked_tank, bridging)
  while rig.welder.position != 1530 { rig.step() }
  held = rig.welder.center
  while rig.welder.position != 1661 {
    expect rig.welder.center == held
    rig.step()
  }

  rig.run_to(:finished)
  rig.expect_sound(passes: 1)
  expect [0, 10, 15, 16, 20].filter(sector => is_bridged(rig.welder.record, sector)) == [0, 15, 16]
}

test "within README.md's limits, only welded steps of a tacked tank are recorded" (seed: u64) {
  var rng = random.new(seed)
  tank = any_tacked_tank(edit rng, max_fill_mm: 2.4, max_misalignment_mm: 1.0)
  _ = checked_weld(tank, quick_bridging, any_mishaps(edit rng), seed)
}

// The weld is stopped, since a closing overlap would weld over a wrong step at the start.
test "with the deepest grooves and widest weaves allowed, only welded steps of tacks are recorded" (
  seed: u64,
) {
  var rng = random.new(seed)
  tank = Tank {
    ..any_tacked_tank(edit rng, max_fill_mm: 2.4, max_misalignment_mm: 0.5),
    groove_depth_mm: 2.5 + rng.float(),
  }

  mishaps = any_mishaps(edit rng) + [Mishap { after_steps: 1150, trouble: :stop_button }]
  _ = checked_weld(
    tank,
    Settings { ..quick_bridging, weave_um: 2000 + rng.below(501) },
    mishaps,
    seed,
  )
}

// The length of a bridge

test "a tack that's too long ends the weld after one strike" {
  report = checked_weld(Tank { ..filling_tank, tacks: [tack(1500, 400)] }, bridging)
  expect report.outcome == :incomplete(:groove_lost) and report.record.passes().size == 1
  for step in 1520..36_000 { expect not report.record.is_good(step) }
}

test "flat plate isn't bridged" {
  report = checked_weld(Tank { ..flat_plate, bead_fill_mm: 1.5 }, bridging)
  expect report.outcome == :incomplete(:groove_lost)
  expect report.record.passes() == [Pass { struck_at: 0 }]
}

test "tacks within a swing of each other count as one" {
  report = checked_weld(Tank { tacks: [tack(508), tack(692)] }, bridging)
  expect report.outcome == :incomplete(:groove_lost)
  expect report.record.covered == Interval { from: 1, to: 514 }
}

test "two close tacks are crossed with a longer bridge, or with more groove between them" {
  set_time_limit(120s)
  (max_bridge_steps, second) = each((400, 692), (240, 740))
  var rig = Rig.new(Tank { tacks: [tack(508), tack(second)] }, Settings { max_bridge_steps })
  rig.finish_with_torch_down()
  rig.expect_sound(passes: 1)
}

// A tack at the start

test "a weld may start on a tack" {
  set_time_limit(120s)
  report = checked_weld(Tank { ..filling_tank, tacks: [tack(35_950)] }, bridging)
  expect report.outcome == :complete
  expect report.record.passes() is [only] and only.good?.from == 1
}

test "a seam that starts off center on a tack is finished in two passes" {
  set_time_limit(120s)
  tank = Tank { misalignment_mm: 0.8, bead_fill_mm: 2.0, tacks: [tack(0, 120)] }
  var rig = Rig.new(tank, bridging)
  rig.finish_with_torch_down()
  rig.expect_sound(passes: 2)
}

test "a seam that starts off center on a tack is finished" (seed: u64) {
  set_time_limit(120s)
  var rng = random.new(seed)
  tank = Tank {
    ..short_tank,
    misalignment_mm: each(-1.0, 1.0) * (0.6 + 0.4 * rng.float()),
    tacks: [
      Tack { first_step: 0, length_steps: 100 + rng.below(73), fill_mm: 1.5 + 0.4 * rng.float() },
    ],
    bead_fill_mm: 1.9 + 0.2 * rng.float(),
  }

  expect checked_weld(tank, short_bridging, seed: seed).outcome == :complete
}

// Interruptions

test "after the arc goes out on a tack, the restart crosses the whole tack again" {
  set_time_limit(120s)
  report = checked_weld(tacked_tank, bridging, mishap_at(1600, :arc_out))
  expect report.outcome == :complete

  [first, second] = report.record.passes() else panic("there should be one restart")
  expect first.good is some(good) and good.to < 1520 and second.struck_at < 1400
}

test "a stop on a tack leaves its bridge unrecorded" {
  report = checked_weld(tacked_tank, bridging, mishap_at(1600, :stop_button))
  expect report.outcome == :incomplete(:stop_requested)
  expect not report.record.is_good(1550) and report.record.sectors[16] is none
}

test "a restart bridges the driver's own bead" {
  set_time_limit(120s)
  after_steps = each(9000, 36_060)
  report = checked_weld(filling_tank, bridging, mishap_at(after_steps, :arc_out))
  expect report.outcome == :complete and report.record.passes().size == 2
  expect is_bridged(report.record, 89) == (after_steps == 9000)
}

test "a tacked seam is finished wherever it's interrupted, and every tack is marked" (seed: u64) {
  var rng = random.new(seed)
  tacks = List.filled_by(4, at => Tack {
    first_step: 300 * at + rng.below(150),
    length_steps: 45 + rng.below(15),
    fill_mm: 1.5,
  })

  places = [
    rng.below(40),
    tacks[1].first_step + rng.below(60),
    rng.below(1200),
    1200 + rng.below(60),
  ]
  troubles: [Trouble] = [:arc_out, :short_circuit(100ms), :gas_cut(300ms)]
  mishaps = [Mishap { after_steps: places[rng.below(4)], trouble: troubles[rng.below(3)] }]

  tank = Tank { ..gentle_tank, start_step: rng.below(1200), tacks, bead_fill_mm: 1.5 }
  settings = Settings { ..quick_bridging, burnback_ms: 1000, sector_count: 1200 }
  report = checked_weld(tank, settings, mishaps, seed)
  expect report.outcome == :complete
  for tack in tacks {
    middle = (tank.start_step + tack.first_step + tack.length_steps / 2) % 1200
    expect report.record.sectors[middle]?.is_bridged == true
  }
}

// Early restarts

const early_arc_out = mishap_at(30, :arc_out)

test "the last bridge may cross an early restart's good weld" {
  set_time_limit(120s)
  var rig = Rig.new(Tank { ..filling_tank, tacks: [tack(35_750)] }, bridging, early_arc_out)
  rig.finish_with_torch_down()
  rig.expect_sound(passes: 2)
  expect rig.welder.record.covered?.from == 1
}

test "an early restart doesn't excuse a tack that's too long" {
  set_time_limit(120s)
  report =
    checked_weld(Tank { ..filling_tank, tacks: [tack(35_600, 400)] }, bridging, early_arc_out)
  expect report.outcome == :incomplete(:groove_lost)
}

test "a seam with a tack near its end is finished after an early restart" (seed: u64) {
  set_time_limit(120s)
  var rng = random.new(seed)
  tacks = [Tack { first_step: 2100 + rng.below(150), length_steps: 172, fill_mm: 1.5 }]
  tank = Tank { ..short_tank, start_step: rng.below(2400), tacks }
  mishaps = [Mishap { after_steps: rng.below(120), trouble: :arc_out }]
  expect checked_weld(tank, short_bridging, mishaps, seed).outcome == :complete
}

// Tall tacks

fn with_tall_tack(fill_mm: F64) -> Tank {
  Tank { ..filling_tank, tacks: [Tack { ..tack(17_850), fill_mm }] }
}

test "a tack just below the plate is welded in one pass" {
  set_time_limit(120s)
  var rig = Rig.new(with_tall_tack(2.4), bridging)
  rig.finish_with_torch_down()
  rig.expect_sound(passes: 1)
}

test "a tack about level with the plate is welded, with a restart" {
  set_time_limit(120s)
  var rig = Rig.new(with_tall_tack(2.55), bridging)
  rig.finish_with_torch_down()
  rig.expect_sound(passes: 2)
}

// The seam rises toward the torch at the first and the third tack, and falls away at the others.
fn weld_level_tacks(seed: u64) -> Report {
  var rng = random.new(seed)
  tacks = List.filled_by(4, at => Tack {
    first_step: 600 * at + rng.below(100),
    length_steps: 172,
    fill_mm: 2.4 + 0.25 * rng.float(),
  })

  checked_weld(Tank { ..short_tank, tacks }, short_bridging, seed: seed)
}

test "long tacks about level with the plate are welded all along" (seed: u64) {
  set_time_limit(120s)
  report = weld_level_tacks(seed)
  has_two_early_restarts = report.record.passes().count(pass => pass.struck_at < 0) >= 2
  expect report.outcome == :complete
    or has_two_early_restarts and report.outcome == :incomplete(:groove_lost)
}

test "a second early restart counts the first one's bead as new, along with the tack after it" {
  report = weld_level_tacks(331_700_921_151_416_285)
  expect report.outcome == :incomplete(:groove_lost)
  expect report.record.passes() is [_, second, _] and second.good is some(good) and good.to < 1
}
