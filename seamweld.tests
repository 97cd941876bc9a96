// Whole welds on the simulated head, with `weld` taken as a whole. tests/ has a file for each
// topic.

import random
import ./simulator { Mishap, SimulatedHead, Tank }
import ./tests/rig { checked_weld }
import ./tests/tanks { any_mishaps, mishap_at, quick, small_tank }

test "with no mishap, the seam is complete in one pass" {
  set_time_limit(120s)
  report = checked_weld(Tank {})
  expect report.outcome == :complete
  expect report.record.passes() == [Pass { struck_at: 0, good: Interval { from: 1, to: 36_121 } }]
}

test "a weld that can't go on says why" {
  expect checked_weld(small_tank, quick, mishap_at(150, :jam)).outcome == :incomplete(:tank_stalled)
  expect checked_weld(small_tank, quick, mishap_at(150, :gas_cut(1h))).outcome
    == :incomplete(:no_gas)
  expect checked_weld(small_tank, quick, mishap_at(150, :stop_button)).outcome
    == :incomplete(:stop_requested)

  cramped = Settings { ..quick, cross_travel_um: 3000 }
  expect checked_weld(small_tank, cramped).outcome == :incomplete(:out_of_travel)
}

test "whatever goes wrong, only welded steps are recorded" (seed: u64) {
  var rng = random.new(seed)
  mishaps = any_mishaps(edit rng)
  tank = Tank {
    ..small_tank,
    start_step: rng.below(1200),
    wander_mm: 4.0 * (rng.float() - 0.5),
    ovality_mm: 2.0 * (rng.float() - 0.5),
    misalignment_mm: 8.0 * (rng.float() - 0.5),
  }

  _ = checked_weld(tank, quick, mishaps, seed)
}

test "a gas cut that only shows after the burnback leaves a covered seam incomplete" {
  mishaps = [
    Mishap { after_steps: 72, trouble: :arc_out },
    Mishap { after_steps: 1275, trouble: :gas_cut(300ms) },
  ]
  report = checked_weld(Tank { ..small_tank, start_step: 673 }, quick, mishaps, seed: 7)
  expect report.outcome == :incomplete(:postflow_lost)
  for step in 0..1200 { expect report.record.is_good(step) }
}

// Sums up every command of a random weld with bridging off, whose groove and weave suit the
// defaults.
fn checksum_of_weld(seed: u64) -> u32 {
  var rng = random.new(seed), checksum: u32 = 0
  tank = Tank {
    ..small_tank,
    groove_depth_mm: 1.5 + 1.5 * rng.float(),
    misalignment_mm: 3.0 * (rng.float() - 0.5),
    bead_fill_mm: 0.8 * rng.float(),
  }

  var welder = Welder.new(Settings { ..quick, weave_um: 1500 + rng.below(1001), lift_um: 3000 })
  with Head = SimulatedHead.new(tank, quick.sample_hz, any_mishaps(edit rng), seed) {
    while welder.outcome() is none {
      command = welder.step(Head.sense())
      Command { gas_valve_open, arc, wire_feeding, turn, slides } = command
      switches = Int(gas_valve_open) + 2 * Int(wire_feeding) + 4 * Int(arc) + 16 * Int(turn)
      for part in [switches, slides.cross_um, slides.height_um] {
        checksum = checksum *% 31 +% u32.wrap(part)
      }

      Head.apply(command)
    }
  }

  checksum
}

test "with bridging off, the commands of twelve random welds keep their checksums" {
  expect List.filled_by(12, seed => checksum_of_weld(u64(seed))) == [
    175_128_377, 4_293_831_889, 2_824_590_766, 2_783_608_568, 2_974_071_015, 3_588_180_399,
    2_118_844_259, 871_100_135, 1_251_786_034, 2_000_724_066, 502_186_225, 676_359_814,
  ]
}
