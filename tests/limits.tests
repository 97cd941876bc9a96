// Whole welds beyond the limits in README.md, which show why it has them.

import random
import seamweld { Head, Interval, Outcome, Reading, Settings, Welder }
import seamweld/simulator { Tack, Tank, has_bead }
import ../test/support/trial { Trial }
import ./rig { Rig, checked_weld }
import ./tanks {
  any_mishaps, any_tacked_tank, bridging, flat_plate, gentle_tank, mishap_at, quick, quick_bridging,
  samples_per_ms, short_bridging, short_tank, small_tank,
}

// Fills, and an off-center start

test "beyond README.md's limits, each recorded step of a tacked tank still has a bead" (seed: u64) {
  var rng = random.new(seed)
  tank = any_tacked_tank(edit rng, max_fill_mm: 3.0, max_misalignment_mm: 4.0)
  trial = Trial.run(tank, quick_bridging, any_mishaps(edit rng), seed)
  expect trial.good_steps().all(step => has_bead(trial.head, step))
}

test "a fill's edge can make a torch that started off the seam look centered" {
  tacks = [Tack { first_step: 0, length_steps: 106, fill_mm: 1.5 }]
  trial = Trial.run(Tank { ..gentle_tank, misalignment_mm: 2.0, tacks }, quick_bridging)
  expect not trial.wrongly_good_steps().is_empty()
  expect trial.good_steps().all(step => has_bead(trial.head, step))
}

test "a tack that's too tall goes unnoticed in a small part of a swing" {
  tacks = [Tack { first_step: 569, length_steps: 6, fill_mm: 3.0 }]
  trial = Trial.run(Tank { ..gentle_tank, tacks }, quick_bridging)
  expect trial.wrongly_good_steps() == [569, 570, 571, 572, 573, 574]
  expect trial.good_steps().all(step => has_bead(trial.head, step))
}

test "a tack that stands above the plate can go unwelded in its first steps" {
  tacks = [Tack { first_step: 1555, length_steps: 172, fill_mm: 2.75 }]
  trial = Trial.run(Tank { ..short_tank, tacks }, short_bridging)
  expect trial.wrongly_good_steps() == [1555, 1556, 1557, 1558]
}

test "a short tack level with the plate can go unwelded at the end of a long bridge" {
  tacks = [
    Tack { first_step: 1060, length_steps: 200, fill_mm: 1.0 },
    Tack { first_step: 1257, length_steps: 3, fill_mm: 2.55 },
  ]
  trial = Trial.run(Tank { ..short_tank, tacks }, short_bridging)
  expect trial.wrongly_good_steps() == [1257, 1258, 1259]
}

test "a short, tall tack can use up every restart" {
  tacks = [Tack { first_step: 503, length_steps: 17, fill_mm: 2.0 }]
  report = checked_weld(Tank { tacks }, bridging)
  expect report.outcome == :incomplete(:out_of_restarts(:wrong_height))
}

// The arc

test "an ignition that outlasts settle_ms steers the torch" {
  settle_ms = each(0, 100)
  var rig = Rig.new(Tank { wander_mm: 0.0, ovality_mm: 0.0 }, Settings { settle_ms })
  rig.run_to(:welding)
  for _ in 0..500 * samples_per_ms { rig.step() }
  expect (rig.welder.center.height_um < -100) == (settle_ms == 0)
}

test "a target voltage that doesn't suit the head gives a complete seam with unwelded steps" {
  trial = Trial.run(small_tank, Settings { ..quick, target_mv: 10_000 })
  expect trial.report.outcome == :complete and not trial.wrongly_good_steps().is_empty()
}

// Sampling

test "at 452 samples a second, ripple can pass flat plate off as a groove" {
  trial = Trial.run(flat_plate, Settings { sample_hz: 452 }, seed: 8)
  expect not trial.wrongly_good_steps().is_empty()
}

test "with a very short swing, ripple can pass for a groove at a high sample rate" {
  settings = Settings { sample_hz: 20_000, swing_ms: 20, min_steps_per_swing: 0 }

  // A swing was taken for good, though this one is too short to finish a step.
  expect Trial.run(flat_plate, settings).report.record.covered == Interval { from: 18, to: 18 }
}

// The sensors and the slides

test "a voltage reading that freezes passes for a bridge, though the arc has gone out" {
  var rig = Rig.new(gentle_tank, quick_bridging, mishap_at(1150, :arc_out))
  while rig.welder.position != 1140 { rig.step() }
  while rig.welder.outcome() is none {
    rig.step_with(reading => Reading { ..reading, arc_mv: 12_000 })
  }

  expect rig.welder.outcome() == :complete and not rig.head.is_welded(1170)
}

test "a tank that turns on through the burnback goes unnoticed" {
  var rig = Rig.new(small_tank, quick)
  rig.run_to(:burning_back)
  end = rig.welder.position else 0
  for steps in 1..=30 {
    rig.step_with(reading => Reading { ..reading, encoder_step: i32((end + steps) % 1200) })
  }

  while rig.welder.outcome() is none {
    rig.step_with(reading => Reading { ..reading, encoder_step: i32((end + 30) % 1200) })
  }

  expect rig.welder.outcome() == :complete and rig.welder.record.covered?.to == end
}

test "with a coarse encoder, a bridge's last sector can go unmarked" {
  set_time_limit(120s)
  tacks = [Tack { first_step: 90, length_steps: 2, fill_mm: 1.5 }]
  tank = Tank { steps_per_turn: 360, steps_per_second: 0.286, tacks }
  coarse = Settings {
    sample_hz: 1000,
    steps_per_turn: 360,
    stall_ms: 6000,
    min_steps_per_swing: 0,
    overlap_steps: 2,
    max_bridge_steps: 4,
  }

  report = checked_weld(tank, coarse)
  expect report.outcome == :complete
  expect report.record.sectors[90..92].map(sector => sector?.is_bridged) == [true, false]
}

test "a second weld strikes into the tank, if the slides weren't zeroed again" {
  set_time_limit(120s)
  settings = Settings { lift_um: 3000, max_restarts: 0 }
  var rig = Rig.new(Tank {}, settings, mishap_at(4500, :short_circuit(300ms)))
  rig.run_to(:finished)
  rig.welder = Welder.new(settings)
  rig.run_to(:striking)
  for _ in 0..100 * samples_per_ms { rig.step() }
  reading = with Head = edit rig.head { Head.sense() }
  expect rig.command.arc == :igniting and reading.arc_mv <= settings.short_mv
}

// The gas

test "gas that's cut during the wait for the torch can end a weld that it otherwise wouldn't" {
  set_time_limit(120s)
  lower_ms = each(200, 10_000)
  var rig = Rig.new(Tank {}, Settings { lift_um: 3000, lower_ms }, mishap_at(300, :arc_out))
  rig.run_to(:backing_up)
  rig.run_to(:purging)
  for _ in 0..1000 * samples_per_ms { rig.step() }
  for _ in 0..3500 * samples_per_ms {
    rig.step_with(reading => Reading { ..reading, gas_ml_per_min: 0 })
  }

  while rig.welder.phase is not :welding | :finished { rig.step() }
  expect rig.welder.outcome() == if lower_ms == 200 { none } else { Outcome.incomplete(:no_gas) }
}
