// Whole welds with the lift turned on.

import random
import seamweld { Command, Head, Pass, Reading, Settings, Slides, Welder }
import seamweld/simulator { SimulatedHead, Tank }
import ./rig { Rig, checked_weld }
import ./tanks {
  any_mishaps, any_tacked_tank, bridging, mishap_at, quick, quick_bridging, samples_per_ms,
  small_tank, tacked_tank,
}

const lifting = Settings { lift_um: 3000 }

// Runs through the first interruption, up to the command that sends the torch back down.
fn Rig.lift_and_lower(edit self) {
  @hold_lift(0, until: :cooling)
  @hold_lift(3000, until: :purging)
  expect @lift_um() == 0
}

fn Rig.expect_strike_after(edit self, ms: Int) {
  start = @samples
  @hold_lift(0, until: :striking)
  expect ms * samples_per_ms <= @samples - start <= (ms + 1) * samples_per_ms
}

// When the torch is up

test "the torch is up from the lost arc until the tank has backed up, and the strike waits for it" {
  set_time_limit(120s)
  var rig = Rig.new(Tank {}, lifting, mishap_at(9000, :arc_out)), center = Slides {}
  while rig.welder.phase != :cooling {
    center = rig.welder.center
    rig.step()
  }

  expect rig.command.arc == :off
  rig.hold_lift(3000, until: :backing_up)
  while rig.command.turn == :back {
    expect rig.command.slides == Slides { ..center, height_um: center.height_um + 3000 }
    rig.step()
  }

  expect rig.command.slides == center
  rig.expect_strike_after(200)
  rig.finish_with_torch_down()
  rig.expect_sound(passes: 2)
}

test "a failed strike lifts the torch for the cooling time, though the tank needn't back up" {
  var rig = Rig.new(Tank {}, lifting)
  while rig.welder.phase != :cooling {
    rig.step_with(reading => Reading { ..reading, arc_mv: 70_000 })
  }

  expect rig.welder.record.passes() == [Pass { struck_at: 0, interruption: :no_ignition }]
  for _ in 0..=1000 * samples_per_ms {
    expect rig.command == Command { gas_valve_open: true, slides: Slides { height_um: 3000 } }
    rig.step()
  }

  expect rig.command == Command { gas_valve_open: true }
  rig.expect_strike_after(200)
}

test "the torch lifts off a tack, and the restart crosses the whole tack again" {
  set_time_limit(120s)
  mishaps = mishap_at(1600, :arc_out)
  var rig = Rig.new(tacked_tank, Settings { ..bridging, lift_um: 3000 }, mishaps)
  rig.lift_and_lower()
  rig.finish_with_torch_down()
  rig.expect_sound(passes: 2)
}

test "a short circuit that leaves no restart has the torch up through the last command" {
  set_time_limit(120s)
  settings = Settings { ..lifting, max_restarts: 0 }
  var rig = Rig.new(Tank {}, settings, mishap_at(9000, :short_circuit(300ms)))
  rig.hold_lift(0, until: :postflow)
  rig.hold_lift(3000, until: :finished)
  expect rig.welder.outcome() == :incomplete(:out_of_restarts(:short_circuit))
  expect rig.lift_um() == 3000
}

test "a stop while the tank backs up halts it at once, and leaves the torch up" {
  set_time_limit(120s)
  var rig = Rig.new(Tank {}, lifting, mishap_at(9000, :arc_out))
  rig.run_to(:backing_up)
  for _ in 0..1000 * samples_per_ms { rig.step() }
  expect rig.command.turn == :back

  rig.step_with(reading => Reading { ..reading, stop_requested: true })
  expect rig.command.turn == :stop
  rig.hold_lift(3000, until: :finished)
  expect rig.welder.outcome() == :incomplete(:stop_requested) and rig.lift_um() == 3000
}

// The wait for it to come down

test "a long wait for the torch delays only the second strike" {
  set_time_limit(120s)
  var rig = Rig.new(Tank {}, Settings { ..lifting, lower_ms: 10_000 }, mishap_at(9000, :arc_out))
  var unlifted = Rig.new(Tank {})
  rig.run_to(:striking)
  unlifted.run_to(:striking)
  expect rig.samples == unlifted.samples

  rig.lift_and_lower()
  rig.expect_strike_after(10_000)
  rig.finish_with_torch_down()
  rig.expect_sound(passes: 2)
}

test "a torch that's down before the gas is confirmed doesn't delay the strike" {
  set_time_limit(120s)
  var rig = Rig.new(Tank {}, lifting, mishap_at(9000, :gas_cut(6s)))
  var unlifted = Rig.new(Tank {}, mishaps: mishap_at(9000, :gas_cut(6s)))
  rig.lift_and_lower()
  rig.hold_lift(0, until: :striking)
  unlifted.run_to(:cooling)
  unlifted.run_to(:striking)
  expect rig.samples == unlifted.samples
}

test "a weld whose gas doesn't return ends with the torch down" {
  set_time_limit(120s)
  var rig = Rig.new(Tank {}, lifting, mishap_at(9000, :gas_cut(60s)))
  rig.lift_and_lower()
  rig.finish_with_torch_down()
  expect rig.welder.outcome() == :incomplete(:no_gas) and rig.lift_um() == 0
}

// The lift may be more than the slide's travel, and the torch may still be coming down at the
// strike.
test "however the torch is lifted and lowered, only welded steps are recorded" (seed: u64) {
  var rng = random.new(seed)
  settings = Settings { ..quick, lift_um: rng.below(30_000), lower_ms: rng.below(500) }
  _ = checked_weld(small_tank, settings, any_mishaps(edit rng), seed)
}

// When nothing lifts it

test "a short circuit that's ridden through lifts nothing" {
  set_time_limit(120s)
  var rig =
    Rig.new(Tank {}, Settings { ..lifting, max_restarts: 0 }, mishap_at(9000, :short_circuit(5ms)))
  rig.finish_with_torch_down()
  rig.expect_sound(passes: 1)
}

test "a stop alone never lifts the torch" {
  set_time_limit(120s)
  var rig = Rig.new(Tank {}, lifting, mishap_at(9000, :stop_button))
  rig.finish_with_torch_down()
  expect rig.welder.outcome() == :incomplete(:stop_requested) and rig.lift_um() == 0
}

test "with no lift, the time to lower the torch changes no command" {
  set_time_limit(120s)
  var rig = Rig.new(Tank {}, Settings { lower_ms: 10_000 }, mishap_at(9000, :arc_out))
  var usual = Rig.new(Tank {}, mishaps: mishap_at(9000, :arc_out))
  while usual.welder.outcome() is none {
    rig.step()
    usual.step()
    expect rig.command == usual.command and rig.lift_um() == 0
  }

  rig.finish_with_torch_down()
  rig.expect_sound(passes: 2)
}

test "the lift's settings change no command until the torch is lifted" (seed: u64) {
  set_time_limit(120s)
  var rng = random.new(seed)
  lift_um = rng.below(2) * rng.below(30_000)
  var welder = Welder.new(Settings { ..quick_bridging, lift_um, lower_ms: rng.below(10_000) })
  var plain = Welder.new(quick_bridging)
  tank = any_tacked_tank(edit rng, max_fill_mm: 2.0, max_misalignment_mm: 1.0)
  with Head = SimulatedHead.new(tank, quick_bridging.sample_hz, any_mishaps(edit rng), seed) {
    while plain.outcome() is none {
      reading = Head.sense()
      command = plain.step(reading)
      if lift_um > 0 and plain.record.passes().last()?.interruption is not none { return }
      expect welder.step(reading) == command
      Head.apply(command)
    }
  }

  expect welder.outcome() == plain.outcome()
}
