// Proves when the torch is lifted, and what has to wait for it, over a whole weld.

part of proved

// Whatever a new welder is given, no command has the arc on and the torch off the weave's center.
// Once any has lifted it, the arc also needs the torch to have been down for the lowering time.
pub fn arc_waits_for_the_torch(settings: Settings, readings: [Reading]) -> ProofOnly<Bool>
    fails SettingsError {
  proved require settings.error() is none
  claim succeeds and result

  var welder = Welder.new(settings)
  spec lowering_time = settings.periods(settings.lower_ms)
  spec var was_ever_up = false
  spec var has_held = true

  // How many commands in a row have had the torch down.
  spec var down_for = 0
  for reading in readings {
    invariant welder.phase.arc is :off or welder.lowering.periods_left == 0
    invariant not welder.is_lifted or welder.lowering.periods_left == lowering_time
    invariant not was_ever_up or down_for + welder.lowering.periods_left >= lowering_time

    command = step_with_lift_facts(edit welder, reading)
    spec is_down = command.slides.height_um == welder.center.height_um
    spec has_waited = not was_ever_up or down_for * 1000 >= settings.lower_ms * settings.sample_hz
    spec has_held = has_held and (command.arc is :off or is_down and has_waited)
    spec was_ever_up = was_ever_up or not is_down
    spec down_for = if is_down { down_for + 1 } else { 0 }
  }

  proof_only(has_held)
}

// Whatever a new welder is given, the torch is up from the command that switches the arc off for an
// interruption until the next purge, and at no other time.
pub fn only_interruptions_lift(settings: Settings, readings: [Reading]) -> ProofOnly<Bool>
    fails SettingsError {
  proved require settings.error() is none
  claim succeeds and result

  var welder = Welder.new(settings)
  spec var is_up = false
  spec var has_held = true
  for reading in readings {
    invariant welder.is_lifted == (is_up and settings.lift_um > 0)

    spec was_arc_on = welder.phase.arc is not :off
    command = step_with_lift_facts(edit welder, reading)
    spec is_up =
      is_up and welder.phase is not :purging or was_arc_on and welder.record.is_interrupted()
    spec wanted = welder.center.height_um + if is_up { settings.lift_um } else { 0 }
    spec has_held = has_held and command.slides.height_um == min(wanted, settings.height_travel_um)
  }

  proof_only(has_held)
}

// Whatever a new welder is given, a purge only goes on while the gas is unconfirmed, or while it's
// within the lowering time of its start and there has been a lift.
pub fn strike_waits_no_longer(settings: Settings, readings: [Reading]) -> ProofOnly<Bool>
    fails SettingsError {
  proved require settings.error() is none
  claim succeeds and result

  var welder = Welder.new(settings)
  spec lowering_time = settings.periods(settings.lower_ms)
  spec preflow_time = settings.periods(settings.preflow_ms)
  spec var has_lifted = false
  spec var has_held = true

  // How many samples in a row have had flow through an open valve, and have been taken in a purge.
  spec var flowing_for = 0
  spec var purging_for = 0
  for reading in readings {
    invariant welder.settings == settings and has_held and flowing_for >= 0 and purging_for >= 0
    invariant has_lifted or welder.lowering.periods_left == 0
    invariant welder.lowering.periods_left <= max(lowering_time - purging_for, 0)
    invariant welder.phase is :postflow | :finished
      or welder.preflow.periods_left <= max(preflow_time - flowing_for, 0)

    spec before = welder.phase
    _ = step_with_lift_facts(edit welder, reading)
    spec has_flow = before.gas_valve_open and reading.gas_ml_per_min >= settings.min_gas_ml_per_min
    spec goes_on = before is :purging and welder.phase is :purging
    spec flowing_for = if has_flow { flowing_for + 1 } else { 0 }
    spec purging_for = if goes_on { purging_for + 1 } else { 0 }
    spec has_lifted = has_lifted or settings.lift_um > 0 and welder.record.is_interrupted()
    spec must_wait = flowing_for <= preflow_time or has_lifted and purging_for <= lowering_time
    spec has_held = has_held and (must_wait or not goes_on)
  }

  proof_only(has_held)
}

// The laws above count samples. This shows how one sample changes the lift and the timers that a
// strike waits for, so that the three loops share one search of all the ways to be interrupted.
fn step_with_lift_facts(edit welder: Welder, reading: Reading) -> Command {
  spec before = old welder
  spec settings = before.settings
  spec has_flow =
    before.phase.gas_valve_open and reading.gas_ml_per_min >= settings.min_gas_ml_per_min
  proved require welder.phase.arc is :off or not welder.record.is_interrupted()
  claim welder.settings == settings and result.arc == welder.phase.arc
  claim result.slides.height_um == min(
    welder.center.height_um + if welder.is_lifted { settings.lift_um } else { 0 },
    settings.height_travel_um,
  )

  claim if before.phase.arc is not :off { welder.kept_lift_rules(before) }
  claim if before.phase.arc is :off {
    welder.is_lifted == (before.is_lifted and welder.phase is not :purging)
  }

  claim if before.phase is :purging {
    before.lowering.periods_left - 1 <= welder.lowering.periods_left <= before.lowering.periods_left
  } else if before.phase.arc is :off {
    welder.lowering == before.lowering
  }

  claim if before.phase.arc is :off and welder.phase.arc is not :off {
    before.lowering.periods_left == 0
      and welder.lowering.periods_left == 0
      and not welder.record.is_interrupted()
  }

  claim if before.phase is :purging and welder.phase is :purging {
    welder.lowering.periods_left == max(before.lowering.periods_left - 1, 0)
      and (before.lowering.periods_left > 0 or before.preflow.periods_left > 0 or not has_flow)
  }

  claim if welder.phase is not :postflow | :finished {
    before.phase is not :postflow | :finished
      and (not has_flow or welder.preflow.periods_left == max(before.preflow.periods_left - 1, 0))
  }

  welder.step(reading)
}
