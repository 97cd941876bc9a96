// Laws about several samples in a row. This file is only here for its proofs, and each function
// returns whether its law held.

part blind, history, lift

import ./encoder
import ./settings { Settings, SettingsError }
import ./signals { Command, Reading }
import ./steering { is_at_fill_height, is_good_swing }
import ./swing_filter { Swing }
import ./trail { Trail, is_at_pace }
import ./welder { Welder }

// Whatever a new welder is given, it turns nothing on, neither the gas nor the arc, until the flow
// has read low for the whole check without a break.
pub fn valve_waits_for_sensor_check(settings: Settings, readings: [Reading]) -> Bool
    fails SettingsError {
  proved require settings.error() is none
  claim succeeds and result

  var welder = Welder.new(settings), low_for = 0
  for reading in readings {
    invariant welder.settings == settings and welder.phase is :checking_sensor | :finished
    invariant welder.phase is :finished
      or low_for >= welder.gas_check.periods - welder.gas_check.periods_left

    low_for = if reading.gas_ml_per_min < settings.min_gas_ml_per_min { low_for + 1 } else { 0 }
    command = welder.step(reading)
    if command.gas_valve_open or command.arc is not :off {
      return low_for > settings.periods(settings.gas_check_ms)
    }
  }

  true
}

// After any sample without flow, or with the valve shut, the arc stays off for the whole preflow. A
// new welder's valve is shut, so this covers the first strike too.
pub fn arc_waits_for_preflow(edit welder: Welder, first: Reading, later: [Reading]) -> Bool {
  spec settings = old welder.settings
  proved require first.gas_ml_per_min < welder.settings.min_gas_ml_per_min
    or not welder.phase.gas_valve_open
  proved require (later.size - 1) * 1000 < welder.settings.preflow_ms * welder.settings.sample_hz
  claim result

  if welder.step(first).arc is not :off { return false }
  for at, reading in later {
    invariant welder.settings == settings and welder.phase.arc is :off
    invariant welder.phase is :postflow | :finished
      or welder.preflow.periods_left >= welder.preflow.periods - at

    if welder.step(reading).arc is not :off { return false }
  }

  true
}

// What a shorted sample reads makes no difference to anything that the driver does, then or later.
pub fn shorted_voltage_is_ignored(
  welder: Welder,
  reading: Reading,
  other_mv: i32,
) -> ProofOnly<Bool> {
  proved require reading.arc_mv <= welder.settings.short_mv and other_mv <= welder.settings.short_mv
  claim result

  var one = copy welder, other = copy welder
  is_same_command = one.step(reading) == other.step(Reading { ..reading, arc_mv: other_mv })
  proof_only(is_same_command and identical(one, other))
}

// Nor does the torch take any notice of the samples in the recovery time after a short circuit.
pub fn recovery_is_ignored(
  edit welder: Welder,
  shorted: Reading,
  later: [Reading],
) -> ProofOnly<Bool> {
  spec before = old welder
  proved require shorted.arc_mv <= welder.settings.short_mv
  proved require (later.size - 1) * 1000 < welder.settings.recovery_ms * welder.settings.sample_hz
  claim result

  _ = welder.step(shorted)
  for at, reading in later {
    invariant welder.phase is not :striking | :settling | :welding
      or welder.pass.arc.recovery.periods_left >= welder.pass.arc.recovery.periods - at

    _ = welder.step(reading)
  }

  proof_only(welder.ignored_sample(before))
}

// Once the arc has been off or igniting, no sample is used until the settling time has passed.
pub fn ignition_is_ignored(edit welder: Welder, readings: [Reading]) -> ProofOnly<Bool> {
  spec before = old welder
  proved require welder.phase.arc is not :on
  proved require (readings.size - 1) * 1000 < welder.settings.settle_ms * welder.settings.sample_hz
  claim result

  for at, reading in readings {
    invariant welder.phase.arc is not :on
      or welder.phase is :settling
        and welder.phase_timer.periods_left
          >= welder.settings.periods(welder.settings.settle_ms) - at

    _ = welder.step(reading)
  }

  proof_only(welder.ignored_sample(before))
}

// During ignition or a recovery, it only matters that the arc is burning. Its voltage isn't kept
// anywhere, so it can't steer later by some other route than the filter.
pub fn untrusted_voltage_is_ignored(
  welder: Welder,
  reading: Reading,
  other_mv: i32,
) -> ProofOnly<Bool> {
  proved require welder.phase is not :welding or welder.pass.arc.recovery.periods_left > 0
  proved require is_burning(reading, welder.settings)
  proved require is_burning(Reading { ..reading, arc_mv: other_mv }, welder.settings)
  claim result

  var one = copy welder, other = copy welder
  is_same_command = one.step(reading) == other.step(Reading { ..reading, arc_mv: other_mv })
  proof_only(is_same_command and identical(one, other))
}

// An arc that's out or shorted for the whole ride-through time is switched off, and the weld then
// either cools for a restart or has failed. That goes for the burnback too.
pub fn lost_arc_is_noticed(edit welder: Welder, readings: [Reading]) -> Bool {
  spec before = old welder
  proved require welder.phase.arc is :on
  proved require every reading in readings { not is_burning(reading, welder.settings) }

  proved require (readings.size - 1) * 1000
    >= welder.settings.ride_through_ms * welder.settings.sample_hz
  claim result

  for at, reading in readings {
    invariant welder.settings == before.settings and welder.phase == before.phase
    invariant welder.pass.arc.ride_through.periods_left < readings.size - at

    if welder.step(reading).arc is :off {
      return welder.phase is :cooling or welder.fault is not none
    }
  }

  false
}

// Whatever a new welder is given, a seam that it calls complete has good weld beyond every position
// that the encoder read while an earlier pass than the last had its arc on.
pub fn craters_are_welded_over(settings: Settings, readings: [Reading]) -> ProofOnly<Bool>
    fails SettingsError {
  proved require settings.error() is none
  claim succeeds and result

  var welder = Welder.new(settings), is_arc_on = false

  // The positions that were read under the arc, and how many of them came before the latest strike.
  spec var heated: [Int] = []
  spec var earlier = 0
  for reading in readings {
    invariant welder.settings == settings and is_arc_on == (welder.phase.arc is not :off)
    invariant welder.phase is :postflow | :finished or every at in 0..heated.size {
      welder.furthest_under_arc is some(reach) and heated[at] <= reach
    }

    invariant every at in 0..earlier {
      welder.pass.crater_to_cover is some(crater) and heated[at] <= crater
    }

    was_arc_on = is_arc_on
    is_arc_on = reaching_step(edit welder, reading).arc is not :off
    spec heated = if was_arc_on and welder.position is some(at) { heated + [at] } else { heated }
    spec earlier = if is_arc_on and not was_arc_on { heated.size } else { earlier }
  }

  proof_only(
    welder.outcome() != :complete
      or welder.record.covered is some(covered)
        and every at in 0..earlier { heated[at] < covered.to }
  )
}

// A step, with the facts about it that the loop above needs.
fn reaching_step(edit welder: Welder, reading: Reading) -> Command {
  spec before = old welder
  claim welder.settings == before.settings and result.arc == welder.phase.arc
  claim if before.phase.arc is :off and welder.phase.arc is not :off {
    welder.pass.crater_to_cover == before.furthest_under_arc
  } else {
    welder.pass.crater_to_cover == before.pass.crater_to_cover
  }

  claim if welder.phase is not :postflow | :finished {
    before.phase is not :postflow | :finished
      and welder.position is some(position)
      and welder.furthest_under_arc
        == if before.phase.arc is :off {
          before.furthest_under_arc
        } else {
          max(before.furthest_under_arc else position, position)
        }
  }

  welder.step(reading)
}

// Whatever a new welder is given, a seam that it calls complete had its arc last switched off in a
// burnback, on a sample by which the arc had been burning for the whole recovery time.
pub fn weld_ends_on_steady_arc(settings: Settings, readings: [Reading]) -> ProofOnly<Bool>
    fails SettingsError {
  proved require settings.error() is none
  claim succeeds and result

  var welder = Welder.new(settings)
  spec var burning_for = 0
  spec var ended_well = false
  for reading in readings {
    invariant welder.settings == settings and burning_for >= 0
    invariant welder.phase.arc is :off
      or burning_for >= welder.pass.arc.recovery.periods - welder.pass.arc.recovery.periods_left
    invariant welder.phase is not :postflow | :finished or welder.fault is not none or ended_well

    spec burning_for = if is_burning(reading, settings) { burning_for + 1 } else { 0 }
    spec is_steady = burning_for > settings.periods(settings.recovery_ms)
    spec ended_well = if welder.phase.arc is :off {
      ended_well
    } else {
      welder.phase is :burning_back and is_steady
    }

    _ = welder.step(reading)
  }

  proof_only(welder.outcome() != :complete or ended_well)
}

// A stop request at any time before the postflow halts the arc, the wire and the tank for good, and
// is the reason that the outcome gives.
pub fn stop_is_final(edit welder: Welder, stop: Reading, later: [Reading]) -> ProofOnly<Bool> {
  proved require stop.stop_requested and welder.phase is not :postflow | :finished
  claim result

  var command = welder.step(stop)
  for reading in later {
    invariant command.is_idle() and welder.phase is :postflow | :finished
    invariant welder.fault == :stop_requested

    command = welder.step(reading)
  }

  outcome = welder.outcome()
  proof_only(command.is_idle() and (outcome is none or outcome == :incomplete(:stop_requested)))
}

// Once the postflow has begun, there's nothing left to stop, so a request changes nothing.
pub fn late_stop_is_ignored(welder: Welder, reading: Reading) -> ProofOnly<Bool> {
  proved require welder.phase is :postflow | :finished
  claim result

  var one = copy welder, other = copy welder
  is_same_command = one.step(reading) == other.step(Reading { ..reading, stop_requested: true })
  proof_only(is_same_command and identical(one, other))
}

// However the arc ends, the valve stays open for the whole postflow.
pub fn gas_outlasts_the_arc(edit welder: Welder, readings: [Reading]) -> Bool {
  spec settings = old welder.settings
  proved require welder.phase.arc is not :off
  proved require (readings.size - 1) * 1000
    <= welder.settings.postflow_ms * welder.settings.sample_hz
  claim result

  for at, reading in readings {
    invariant welder.phase is not :postflow
      or welder.phase_timer.periods_left > settings.periods(settings.postflow_ms) - at

    if not welder.step(reading).gas_valve_open { return false }
  }

  true
}
