// Proves how a weld responds to a lost arc or a stop, and how a complete seam has ended.

part of proved

// An arc that's out or shorted for the whole ride-through time is switched off, and the weld then
// either cools for a restart or has failed. That goes for the burnback too.
pub fn lost_arc_is_noticed(edit welder: Welder, readings: [Reading]) -> Bool {
  spec before = old welder
  proved require welder.phase.arc is :on
  proved require every reading in readings { not is_burning(reading, welder.settings) }

  proved require (readings.size - 1) * 1000
    >= welder.settings.ride_through_ms * welder.settings.sample_hz
  claim result

  for at, reading in readings {
    invariant welder.settings == before.settings and welder.phase == before.phase
    invariant welder.pass.arc.ride_through.periods_left < readings.size - at

    if welder.step(reading).arc is :off {
      return welder.phase is :cooling or welder.fault is not none
    }
  }

  false
}

// Whatever a new welder is given, a seam that it calls complete has good weld beyond every position
// that the encoder read while an earlier pass than the last had its arc on.
pub fn craters_are_welded_over(settings: Settings, readings: [Reading]) -> ProofOnly<Bool>
    fails SettingsError {
  proved require settings.error() is none
  claim succeeds and result

  var welder = Welder.new(settings), is_arc_on = false

  // The positions that were read under the arc, and how many of them came before the latest strike.
  spec var heated: [Int] = []
  spec var earlier = 0
  for reading in readings {
    invariant welder.settings == settings and is_arc_on == (welder.phase.arc is not :off)
    invariant welder.phase is :postflow | :finished or every at in 0..heated.size {
      welder.furthest_under_arc is some(reach) and heated[at] <= reach
    }

    invariant every at in 0..earlier {
      welder.pass.crater_to_cover is some(crater) and heated[at] <= crater
    }

    was_arc_on = is_arc_on
    is_arc_on = step_with_crater_facts(edit welder, reading).arc is not :off
    spec heated = if was_arc_on and welder.position is some(at) { heated + [at] } else { heated }
    spec earlier = if is_arc_on and not was_arc_on { heated.size } else { earlier }
  }

  proof_only(
    welder.outcome() != :complete
      or welder.record.covered is some(covered)
        and every at in 0..earlier { heated[at] < covered.to }
  )
}

// The law above compares a list of positions with the two that the welder keeps. This shows how one
// sample changes those two, so the loop has only the list to follow.
fn step_with_crater_facts(edit welder: Welder, reading: Reading) -> Command {
  spec before = old welder
  claim welder.settings == before.settings and result.arc == welder.phase.arc
  claim if before.phase.arc is :off and welder.phase.arc is not :off {
    welder.pass.crater_to_cover == before.furthest_under_arc
  } else {
    welder.pass.crater_to_cover == before.pass.crater_to_cover
  }

  claim if welder.phase is not :postflow | :finished {
    before.phase is not :postflow | :finished
      and welder.position is some(position)
      and welder.furthest_under_arc
        == if before.phase.arc is :off {
          before.furthest_under_arc
        } else {
          max(before.furthest_under_arc else position, position)
        }
  }

  welder.step(reading)
}

// Whatever a new welder is given, a seam that it calls complete had its arc last switched off in a
// burnback, on a sample by which the arc had been burning for the whole recovery time.
pub fn weld_ends_on_steady_arc(settings: Settings, readings: [Reading]) -> ProofOnly<Bool>
    fails SettingsError {
  proved require settings.error() is none
  claim succeeds and result

  var welder = Welder.new(settings)
  spec var burning_for = 0
  spec var ended_well = false
  for reading in readings {
    invariant welder.settings == settings and burning_for >= 0
    invariant welder.phase.arc is :off
      or burning_for >= welder.pass.arc.recovery.periods - welder.pass.arc.recovery.periods_left
    invariant welder.phase is not :postflow | :finished or welder.fault is not none or ended_well

    spec burning_for = if is_burning(reading, settings) { burning_for + 1 } else { 0 }
    spec is_steady = burning_for > settings.periods(settings.recovery_ms)
    spec ended_well = if welder.phase.arc is :off {
      ended_well
    } else {
      welder.phase is :burning_back and is_steady
    }

    _ = welder.step(reading)
  }

  proof_only(welder.outcome() != :complete or ended_well)
}

// A stop request at any time before the postflow halts the arc, the wire and the tank for good, and
// is the reason that the outcome gives.
pub fn stop_is_final(edit welder: Welder, stop: Reading, later: [Reading]) -> ProofOnly<Bool> {
  proved require stop.stop_requested and welder.phase is not :postflow | :finished
  claim result

  var command = welder.step(stop)
  for reading in later {
    invariant command.is_idle() and welder.phase is :postflow | :finished
    invariant welder.fault == :stop_requested

    command = welder.step(reading)
  }

  outcome = welder.outcome()
  proof_only(command.is_idle() and (outcome is none or outcome == :incomplete(:stop_requested)))
}

// Once the postflow has begun, there's nothing left to stop, so a request changes nothing.
pub fn late_stop_is_ignored(welder: Welder, reading: Reading) -> ProofOnly<Bool> {
  proved require welder.phase is :postflow | :finished
  claim result

  var one = copy welder, other = copy welder
  is_same_command = one.step(reading) == other.step(Reading { ..reading, stop_requested: true })
  proof_only(is_same_command and identical(one, other))
}
