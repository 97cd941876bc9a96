// Proves that what the record calls good was welded, by the readings and commands of a whole weld.

part of proved

// One sample of a weld, with the command that answered it.
spec data Sample {
  reading: Reading,
  command: Command,
  position: Int,
  // For how many samples in a row, up to this one, the arc has been out or shorted.
  dark_for: Int,
  // What the filter made of the swing that this sample ended, if it ended one.
  swing: Swing?,
  // The samples of its swing so far, counting this one.
  tally: Tally,
  // How many steps the tank has advanced since its swing began.
  advance: Int,
}

// How many samples had the arc burning, and how many had it out or shorted.
spec data Tally { lit: Int = 0, dark: Int = 0 }

spec fn Tally.plus(self, is_lit: Bool) -> Tally {
  Tally { lit: @lit + Int(is_lit), dark: @dark + Int(not is_lit) }
}

spec fn Tally.is_mostly_lit(self) -> Bool { 4 * @lit >= 3 * (@lit + @dark) }

// Whether the tank went from before this position to beyond it in one unbroken run of welding,
// which lasted until its final swing had been judged.
spec fn was_welded(position: Int, samples: [Sample], settings: Settings) -> Bool {
  any last in 0..samples.size {
    any first in 0..last {
      samples[first].position < position < samples[last].position
        and is_unbroken(samples, first, last, settings)
        and samples[last].swing is not none
    }
  }
}

spec fn is_unbroken(samples: [Sample], first: Int, last: Int, settings: Settings) -> Bool {
  0 <= first <= last < samples.size
    and every at in first..last { welded_between(samples[at], samples[at + 1], settings) }
}

spec fn welded_between(sample: Sample, next: Sample, settings: Settings) -> Bool {
  is_welding(sample.command)
    and sample.is_sound(settings)
    and next.is_sound(settings)
    and (next.position - sample.position).abs() <= settings.max_steps_per_sample
    and (next.swing is none or next.ends_sound_swing(settings))
}

spec fn Sample.ends_sound_swing(self, settings: Settings) -> Bool {
  has_sound_voltages(@swing, settings) and @tally.is_mostly_lit() and is_at_pace(@advance, settings)
}

// Bridging asks less of a swing's voltages, and of nothing else. With it off, they have to be good.
spec fn has_sound_voltages(swing: Swing?, settings: Settings) -> Bool {
  is_good_swing(swing, settings) or is_at_fill_height(swing, settings)
}

spec fn is_welding(command: Command) -> Bool {
  command is Command { gas_valve_open: true, arc: :on, wire_feeding: true, turn: :forward, .. }
}

// Whether the position is what the encoder read, gas flowed, and the arc hadn't been lost.
spec fn Sample.is_sound(self, settings: Settings) -> Bool {
  @position.floor_mod(settings.steps_per_turn) == @reading.encoder_step
    and @reading.gas_ml_per_min >= settings.min_gas_ml_per_min
    and @dark_for <= settings.periods(settings.ride_through_ms)
}

// Whatever a new welder is given, each step that it records as good was welded, and so is every
// step of a seam that it calls complete.
pub fn good_steps_were_welded(
  settings: Settings,
  readings: [Reading],
  step: Size,
) -> ProofOnly<Bool> fails SettingsError {
  proved require settings.error() is none and step < settings.steps_per_turn
  claim succeeds and result

  var welder = Welder.new(settings)
  spec var samples: [Sample] = []
  spec var dark_for = 0
  spec var tally = Tally {}
  spec var swing_start = 0

  // The sample that the current run of welding began at.
  spec var first = 0
  for at, reading in readings {
    invariant welder.settings == settings and samples.size == at

    // This is the rule itself. The next invariant keeps it true when a swing is recorded.
    invariant every position: Int {
      if is_counted(welder, position) { was_welded(position, samples, settings) }
    }

    invariant if welder.phase is :welding {
      is_unbroken(samples, first, at - 1, settings)
        and samples[first].position < welder.bead_start()
        and is_welding(samples[at - 1].command)
        and samples[at - 1].is_sound(settings)
        and welder.position is some(latest)
        and samples[at - 1].position == latest
        and dark_for <= disturbed_for(welder)
        and tally.lit >= welder.pass.filter.trusted
        and min(tally.dark, welder.pass.filter.samples) <= welder.pass.filter.skipped
        and swing_start == welder.pass.swing_start
    }

    spec swing = swing_ended_by(welder, reading)
    spec was_welding = welder.phase is :welding
    command = step_with_weld_facts(edit welder, reading)
    spec dark_for = if is_burning(reading, settings) { 0 } else { dark_for + 1 }
    spec tally = tally.plus(is_burning(reading, settings))
    spec position = welder.position else 0
    spec advance = position - swing_start
    spec sample = Sample { reading, command, position, dark_for, swing, tally, advance }

    spec swing_start = if was_welding and swing is none { swing_start } else { position }
    spec tally = if was_welding and swing is none { tally } else { Tally {} }
    proof stays_welded(samples, sample, settings)
    proof run_grows(samples, first, sample, settings)
    spec samples = samples + [sample]
    spec first = if sample.position < welder.bead_start() { at } else { first }
  }

  is_called_good = welder.record.is_good(step) or welder.outcome() == :complete
  proof_only(
    not is_called_good or any position: Int {
      position.floor_mod(settings.steps_per_turn) == step
        and was_welded(position, samples, settings)
    }
  )
}

// Whether a position is good, or is in a bridge that may yet be recorded.
spec fn is_counted(welder: Welder, position: Int) -> Bool {
  welder.record.is_good_at(position)
    or welder.phase is :welding and welder.is_bridging(position) and position >= welder.bead_start()
}

spec fn disturbed_for(welder: Welder) -> Int {
  welder.pass.arc.ride_through.periods - welder.pass.arc.ride_through.periods_left
}

spec fn has_gas_and_position(welder: Welder, before: Welder, reading: Reading) -> Bool {
  reading.gas_ml_per_min >= welder.settings.min_gas_ml_per_min
    and welder.position is some(position)
    and encoder.can_be_at(position, reading.encoder_step, before.position, welder.settings)
}

spec fn has_kept_pace(welder: Welder, before: Welder) -> Bool {
  welder.position is some(position)
    and is_at_pace(position - before.pass.swing_start, welder.settings)
}

// The law above has to tie each good step to a run of earlier samples. This shows what one sample
// can add to the record, and when a run goes on, so the loop has only the list of samples to
// follow.
fn step_with_weld_facts(edit welder: Welder, reading: Reading) -> Command {
  spec before = old welder
  spec settings = before.settings
  spec swing = swing_ended_by(before, reading)
  claim welder.settings == settings
  claim if welder.phase is :welding {
    is_welding(result) and has_gas_and_position(welder, before, reading)
  }

  claim if welder.phase is :welding and not is_burning(reading, settings) {
    before.phase is :welding and disturbed_for(welder) == disturbed_for(before) + 1
  }

  // The filter is told of every sample, and starts afresh with each swing.
  claim if welder.phase is :welding {
    if before.phase is not :welding or swing is not none {
      welder.pass.filter.trusted == 0
    } else if is_burning(reading, settings) {
      welder.pass.filter.samples == before.pass.filter.samples
        and welder.pass.filter.trusted <= before.pass.filter.trusted + 1
        and welder.pass.filter.skipped >= before.pass.filter.skipped
    } else {
      welder.pass.filter.samples == before.pass.filter.samples
        and welder.pass.filter.trusted == before.pass.filter.trusted
        and welder.pass.filter.skipped
          >= min(before.pass.filter.skipped + 1, before.pass.filter.samples)
    }
  }

  claim if welder.phase is :welding {
    if before.phase is :welding and swing is none {
      welder.pass.swing_start == before.pass.swing_start
    } else {
      welder.position == welder.pass.swing_start
    }
  }

  // Either a run can begin here, or the one before goes on.
  claim if welder.phase is :welding {
    welder.position is some(position) and position < welder.bead_start()
      or before.phase is :welding
        and (swing is none or has_sound_voltages(swing, settings) and has_kept_pace(welder, before))
        and welder.bead_start() >= before.bead_start()
  }

  // Only a sound swing adds to the record or to a bridge, and only what its run has crossed.
  claim every position: Int {
    if is_counted(welder, position) and not is_counted(before, position) {
      before.phase is :welding
        and has_sound_voltages(swing, settings)
        and has_kept_pace(welder, before)
        and has_gas_and_position(welder, before, reading)
        and is_burning(reading, settings)
        and welder.position is some(end)
        and before.bead_start() <= position < end
    }
  }

  welder.step(reading)
}

proof fn stays_welded(samples: [Sample], next: Sample, settings: Settings) {
  claim every position: Int {
    if was_welded(position, samples, settings) { was_welded(position, samples + [next], settings) }
  }
}

proof fn run_grows(samples: [Sample], first: Int, next: Sample, settings: Settings) {
  spec last = samples.size - 1
  spec goes_on =
    is_unbroken(samples, first, last, settings) and welded_between(samples[last], next, settings)
  claim if goes_on { is_unbroken(samples + [next], first, last + 1, settings) }
  claim every position: Int {
    if goes_on and next.swing is not none and samples[first].position < position < next.position {
      was_welded(position, samples + [next], settings)
    }
  }
}
