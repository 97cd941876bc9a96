// Proves that the samples from ignition, a short circuit and its recovery never steer the torch.

part of proved

// What a shorted sample reads makes no difference to anything that the driver does, then or later.
pub fn shorted_voltage_is_ignored(
  welder: Welder,
  reading: Reading,
  other_mv: i32,
) -> ProofOnly<Bool> {
  proved require reading.arc_mv <= welder.settings.short_mv and other_mv <= welder.settings.short_mv
  claim result

  var one = copy welder, other = copy welder
  is_same_command = one.step(reading) == other.step(Reading { ..reading, arc_mv: other_mv })
  proof_only(is_same_command and identical(one, other))
}

// Nor does the torch take any notice of the samples in the recovery time after a short circuit.
pub fn recovery_is_ignored(
  edit welder: Welder,
  shorted: Reading,
  later: [Reading],
) -> ProofOnly<Bool> {
  spec before = old welder
  proved require shorted.arc_mv <= welder.settings.short_mv
  proved require (later.size - 1) * 1000 < welder.settings.recovery_ms * welder.settings.sample_hz
  claim result

  _ = welder.step(shorted)
  for at, reading in later {
    invariant welder.ignored_sample(before)
    invariant welder.phase is not :striking | :settling | :welding
      or welder.pass.arc.recovery.periods_left >= welder.pass.arc.recovery.periods - at

    _ = welder.step(reading)
  }

  proof_only(welder.ignored_sample(before))
}

// Once the arc has been off or igniting, no sample is used until the settling time has passed.
pub fn ignition_is_ignored(edit welder: Welder, readings: [Reading]) -> ProofOnly<Bool> {
  spec before = old welder
  proved require welder.phase.arc is not :on
  proved require (readings.size - 1) * 1000 < welder.settings.settle_ms * welder.settings.sample_hz
  claim result

  for at, reading in readings {
    invariant welder.phase.arc is not :on
      or welder.phase is :settling
        and welder.phase_timer.periods_left
          >= welder.settings.periods(welder.settings.settle_ms) - at

    _ = welder.step(reading)
  }

  proof_only(welder.ignored_sample(before))
}

// During ignition or a recovery, it only matters that the arc is burning. Its voltage isn't kept
// anywhere, so it can't steer later by some other route than the filter.
pub fn untrusted_voltage_is_ignored(
  welder: Welder,
  reading: Reading,
  other_mv: i32,
) -> ProofOnly<Bool> {
  proved require welder.phase is not :welding or welder.pass.arc.recovery.periods_left > 0
  proved require is_burning(reading, welder.settings)
  proved require is_burning(Reading { ..reading, arc_mv: other_mv }, welder.settings)
  claim result

  var one = copy welder, other = copy welder
  is_same_command = one.step(reading) == other.step(Reading { ..reading, arc_mv: other_mv })
  proof_only(is_same_command and identical(one, other))
}
