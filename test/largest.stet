// Welds a seam with the highest sample rate, the finest encoder and the largest record that the
// settings allow, and then a tacked one with the longest bridge and the highest lift too.

import seamweld { Settings }
import seamweld/simulator { Mishap, Tack, Tank }
import ./support/trial { Trial }

const steps_per_turn = 1 << 30

fn main() -> u8 {
  settings = Settings {
    sample_hz: 1_000_000,
    steps_per_turn,
    max_steps_per_sample: 100,
    max_steps_per_swing: steps_per_turn / 40,
    min_steps_per_swing: steps_per_turn / 80,
    overlap_steps: steps_per_turn / 20,
    swing_ms: 250,
    postflow_ms: 100,
    max_restarts: 10_000,
    sector_count: 1_000_000,
  }

  tank = Tank {
    steps_per_turn,
    steps_per_second: F64(steps_per_turn) / 15.0,
    start_step: steps_per_turn - 1,
    wander_mm: 1.5,
    ovality_mm: 0.8,
  }

  tacked = Tank {
    ..tank,
    wander_mm: 0.4,
    ovality_mm: 0.2,
    tacks: [
      Tack { first_step: steps_per_turn / 4, length_steps: steps_per_turn / 15, fill_mm: 1.5 },
    ],
    bead_fill_mm: 1.5,
  }

  bridging = Settings {
    ..settings,
    max_bridge_steps: steps_per_turn / 10,
    lift_um: 1_000_000,
    lower_ms: 5000,
  }

  u8(
    not (is_finished_after_restart(tank, settings) and is_finished_after_restart(tacked, bridging))
  )
}

fn is_finished_after_restart(tank: Tank, settings: Settings) -> Bool {
  mishaps = [Mishap { after_steps: steps_per_turn / 2, trouble: :arc_out }]
  Trial { report, head } = Trial.run(tank, settings, mishaps)
  Console.print("{report.outcome} in {report.record.passes().size} passes")

  // This tank has too many steps for Trial.is_sound, which looks at every one.
  for step in 0..steps_per_turn by 1009 {
    if not (report.record.is_good(step) and head.is_welded(step)) { return false }
  }

  has_every_sector = report.record.sectors.all(sector => sector is not none)
  report.outcome == :complete and report.record.passes().size == 2 and has_every_sector
}
