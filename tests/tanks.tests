// The tanks, settings and mishaps that the tests of whole welds share.

import random
import seamweld { Settings }
import seamweld/simulator { Mishap, Tack, Tank, Trouble }

// The full-size tank, which goes with the default settings.

pub const flat_plate = Tank { groove_depth_mm: 0.0 }

pub const bridging = Settings { max_bridge_steps: 240 }
pub const filling_tank = Tank { bead_fill_mm: 1.5 }

pub const tacked_tank = Tank {
  ..filling_tank,
  tacks: List.filled_by(12, at => tack(1500 + 3000 * at)),
}

pub fn tack(first_step: Size, length_steps: Size = 172) -> Tack {
  Tack { first_step, length_steps, fill_mm: 1.5 }
}

pub const samples_per_ms = 5

// A small, fast tank, which keeps a weld short enough to try hundreds of them.

pub const small_tank = Tank {
  steps_per_turn: 1200,
  steps_per_second: 80.0,
  wander_mm: 1.5,
  ovality_mm: 0.8,
}

pub const quick = Settings {
  sample_hz: 2000,
  steps_per_turn: 1200,
  overlap_steps: 60,
  swing_ms: 250,
  preflow_ms: 100,
  postflow_ms: 100,
  gas_timeout_ms: 1000,
  settle_ms: 150,
  burnback_ms: 50,
  cooling_ms: 100,
  max_restarts: 3,
}

// A bridge is a tenth of this tank, so its seam has to wander less than the others'.
pub const quick_bridging = Settings { ..quick, max_bridge_steps: 120, overlap_steps: 40 }
pub const gentle_tank = Tank { ..small_tank, wander_mm: 0.4, ovality_mm: 0.2 }

pub fn any_tacked_tank(edit rng: random.Rng, max_fill_mm: F64, max_misalignment_mm: F64) -> Tank {
  var tacks = List<Tack>()
  for _ in 0..rng.below(5) {
    fill_mm = max_fill_mm * rng.float()
    tacks.push(Tack { first_step: rng.below(1200), length_steps: rng.below(140), fill_mm })
  }

  Tank {
    ..gentle_tank,
    start_step: rng.below(1200),
    misalignment_mm: 2.0 * max_misalignment_mm * (rng.float() - 0.5),
    tacks,
    bead_fill_mm: max_fill_mm * rng.float(),
  }
}

// A fifteenth of the default tank, at its speed, and with a seam that slopes as steeply.
pub const short_tank = Tank {
  steps_per_turn: 2400,
  wander_mm: 0.27,
  ovality_mm: 0.2,
  bead_fill_mm: 1.5,
}

pub const short_bridging = Settings { sample_hz: 1000, steps_per_turn: 2400, max_bridge_steps: 240 }

pub fn mishap_at(after_steps: Size, trouble: Trouble) -> List<Mishap> {
  [Mishap { after_steps, trouble }]
}

pub fn any_mishaps(edit rng: random.Rng) -> List<Mishap> {
  var mishaps = List<Mishap>()
  for _ in 0..rng.below(6) {
    time = Duration.from_ms(rng.below(1 << rng.below(11)))
    troubles: [Trouble] = [:arc_out, :short_circuit(time), :short_circuit(time), :gas_cut(time)]
    mishaps.push(Mishap { after_steps: rng.below(1300), trouble: troubles[rng.below(4)] })
  }

  mishaps
}
