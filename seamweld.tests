// Whole welds on the simulated head, with the default settings and the full-size tank.

import ./simulator { SimulatedHead, Tank }

const flat_plate = Tank { groove_depth_mm: 0.0 }

fn weld_tank(tank: Tank, settings: Settings = Settings {}) -> Report {
  with Head = SimulatedHead.new(tank, settings.sample_hz) { weld(settings) }
}

test "a sample rate at which noise would pass for a groove is refused" {
  expect weld_tank(flat_plate, Settings { sample_hz: 128 }) fails :swing_too_brief
}

// Noise is random, so no length of swing rules this out for every seed.
test "flat plate gets no good weld, at any length of swing that's accepted" {
  set_time_limit(120s)
  settings = Settings { sample_hz: 2 * each(1..=300), max_restarts: 2 }
  if settings.error() is none {
    expect weld_tank(flat_plate, settings).record.covered is none
  }
}
