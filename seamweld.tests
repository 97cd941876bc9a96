// Whole welds on the simulated head, with the default settings and the full-size tank.

import ./simulator { SimulatedHead, Tank }

const flat_plate = Tank { groove_depth_mm: 0.0 }

fn weld_tank(tank: Tank, settings: Settings = Settings {}) -> Report {
  with Head = SimulatedHead.new(tank, settings.sample_hz) { weld(settings) }
}

test "a sample rate at which noise would pass for a groove is refused" {
  expect weld_tank(flat_plate, Settings { sample_hz: 128 }) fails :swing_too_brief
}
