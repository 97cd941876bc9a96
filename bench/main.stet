// Times the driver alone, by recording a whole simulated weld and then replaying its readings.

import seamweld { Head, Reading, Settings, Welder }
import seamweld/simulator { Mishap, SimulatedHead, Tank }

fn record_weld(settings: Settings) -> List<Reading> {
  var welder = Welder.new(settings), readings = List<Reading>()
  mishaps = [Mishap { after_steps: 14_000, trouble: :arc_out }]
  with Head = SimulatedHead.new(Tank {}, settings.sample_hz, mishaps) {
    while welder.outcome() is none {
      reading = Head.sense()
      readings.push(reading)
      Head.apply(welder.step(reading))
    }
  }

  readings
}

fn main() -> u8 {
  settings = Settings { sample_hz: 20_000 }
  readings = record_weld(settings)

  // The sum keeps the compiler from dropping the commands.
  var welder = Welder.new(settings), checksum = 0
  start = Clock.monotonic()
  for reading in readings { checksum += welder.step(reading).slides.cross_um }
  elapsed = Clock.monotonic() - start

  each_ns = elapsed.float_seconds() * 1e9 / F64(readings.size)
  Console.print("{readings.size} samples in {elapsed}, {each_ns.to_fixed(1)} ns each")
  Console.print("checksum {checksum}")
  u8(welder.outcome() != :complete)
}
