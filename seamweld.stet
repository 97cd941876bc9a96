// A driver for a welding head that stands beside a turning tank.

pub module

import ./src/encoder
import ./src/outcome
import ./src/phase
import ./src/record
import ./src/sectors
import ./src/settings
import ./src/signals
import ./src/steering
import ./src/welder

pub type Welder = welder.Welder
pub type Phase = phase.Phase

pub type Reading = signals.Reading
pub type Command = signals.Command
pub type Arc = signals.Arc
pub type Turn = signals.Turn
pub type Slides = steering.Slides
pub type Offset = steering.Offset
pub type Position = encoder.Position

pub type Record = record.Record
pub type Pass = record.Pass
pub type Interval = record.Interval
pub type Sector = sectors.Sector
pub type Outcome = outcome.Outcome
pub type Fault = outcome.Fault
pub type Interruption = outcome.Interruption

pub type Settings = settings.Settings
pub type SettingsError = settings.SettingsError
pub type GasFlow = settings.GasFlow
pub type Hertz = settings.Hertz
pub type Micrometers = settings.Micrometers
pub type Milliseconds = settings.Milliseconds
pub type Millivolts = settings.Millivolts
pub type Restarts = settings.Restarts
pub type SectorCount = settings.SectorCount
pub type StepCount = settings.StepCount
pub type Steps = settings.Steps

// A welding head with its tank. simulator.stet has one.
pub port Head {
  // Returns the next sample's reading. This sets the driver's pace.
  sense() -> Reading
  apply(command: Command)
}

pub data Report { outcome: Outcome, record: Record }

// Welds one seam, from the check of the flow sensor until every output is off again. To run the
// loop yourself, use a Welder.
pub fn weld(settings: Settings) -> Report fails SettingsError uses Head {
  claim before Head.apply(command) {
    command.arc is :off
      or (last Head.sense returned reading
        and reading.gas_ml_per_min >= settings.min_gas_ml_per_min)
  }

  claim before Head.apply(command) {
    command.is_idle() or (last Head.sense returned reading and not reading.stop_requested)
  }

  claim before Head.apply(command) {
    command.slides.cross_um.abs() <= settings.cross_travel_um
      and command.slides.height_um.abs() <= settings.height_travel_um
  }

  // Every reading is answered, and the head is left with everything off.
  claim before Head.sense() { Head.apply.calls.size == Head.sense.calls.size }
  claim if succeeds {
    last Head.apply(command) returned _ and command.is_idle() and not command.gas_valve_open
  }

  claim if succeeds and result.outcome is :complete {
    every step in 0..settings.steps_per_turn { result.record.is_good(step) }
  }

  var driver = Welder.new(settings)
  loop {
    Head.apply(driver.step(Head.sense()))
    if driver.outcome() is some(ending) { return Report { outcome: ending, record: driver.record } }
  }
}
