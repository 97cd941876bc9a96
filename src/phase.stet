// The stages of a weld, and the outputs that each one holds.

import ./settings { Milliseconds, Settings }
import ./signals { Arc }

pub table Phase   | gas_valve_open: Bool | arc: Arc  | wire_feeding: Bool {
  // A flow sensor that shows gas while the valve is shut can't confirm anything.
  checking_sensor | false                | :off      | false
  purging         | true                 | :off      | false
  striking        | true                 | :igniting | false
  settling        | true                 | :on       | false
  welding         | true                 | :on       | true
  postflow        | true                 | :off      | false
  finished        | false                | :off      | false
}

// How long a phase may last, if it has a limit.
pub fn Phase.time_limit(self, settings: Settings) -> Size? {
  match self {
    :checking_sensor => settings.periods(settings.gas_timeout_ms)
    :purging => settings.periods(settings.gas_timeout_ms) + settings.periods(settings.preflow_ms)
    :striking => settings.periods(settings.strike_timeout_ms)
    :settling => settings.periods(settings.settle_ms)
    :postflow => settings.periods(settings.postflow_ms)
    :welding | :finished => none
  }
}
