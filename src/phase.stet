// The stages of a weld, and the outputs that each one holds.

import ./settings { Settings }
import ./signals { Arc, Turn }

pub table Phase   | gas_valve_open: Bool | arc: Arc  | wire_feeding: Bool | turn: Turn {
  // A flow sensor that shows gas while the valve is shut can't confirm anything.
  checking_sensor | false                | :off      | false              | :stop
  purging         | true                 | :off      | false              | :stop
  striking        | true                 | :igniting | false              | :stop
  settling        | true                 | :on       | false              | :stop
  welding         | true                 | :on       | true               | :forward
  // These two follow an interruption, and lead to purging again.
  cooling         | true                 | :off      | false              | :stop
  backing_up      | true                 | :off      | false              | :back
  // The wire stops before the arc does, so that it doesn't freeze into the pool.
  burning_back    | true                 | :on       | false              | :stop
  postflow        | true                 | :off      | false              | :stop
  finished        | false                | :off      | false              | :stop
}

// How long a phase may last. While the tank turns, the time starts again at each new step, and
// in a purge it starts again whenever the gas is confirmed.
internal fn Phase.time_limit(self, settings: Settings) -> Size {
  match self {
    :checking_sensor =>
      settings.periods(settings.gas_timeout_ms) + settings.periods(settings.gas_check_ms)
    :purging => settings.periods(settings.gas_timeout_ms) + settings.periods(settings.preflow_ms)
    :striking => settings.periods(settings.strike_timeout_ms)
    :settling => settings.periods(settings.settle_ms)
    :welding | :backing_up => settings.periods(settings.stall_ms)
    :cooling => settings.periods(settings.cooling_ms)
    :burning_back => settings.periods(settings.burnback_ms)
    :postflow => settings.periods(settings.postflow_ms)
    :finished => 0
  }
}
