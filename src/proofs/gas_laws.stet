// Proves that the gas is checked and confirmed before the arc, and outlasts it.

part of proved

// Whatever a new welder is given, it turns nothing on, neither the gas nor the arc, until the flow
// has read low for the whole check without a break.
pub fn valve_waits_for_sensor_check(settings: Settings, readings: [Reading]) -> Bool
    fails SettingsError {
  proved require settings.error() is none
  claim succeeds and result

  var welder = Welder.new(settings), low_for = 0
  for reading in readings {
    invariant welder.settings == settings and welder.phase is :checking_sensor | :finished
    invariant welder.phase is :finished
      or low_for >= welder.gas_check.periods - welder.gas_check.periods_left

    low_for = if reading.gas_ml_per_min < settings.min_gas_ml_per_min { low_for + 1 } else { 0 }
    command = welder.step(reading)
    if command.gas_valve_open or command.arc is not :off {
      return low_for > settings.periods(settings.gas_check_ms)
    }
  }

  true
}

// After any sample without flow, or with the valve shut, the arc stays off for the whole preflow. A
// new welder's valve is shut, so this covers the first strike too.
pub fn arc_waits_for_preflow(edit welder: Welder, first: Reading, later: [Reading]) -> Bool {
  spec settings = old welder.settings
  proved require first.gas_ml_per_min < welder.settings.min_gas_ml_per_min
    or not welder.phase.gas_valve_open
  proved require (later.size - 1) * 1000 < welder.settings.preflow_ms * welder.settings.sample_hz
  claim result

  if welder.step(first).arc is not :off { return false }
  for at, reading in later {
    invariant welder.settings == settings and welder.phase.arc is :off
    invariant welder.phase is :postflow | :finished
      or welder.preflow.periods_left >= welder.preflow.periods - at

    if welder.step(reading).arc is not :off { return false }
  }

  true
}

// However the arc ends, the valve stays open for the whole postflow.
pub fn gas_outlasts_the_arc(edit welder: Welder, readings: [Reading]) -> Bool {
  spec settings = old welder.settings
  proved require welder.phase.arc is not :off
  proved require (readings.size - 1) * 1000
    <= welder.settings.postflow_ms * welder.settings.sample_hz
  claim result

  for at, reading in readings {
    invariant welder.phase is not :postflow
      or welder.phase_timer.periods_left > settings.periods(settings.postflow_ms) - at

    if not welder.step(reading).gas_valve_open { return false }
  }

  true
}
