// Laws about several samples in a row. This file is only here for its proofs, and each function
// returns whether its law held.

import ./signals { Reading }
import ./welder { Welder }

// After any sample without flow, or with the valve shut, the arc stays off for the whole preflow. A
// new welder's valve is shut, so this covers the first strike too.
pub fn arc_waits_for_preflow(edit welder: Welder, first: Reading, later: [Reading]) -> Bool {
  spec settings = old welder.settings
  proved require first.gas_ml_per_min < welder.settings.min_gas_ml_per_min
    or not welder.phase.gas_valve_open
  proved require (later.size - 1) * 1000 < welder.settings.preflow_ms * welder.settings.sample_hz
  claim result

  if welder.step(first).arc is not :off { return false }
  for at, reading in later {
    invariant welder.settings == settings and welder.phase.arc is :off
    invariant welder.phase is :postflow | :finished
      or welder.preflow.periods_left >= welder.preflow.periods - at

    if welder.step(reading).arc is not :off { return false }
  }

  true
}
