// What the driver reads from the welding head on each sample, and what it tells the head to do.

import ./steering { Slides }

// The sensors at one instant. The driver accepts any values.
pub data Reading {
  arc_mv: i32,
  gas_ml_per_min: i32,
  encoder_step: i32,
  stop_requested: Bool = false,
}

// While the arc is igniting, both the power source and its high-frequency starter are on.
pub type Arc = off | igniting | on

// The tank's speed is set on its rollers, as the current is on the power source.
pub type Turn = stop | forward | back

// The state that each output should have until the next sample.
pub data Command {
  gas_valve_open: Bool = false,
  arc: Arc = :off,
  wire_feeding: Bool = false,
  turn: Turn = :stop,
  slides: Slides = Slides {},
}

// Whether the arc, the wire and the tank are all stopped. The gas may still flow.
pub spec fn Command.is_idle(self) -> Bool { @arc is :off and not @wire_feeding and @turn is :stop }
