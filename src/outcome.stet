// The ways in which a weld can end.

pub type Outcome = complete | incomplete(Fault)

pub type Fault =
  | stop_requested
  | gas_sensor_stuck
  | no_gas
  | postflow_lost
  | encoder_out_of_range
  | encoder_jumped
  | tank_stalled
  | tank_ran_away
  | out_of_travel
  | groove_lost
  | out_of_restarts(Interruption)

// Why the arc was put out before the seam was done.
pub table Interruption | description: Str {
  no_ignition          | "the arc didn't light"
  arc_out              | "the arc went out"
  short_circuit        | "the arc stayed shorted"
  gas_lost             | "the gas flow fell"
  unsteady_arc         | "too much of a swing was disturbed"
  off_center           | "the torch was off the seam's center"
  no_groove            | "no groove was felt"
  wrong_height         | "the torch was at the wrong height"
  groove_too_deep      | "the groove was too deep"
  tank_too_fast        | "the tank turned too fast"
  tank_too_slow        | "the tank turned too slowly"
  missed_overlap       | "the good weld didn't join the bead before it"
}

Fault is Shown {
  fn text(self) -> Text {
    match self {
      :stop_requested => "a stop was requested"
      :gas_sensor_stuck => "the flow sensor shows gas while the valve is shut"
      :no_gas => "too little gas is flowing"
      :postflow_lost => "the gas failed while the end of the bead was cooling"
      :encoder_out_of_range => "the encoder read a step that the tank doesn't have"
      :encoder_jumped => "the encoder skipped too many steps"
      :tank_stalled => "the tank isn't turning as it was told to"
      :tank_ran_away => "the tank has turned much too far"
      :out_of_travel => "the seam has wandered beyond a slide's travel"
      :groove_lost => "no groove was felt for longer than a bridge may be"
      :out_of_restarts(last) => "{last.description}, and no restarts were left"
    }
  }
}
