// The ways in which a weld can end.

pub type Outcome = complete | incomplete(Fault)

pub type Fault = stop_requested | gas_sensor_stuck | no_gas | interrupted(Interruption)

// Why the arc was put out before the seam was done.
pub table Interruption | description: Str {
  no_ignition          | "the arc didn't light"
  arc_out              | "the arc went out"
  short_circuit        | "the arc stayed shorted"
  gas_lost             | "the gas flow fell"
}

Fault is Shown {
  fn text(self) -> Text {
    match self {
      :stop_requested => "a stop was requested"
      :gas_sensor_stuck => "the flow sensor shows gas while the valve is shut"
      :no_gas => "too little gas is flowing"
      :interrupted(interruption) => interruption.description
    }
  }
}
