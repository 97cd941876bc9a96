// The sequencer, which turns each reading into a command.

import ./arc_monitor { ArcMonitor, ArcState }
import ./on_delay { OnDelay }
import ./outcome { Fault, Interruption, Outcome }
import ./phase { Phase }
import ./settings { Settings, SettingsError }
import ./signals { Command, Reading }

// The driver for one seam.
pub type Welder {
  pub readonly settings: Settings,
  pub readonly phase: Phase,
  phase_timer: OnDelay?,
  preflow: OnDelay,
  arc: ArcMonitor,
  fault: Fault? = none,
}

pub fn Welder.new(settings: Settings) -> Welder fails SettingsError {
  if settings.error() is some(error) { fail error }

  Welder {
    settings,
    phase: :checking_sensor,
    phase_timer: timer_for(:checking_sensor, settings),
    preflow: OnDelay.new(settings.periods(settings.preflow_ms)),
    arc: ArcMonitor.new(settings),
  }
}

// How the weld ended. It's none until the postflow is over and every output is off.
pub fn Welder.outcome(self) -> Outcome? {
  if @phase is not :finished { return none }
  if @fault is some(fault) { :incomplete(fault) } else { :complete }
}

// Takes one sample's reading, and returns what the head should do until the next. Call it
// settings.sample_hz times a second, until there's an outcome.
pub fn Welder.step(edit self, reading: Reading) -> Command {
  has_flow = reading.gas_ml_per_min >= @settings.min_gas_ml_per_min
  is_gas_confirmed = @preflow.has_held(has_flow and @phase.gas_valve_open)
  is_time_up = if edit @phase_timer is some(timer) { timer.has_held(true) } else { false }

  if @phase is :postflow | :finished {
    if is_time_up { @enter(:finished) }
  } else if reading.stop_requested {
    @give_up(:stop_requested)
  } else if @phase.arc is :off {
    @prepare(has_flow, is_gas_confirmed, is_time_up)
  } else if not has_flow {
    @interrupt(:gas_lost)
  } else {
    @burn(@arc.observe(reading.arc_mv, @settings), is_time_up)
  }

  Command {
    gas_valve_open: @phase.gas_valve_open,
    arc: @phase.arc,
    wire_feeding: @phase.wire_feeding,
  }
}

// Runs the phases that lead up to a strike.
fn Welder.prepare(edit self, has_flow: Bool, is_gas_confirmed: Bool, is_time_up: Bool) {
  match @phase {
    :checking_sensor if not has_flow => @enter(:purging)
    :checking_sensor if is_time_up => @give_up(:gas_sensor_stuck)
    :purging if is_gas_confirmed => @strike()
    :purging if is_time_up => @give_up(:no_gas)
    else => {}
  }
}

fn Welder.strike(edit self) {
  @arc = ArcMonitor.new(@settings)
  @enter(:striking)
}

// Runs the phases in which the power source is on.
fn Welder.burn(edit self, arc: ArcState, is_time_up: Bool) {
  match (@phase, arc) {
    (:striking, :steady(_)) => @enter(:settling)
    (:striking, _) => if is_time_up { @interrupt(:no_ignition) }
    (_, :lost(:open_circuit)) => @interrupt(:arc_out)
    (_, :lost(:short_circuit)) => @interrupt(:short_circuit)
    (:settling, :steady(_)) if is_time_up => @enter(:welding)
    else => {}
  }
}

fn Welder.interrupt(edit self, interruption: Interruption) { @give_up(:interrupted(interruption)) }

fn Welder.give_up(edit self, fault: Fault) {
  @fault = fault
  @enter(if @phase.gas_valve_open { :postflow } else { :finished })
}

fn Welder.enter(edit self, phase: Phase) {
  @phase = phase
  @phase_timer = timer_for(phase, @settings)
}

fn timer_for(phase: Phase, settings: Settings) -> OnDelay? {
  OnDelay.new(try phase.time_limit(settings))
}
