// The sequencer, which turns each reading into a command.

import ./arc_monitor { ArcMonitor, ArcState }
import ./encoder { Position }
import ./on_delay { OnDelay }
import ./outcome { Fault, Interruption, Outcome }
import ./phase { Phase }
import ./settings { Settings, SettingsError, SwingSamples }
import ./signals { Command, Reading }
import ./steering { Slides }
import ./swing_filter { Swing, SwingFilter }
import ./weave { Weave }

// The driver for one seam.
pub type Welder {
  pub readonly settings: Settings,
  pub readonly phase: Phase,
  phase_timer: OnDelay,
  preflow: OnDelay,
  arc: ArcMonitor,
  // Where the tank is, and the furthest that it has got since it was last set turning.
  pub readonly position: Position? = none,
  furthest: Position = 0,
  // The point that the torch weaves about. Steering is what moves it.
  pub readonly center: Slides = Slides {},
  weave: Weave,
  filter: SwingFilter,
  fault: Fault? = none,
}

pub fn Welder.new(settings: Settings) -> Welder fails SettingsError {
  if settings.error() is some(error) { fail error }

  swing_samples = SwingSamples(settings.periods(settings.swing_ms))
  Welder {
    settings,
    phase: :checking_sensor,
    phase_timer: OnDelay.new(Phase.checking_sensor.time_limit(settings)),
    preflow: OnDelay.new(settings.periods(settings.preflow_ms)),
    arc: ArcMonitor.new(settings),
    weave: Weave.new(swing_samples),
    filter: SwingFilter.new(swing_samples),
  }
}

// How the weld ended. It's none until the postflow is over and every output is off.
pub fn Welder.outcome(self) -> Outcome? {
  if @phase is not :finished { return none }
  if @fault is some(fault) { :incomplete(fault) } else { :complete }
}

// Takes one sample's reading, and returns what the head should do until the next. Call it
// settings.sample_hz times a second, until there's an outcome.
pub fn Welder.step(edit self, reading: Reading) -> Command {
  if @phase is :postflow | :finished {
    if @is_time_up() { @enter(:finished) }
  } else {
    @work(reading) catch fault { @give_up(fault) }
  }

  sideways = if @phase is :welding { @weave.offset(@settings.weave_um) } else { 0 }
  Command {
    gas_valve_open: @phase.gas_valve_open,
    arc: @phase.arc,
    wire_feeding: @phase.wire_feeding,
    turn: @phase.turn,
    slides: Slides { ..@center, cross_um: @center.cross_um + sideways },
  }
}

fn Welder.work(edit self, reading: Reading) fails Fault {
  if reading.stop_requested { fail :stop_requested }

  position = encoder.locate(reading.encoder_step, @position, @settings)
  @position = position
  if @phase.turn is not :stop { @watch_for_stall(position) }

  has_flow = reading.gas_ml_per_min >= @settings.min_gas_ml_per_min
  is_gas_confirmed = @preflow.has_held(has_flow and @phase.gas_valve_open)
  if @phase.arc is :off {
    @prepare(has_flow, is_gas_confirmed)
  } else if not has_flow {
    @interrupt(:gas_lost)
  } else {
    @burn(@arc.observe(reading.arc_mv, @settings), position)
  }
}

// Only a new step counts as movement, so a tank that rocks or runs the wrong way has stalled too.
fn Welder.watch_for_stall(edit self, position: Position) fails Fault {
  has_moved = position > @furthest
  if has_moved { @furthest = position }
  if @phase_timer.has_held(not has_moved) { fail :tank_stalled }
}

// Runs the phases that lead up to a strike.
fn Welder.prepare(edit self, has_flow: Bool, is_gas_confirmed: Bool) fails Fault {
  is_time_up = @is_time_up()
  match @phase {
    :checking_sensor if not has_flow => @enter(:purging)
    :checking_sensor if is_time_up => fail :gas_sensor_stuck
    :purging if is_gas_confirmed => @strike()
    :purging if is_time_up => fail :no_gas
    else => {}
  }
}

fn Welder.strike(edit self) {
  @arc = ArcMonitor.new(@settings)
  @weave.restart()
  @filter.restart()
  @enter(:striking)
}

// Runs the phases in which the power source is on.
fn Welder.burn(edit self, arc: ArcState, position: Position) fails Fault {
  is_time_up = @phase.turn is :stop and @is_time_up()
  match (@phase, arc) {
    (:striking, :steady(_)) => @enter(:settling)
    (:striking, _) => if is_time_up { @interrupt(:no_ignition) }
    (_, :lost(:open_circuit)) => @interrupt(:arc_out)
    (_, :lost(:short_circuit)) => @interrupt(:short_circuit)
    (:settling, :steady(_)) if is_time_up => @set_turning(:welding, position)
    (:welding, :steady(arc_mv)) => if @filter.add(@weave.zone(), arc_mv) is some(swing) {
      @end_swing(swing)
    }
    (:welding, :disturbed) => @filter.skip()
    else => {}
  }

  if @phase is :welding { @weave.advance() }
}

fn Welder.end_swing(edit self, swing: Swing) fails Fault {
  if swing is :measured(profile) { @center = steering.steer(@center, profile, @settings) }
}

fn Welder.interrupt(edit self, interruption: Interruption) { @give_up(:interrupted(interruption)) }

fn Welder.give_up(edit self, fault: Fault) {
  @fault = fault
  @enter(if @phase.gas_valve_open { :postflow } else { :finished })
}

fn Welder.set_turning(edit self, phase: Phase, position: Position) {
  @furthest = position
  @enter(phase)
}

fn Welder.enter(edit self, phase: Phase) {
  @phase = phase
  @phase_timer = OnDelay.new(phase.time_limit(@settings))
}

// Counts this sample against the phase's time.
fn Welder.is_time_up(edit self) -> Bool { @phase_timer.has_held(true) }
