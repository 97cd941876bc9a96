// The sequencer, which turns each reading into a command. This file takes a weld from phase to
// phase, and its parts deal with the end of each swing, with bridges and with restarts.

must not panic

part proofs/welder_terms, welder/bridging, welder/restarts, welder/swings

import ./arc_monitor { ArcState }
import ./bridge { Bridge, extended }
import ./encoder { Position }
import ./on_delay { OnDelay }
import ./outcome { Fault, Interruption, Outcome }
import ./pass_state { PassState }
import ./phase { Phase }
import ./proofs/bridge_model { Trail }
import ./record { Interval, Record }
import ./sectors { Sector }
import ./settings { Settings, SettingsError }
import ./signals { Command, Reading }
import ./steering { Slides }
import ./swing_filter { Profile, Swing, fine_per_mv }

// The driver for one seam.
pub type Welder {
  pub readonly settings: Settings,
  pub readonly phase: Phase,
  internal readonly phase_timer: OnDelay,
  internal readonly gas_check: OnDelay,
  internal readonly preflow: OnDelay,
  // Where the tank is.
  pub readonly position: Position? = none,
  // The latest step that the tank reached for the first time since it was set turning, in the
  // direction that it was told to turn.
  last_new_step: Position = 0,
  // The furthest position at which the arc has been on, in any pass.
  internal readonly furthest_under_arc: Position? = none,
  // The point that the torch weaves about. Steering is what moves it.
  pub readonly center: Slides = Slides {},
  // Whether the torch is held above that point after an interruption, and the time that it then
  // needs to come down. There's no time to wait until it has been lifted.
  internal readonly is_lifted: Bool = false,
  internal readonly lowering: OnDelay = OnDelay.new(0),
  internal readonly pass: PassState,
  pub readonly record: Record,
  internal readonly fault: Fault? = none,
}
  claim @settings.error() is none and @record.steps_per_turn == @settings.steps_per_turn
  claim @gas_check.periods == @settings.periods(@settings.gas_check_ms)
  claim @preflow.periods == @settings.periods(@settings.preflow_ms)
  claim @pass.arc.recovery.periods == @settings.periods(@settings.recovery_ms)
  claim @pass.arc.ride_through.periods == @settings.periods(@settings.ride_through_ms)
  claim @pass.weave.has_length(@settings.periods(@settings.swing_ms))
  claim @center.leaves_room(@settings)
  claim @is_ready_for(@phase)

pub fn Welder.new(settings: Settings) -> Welder fails SettingsError {
  claim fails == (settings.error() is not none)
  claim if succeeds {
    result.settings == settings and result.phase is :checking_sensor
  }

  if settings.error() is some(error) { fail error }

  Welder {
    settings,
    phase: :checking_sensor,
    phase_timer: OnDelay.new(Phase.checking_sensor.time_limit(settings)),
    gas_check: OnDelay.new(settings.periods(settings.gas_check_ms)),
    preflow: OnDelay.new(settings.periods(settings.preflow_ms)),
    pass: PassState.new(settings),
    record: Record.new(settings),
  }
}

// How the weld ended. It's none until the postflow is over and every output is off.
pub fn Welder.outcome(self) -> Outcome? {
  claim if result == :complete {
    every step in 0..@settings.steps_per_turn { @record.is_good(step) }
  }

  if @phase is not :finished { return none }
  if @fault is some(fault) { return :incomplete(fault) }
  proof record.closed_covers_every_step(@record, @settings.overlap_steps)
  :complete
}

// Takes one sample's reading, and returns what the head should do until the next. Call it
// settings.sample_hz times a second, until there's an outcome.
pub fn Welder.step(edit self, reading: Reading) -> Command {
  claim never allocates
  claim terminates
  claim @settings == old @settings
  claim result.arc == @phase.arc and result.gas_valve_open == @phase.gas_valve_open
  claim if result.arc is not :off {
    result.gas_valve_open
      and reading.gas_ml_per_min >= @settings.min_gas_ml_per_min
      and not reading.stop_requested
  }

  claim if result.wire_feeding { result.arc is :on }
  claim if result.turn is :back { result.arc is :off }
  claim if reading.stop_requested { result.is_idle() }

  // A fault is never forgotten, and a postflow without gas is one.
  claim if old @phase is :postflow | :finished and old @fault is not none { @fault == old @fault }
  claim if old @phase is :postflow | :finished or @fault != old @fault {
    @phase is :postflow | :finished
  }

  claim if old @phase is :postflow and reading.gas_ml_per_min < @settings.min_gas_ml_per_min {
    @fault is not none
  }

  // Without a fault, the only way into the postflow is from a burnback, on a trusted sample.
  claim if @phase is :postflow | :finished and old @phase is not :postflow | :finished {
    @fault is not none
      or old @phase is :burning_back
        and @settings.short_mv < reading.arc_mv < @settings.open_mv
        and old @pass.arc.recovery.periods_left == 0
  }

  // A sample from ignition or a short circuit neither moves the torch nor is kept for later.
  claim if old @phase is not :welding or reading.arc_mv <= @settings.short_mv {
    @ignored_sample(old self)
  }

  claim result.slides.height_um
    == if @is_lifted {
      min(@center.height_um + @settings.lift_um, @settings.height_travel_um)
    } else {
      @center.height_um
    }

  claim (result.slides.cross_um - @center.cross_um).abs() <= @settings.weave_um
  claim (result.slides.cross_um - @center.cross_um).abs() <= @settings.max_weave_um
  claim if @phase is not :welding { result.slides.cross_um == @center.cross_um }
  claim result.slides.cross_um.abs() <= @settings.cross_travel_um
  claim result.slides.height_um.abs() <= @settings.height_travel_um

  // A pass's weave leaves the center at its usual speed, and doesn't jump to the middle of a swing.
  claim if old @phase is not :welding {
    0
      <= (result.slides.cross_um - @center.cross_um) * @settings.periods(@settings.swing_ms)
      <= 8 * @settings.weave_um
  }

  // Until the weld is over, the position follows the encoder on every sample.
  claim if @phase is not :postflow | :finished {
    @position is some(position)
      and encoder.can_be_at(position, reading.encoder_step, old @position, @settings)
  }

  // Every strike comes straight from a purge, which only begins once the tank has backed up.
  claim if @phase is :striking or old @phase.arc is :off and @phase.arc is not :off {
    old @phase is :purging | :striking
  }

  claim if @phase is :purging and old @phase is not :purging { @has_backed_up() }

  // A strike is recorded where it was made, and nothing else adds or moves one.
  claim if @phase is :striking and old @phase is :purging {
    @position is some(position) and @record.strikes() == (old @record).strikes() + [position]
  } else {
    @record.strikes() == (old @record).strikes()
  }

  has_flow = reading.gas_ml_per_min >= @settings.min_gas_ml_per_min
  match @phase {
    :finished => {}
    :postflow => {
      if not has_flow and @fault is none { @fault = :postflow_lost }
      if @is_time_up() { @enter(:finished) }
    }
    else => @work(reading, has_flow) catch fault { @give_up(fault) }
  }

  Command {
    gas_valve_open: @phase.gas_valve_open,
    arc: @phase.arc,
    wire_feeding: @phase.wire_feeding,
    turn: @phase.turn,
    slides: @slides(),
  }
}

fn Welder.slides(self) -> Slides {
  if @phase is :welding {
    Slides { ..@center, cross_um: @center.cross_um + @pass.weave.offset(@settings.weave_um) }
  } else if @is_lifted {
    // Near the top of the slide, a lift takes what travel is left.
    height_um = min(@center.height_um + @settings.lift_um, @settings.height_travel_um)
    Slides { ..@center, height_um }
  } else {
    @center
  }
}

fn Welder.work(edit self, reading: Reading, has_flow: Bool) fails Fault {
  proved require @phase is not :postflow | :finished

  if reading.stop_requested { fail :stop_requested }

  position = encoder.locate(reading.encoder_step, @position, @settings)
  @position = position
  if @phase.arc is not :off {
    @furthest_under_arc = max(@furthest_under_arc else position, position)
  }

  if @phase.turn is not :stop { @watch_for_stall(position) }

  is_gas_confirmed = @preflow.has_held(has_flow and @phase.gas_valve_open)
  if @phase.arc is :off {
    @prepare(has_flow, is_gas_confirmed, position)
  } else if not has_flow {
    @interrupt(:gas_lost)
  } else {
    @burn(@pass.arc.observe(reading.arc_mv, @settings), position)
  }
}

// Only a new step counts as movement, so a tank that rocks or runs the wrong way has stalled too.
fn Welder.watch_for_stall(edit self, position: Position) fails Fault {
  has_moved = if @phase.turn is :back {
    position < @last_new_step
  } else {
    position > @last_new_step
  }

  if has_moved { @last_new_step = position }
  if @phase_timer.has_held(not has_moved) { fail :tank_stalled }
}

// Runs the phases that lead up to a strike.
fn Welder.prepare(edit self, has_flow: Bool, is_gas_confirmed: Bool, position: Position)
    fails Fault {
  // A purge's time is for the gas alone, so it starts again while only the torch is awaited.
  has_purged = @phase is :purging and is_gas_confirmed
  is_time_up = @phase.turn is :stop and @phase_timer.has_held(not has_purged)
  is_sensor_checked = @phase is :checking_sensor and @gas_check.has_held(not has_flow)
  is_torch_down = @phase is :purging and @lowering.has_held(true)
  match @phase {
    :checking_sensor if is_sensor_checked => @enter(:purging)
    :checking_sensor if is_time_up => fail :gas_sensor_stuck
    :purging if has_purged and is_torch_down => @strike(position)
    :purging if is_time_up => fail :no_gas
    :cooling if is_time_up and position > @restart_at() => @set_turning(:backing_up, position)
    :cooling if is_time_up => @purge_again()
    :backing_up if position <= @restart_at() => @purge_again()
    else => {}
  }
}

fn Welder.strike(edit self, position: Position) {
  proved require @phase is :purging

  // This can't use `enter`, since the record and the phase have to change together.
  @record.begin_pass(position)
  @phase = :striking
  @phase_timer = OnDelay.new(@phase.time_limit(@settings))
  @pass = PassState.new(@settings)

  // If PassState.new set this too, Welder.step would save two more registers on every sample.
  @pass.crater_to_cover = @furthest_under_arc
}

// Runs the phases in which the power source is on.
fn Welder.burn(edit self, arc: ArcState, position: Position) fails Fault {
  proved require @phase.arc is not :off

  is_time_up = @phase.turn is :stop and @is_time_up()
  match (@phase, arc) {
    (:striking, :steady(_)) => @enter(:settling)
    (:striking, _) => if is_time_up { @interrupt(:no_ignition) }
    (_, :lost(:open_circuit)) => @interrupt(:arc_out)
    (_, :lost(:short_circuit)) => @interrupt(:short_circuit)
    (:settling, :steady(_)) if is_time_up => {
      @pass.swing_start = position
      @set_turning(:welding, position)
    }
    (:welding, :steady(arc_mv)) => if @pass.filter.add(@pass.weave.zone(), arc_mv) is some(swing) {
      @end_swing(swing, position)
    }
    (:welding, :disturbed) => @pass.filter.skip()
    (:burning_back, :steady(_)) if is_time_up => @enter(:postflow)
    else => {}
  }

  if @phase is :welding { @pass.weave.advance() }
}

fn Welder.give_up(edit self, fault: Fault) {
  @fault = fault
  @enter(if @phase.gas_valve_open { :postflow } else { :finished })
}

fn Welder.set_turning(edit self, phase: Phase, position: Position) {
  proved require @is_ready_for(phase)

  @last_new_step = position
  @enter(phase)
}

fn Welder.enter(edit self, phase: Phase) {
  proved require @is_ready_for(phase)

  @phase = phase
  @phase_timer = OnDelay.new(phase.time_limit(@settings))
}

// Counts this sample against the phase's time.
fn Welder.is_time_up(edit self) -> Bool { @phase_timer.has_held(true) }
