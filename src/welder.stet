// The sequencer, which turns each reading into a command.

must not panic

import ./arc_monitor { ArcState }
import ./bridge { Bridge, extended }
import ./encoder { Position }
import ./on_delay { OnDelay }
import ./outcome { Fault, Interruption, Outcome }
import ./pass_state { PassState }
import ./phase { Phase }
import ./record { Interval, Record }
import ./sectors { Sector }
import ./settings { Settings, SettingsError }
import ./signals { Command, Reading }
import ./steering { Slides }
import ./swing_filter { Profile, Swing, fine_per_mv }
import ./trail { Trail }

// The driver for one seam.
pub type Welder {
  pub readonly settings: Settings,
  pub readonly phase: Phase,
  internal readonly phase_timer: OnDelay,
  internal readonly gas_check: OnDelay,
  internal readonly preflow: OnDelay,
  // Where the tank is.
  pub readonly position: Position? = none,
  // The latest step that the tank reached for the first time since it was set turning, in the
  // direction that it was told to turn.
  last_new_step: Position = 0,
  // The furthest position at which the arc has been on, in any pass.
  internal readonly furthest_under_arc: Position? = none,
  // The point that the torch weaves about. Steering is what moves it.
  pub readonly center: Slides = Slides {},
  // Whether the torch is held above that point after an interruption, and the time that it then
  // needs to come down. There's no time to wait until it has been lifted.
  internal readonly is_lifted: Bool = false,
  internal readonly lowering: OnDelay = OnDelay.new(0),
  internal readonly pass: PassState,
  pub readonly record: Record,
  internal readonly fault: Fault? = none,
}
  claim @settings.error() is none and @record.steps_per_turn == @settings.steps_per_turn
  claim @gas_check.periods == @settings.periods(@settings.gas_check_ms)
  claim @preflow.periods == @settings.periods(@settings.preflow_ms)
  claim @pass.arc.recovery.periods == @settings.periods(@settings.recovery_ms)
  claim @pass.arc.ride_through.periods == @settings.periods(@settings.ride_through_ms)
  claim @pass.weave.has_length(@settings.periods(@settings.swing_ms))
  claim @center.leaves_room(@settings)
  claim @is_ready_for(@phase)

spec fn Welder.is_ready_for(self, phase: Phase) -> Bool {
  if @is_lifted and phase is not :cooling | :backing_up | :postflow | :finished { return false }

  has_struck = @record.passes().size > 0
  match phase {
    :checking_sensor => not has_struck and @record.has_room() and @record.covered is none
    :purging => @record.has_room()
    :cooling | :backing_up => has_struck and @record.has_room()
    :striking | :settling => has_struck
      and @record.latest_pass().good is none
      and @pass.filter.is_at_start()
      and @pass.weave.is_at_start()
      and @pass.bridge is none
      and not @pass.may_be_edge
    :welding => has_struck and (@pass.bridge is not some(bridge) or bridge.to == @pass.swing_start)
    :burning_back => has_struck and @is_bead_done()
    :postflow | :finished => @fault is not none or @is_bead_done()
  }
}

// Whether the tank is a whole overlap before the end of the good weld. If none is good yet, it has
// to be back at the first strike, where the spoiled bead begins.
internal spec fn Welder.has_backed_up(self) -> Bool {
  if @record.covered is some(covered) {
    return @position is some(position) and position <= covered.to - @settings.overlap_steps
  }

  first = @record.passes().first() else return true
  @position is some(position) and position <= first.struck_at
}

// The first position that the pass will have as good, if its current swing turns out well.
internal spec fn Welder.bead_start(self) -> Int {
  if @record.passes().last()?.good is some(good) { return good.from }
  min(@pass.bridge?.from else @pass.swing_start, @pass.swing_start) + 1
}

// Whether a position is in the bridge that's waiting to be recorded.
internal spec fn Welder.is_bridging(self, position: Int) -> Bool {
  @pass.bridge is some(bridge) and bridge.from <= position < bridge.to
}

internal spec fn Welder.trail(self) -> Trail {
  Trail {
    swing_start: @pass.swing_start,
    allows_edge: @pass.may_be_edge,
    blind_from: @pass.bridge?.from,
  }
}

internal spec fn Welder.has_short_bridge(self) -> Bool {
  @trail().is_short(@record.joined, @settings)
}

// A blind swing doesn't steer, and nor does the good swing that ends a bridge. A step only becomes
// good in a good swing, in the bridge just before one, or in a bridge that closes the seam, and
// neither bridge may have too many new steps.
internal spec fn Welder.kept_blind_rules(
  self,
  before: Welder,
  trail: Trail,
  swing: Swing?,
  end: Int,
) -> Bool {
  is_blind = trail.is_blind(swing, end, @settings)
  ends_bridge = trail.blind_from is not none and trail.is_good(swing, end, @settings)
  next = trail.after(swing, end, @settings)
  is_rejoined =
    trail.is_good(swing, end, @settings) and trail.is_short(before.record.joined, @settings)
  is_closed = is_blind
    and next.is_short(before.record.joined, @settings)
    and @phase is :burning_back
    and @record.is_closed(@settings.overlap_steps)

  (not (is_blind or ends_bridge) or @center == before.center) and every at: Int {
    if @record.is_good_at(at) and not before.record.is_good_at(at) {
      is_rejoined and (trail.spans(at) or trail.swing_start <= at < end)
        or is_closed and next.spans(at)
    }
  }
}

// Of a sample taken with the arc on. An interruption, and nothing else, lifts the torch, which then
// needs its whole time to come down.
internal spec fn Welder.kept_lift_rules(self, before: Welder) -> Bool {
  wait = if @is_lifted {
    OnDelay.new(@settings.periods(@settings.lower_ms))
  } else {
    before.lowering
  }

  @is_lifted == (@record.is_interrupted() and @settings.lift_um > 0)
    and @lowering == wait
    and (@phase.arc is :off or not @record.is_interrupted())
}

internal spec fn Welder.ignored_sample(self, before: Welder) -> Bool {
  @center == before.center
    and (@pass.filter.voltages == before.pass.filter.voltages or @pass.filter.voltages.is_empty())
}

pub fn Welder.new(settings: Settings) -> Welder fails SettingsError {
  claim fails == (settings.error() is not none)
  claim if succeeds {
    result.settings == settings and result.phase is :checking_sensor
  }

  if settings.error() is some(error) { fail error }

  Welder {
    settings,
    phase: :checking_sensor,
    phase_timer: OnDelay.new(Phase.checking_sensor.time_limit(settings)),
    gas_check: OnDelay.new(settings.periods(settings.gas_check_ms)),
    preflow: OnDelay.new(settings.periods(settings.preflow_ms)),
    pass: PassState.new(settings, crater_to_cover: none),
    record: Record.new(settings),
  }
}

// How the weld ended. It's none until the postflow is over and every output is off.
pub fn Welder.outcome(self) -> Outcome? {
  claim if result == :complete {
    every step in 0..@settings.steps_per_turn { @record.is_good(step) }
  }

  if @phase is not :finished { return none }
  if @fault is some(fault) { return :incomplete(fault) }
  proof record.closed_covers_every_step(@record, @settings.overlap_steps)
  :complete
}

// Takes one sample's reading, and returns what the head should do until the next. Call it
// settings.sample_hz times a second, until there's an outcome.
pub fn Welder.step(edit self, reading: Reading) -> Command {
  claim never allocates
  claim terminates
  claim @settings == old @settings
  claim result.arc == @phase.arc and result.gas_valve_open == @phase.gas_valve_open
  claim if result.arc is not :off {
    result.gas_valve_open
      and reading.gas_ml_per_min >= @settings.min_gas_ml_per_min
      and not reading.stop_requested
  }

  claim if result.wire_feeding { result.arc is :on }
  claim if result.turn is :back { result.arc is :off }
  claim if reading.stop_requested { result.is_idle() }

  // A fault is never forgotten, and a postflow without gas is one.
  claim if old @phase is :postflow | :finished and old @fault is not none { @fault == old @fault }
  claim if old @phase is :postflow | :finished or @fault != old @fault {
    @phase is :postflow | :finished
  }

  claim if old @phase is :postflow and reading.gas_ml_per_min < @settings.min_gas_ml_per_min {
    @fault is not none
  }

  // Without a fault, the only way into the postflow is from a burnback, on a trusted sample.
  claim if @phase is :postflow | :finished and old @phase is not :postflow | :finished {
    @fault is not none
      or old @phase is :burning_back
        and @settings.short_mv < reading.arc_mv < @settings.open_mv
        and old @pass.arc.recovery.periods_left == 0
  }

  // A sample from ignition or a short circuit neither moves the torch nor is kept for later.
  claim if old @phase is not :welding or reading.arc_mv <= @settings.short_mv {
    @ignored_sample(old self)
  }

  claim result.slides.height_um
    == if @is_lifted {
      min(@center.height_um + @settings.lift_um, @settings.height_travel_um)
    } else {
      @center.height_um
    }

  claim (result.slides.cross_um - @center.cross_um).abs() <= @settings.weave_um
  claim (result.slides.cross_um - @center.cross_um).abs() <= @settings.max_weave_um
  claim if @phase is not :welding { result.slides.cross_um == @center.cross_um }
  claim result.slides.cross_um.abs() <= @settings.cross_travel_um
  claim result.slides.height_um.abs() <= @settings.height_travel_um

  // A pass's weave leaves the center at its usual speed, and doesn't jump to the middle of a swing.
  claim if old @phase is not :welding {
    0
      <= (result.slides.cross_um - @center.cross_um) * @settings.periods(@settings.swing_ms)
      <= 8 * @settings.weave_um
  }

  // Until the weld is over, the position follows the encoder on every sample.
  claim if @phase is not :postflow | :finished {
    @position is some(position)
      and encoder.can_be_at(position, reading.encoder_step, old @position, @settings)
  }

  // Every strike comes straight from a purge, which only begins once the tank has backed up.
  claim if @phase is :striking or old @phase.arc is :off and @phase.arc is not :off {
    old @phase is :purging | :striking
  }

  claim if @phase is :purging and old @phase is not :purging { @has_backed_up() }

  // A strike is recorded where it was made, and nothing else adds or moves one.
  claim if @phase is :striking and old @phase is :purging {
    @position is some(position) and @record.strikes() == (old @record).strikes() + [position]
  } else {
    @record.strikes() == (old @record).strikes()
  }

  has_flow = reading.gas_ml_per_min >= @settings.min_gas_ml_per_min
  match @phase {
    :finished => {}
    :postflow => {
      if not has_flow and @fault is none { @fault = :postflow_lost }
      if @is_time_up() { @enter(:finished) }
    }
    else => @work(reading, has_flow) catch fault { @give_up(fault) }
  }

  Command {
    gas_valve_open: @phase.gas_valve_open,
    arc: @phase.arc,
    wire_feeding: @phase.wire_feeding,
    turn: @phase.turn,
    slides: @slides(),
  }
}

fn Welder.slides(self) -> Slides {
  if @phase is :welding {
    Slides { ..@center, cross_um: @center.cross_um + @pass.weave.offset(@settings.weave_um) }
  } else if @is_lifted {
    // Near the top of the slide, a lift takes what travel is left.
    height_um = min(@center.height_um + @settings.lift_um, @settings.height_travel_um)
    Slides { ..@center, height_um }
  } else {
    @center
  }
}

fn Welder.work(edit self, reading: Reading, has_flow: Bool) fails Fault {
  proved require @phase is not :postflow | :finished

  if reading.stop_requested { fail :stop_requested }

  position = encoder.locate(reading.encoder_step, @position, @settings)
  @position = position
  if @phase.arc is not :off {
    @furthest_under_arc = max(@furthest_under_arc else position, position)
  }

  if @phase.turn is not :stop { @watch_for_stall(position) }

  is_gas_confirmed = @preflow.has_held(has_flow and @phase.gas_valve_open)
  if @phase.arc is :off {
    @prepare(has_flow, is_gas_confirmed, position)
  } else if not has_flow {
    @interrupt(:gas_lost)
  } else {
    @burn(@pass.arc.observe(reading.arc_mv, @settings), position)
  }
}

// Only a new step counts as movement, so a tank that rocks or runs the wrong way has stalled too.
fn Welder.watch_for_stall(edit self, position: Position) fails Fault {
  has_moved = if @phase.turn is :back {
    position < @last_new_step
  } else {
    position > @last_new_step
  }

  if has_moved { @last_new_step = position }
  if @phase_timer.has_held(not has_moved) { fail :tank_stalled }
}

// Runs the phases that lead up to a strike.
fn Welder.prepare(edit self, has_flow: Bool, is_gas_confirmed: Bool, position: Position)
    fails Fault {
  // A purge's time is for the gas alone, so it starts again while only the torch is awaited.
  has_purged = @phase is :purging and is_gas_confirmed
  is_time_up = @phase.turn is :stop and @phase_timer.has_held(not has_purged)
  is_sensor_checked = @phase is :checking_sensor and @gas_check.has_held(not has_flow)
  is_torch_down = @phase is :purging and @lowering.has_held(true)
  match @phase {
    :checking_sensor if is_sensor_checked => @enter(:purging)
    :checking_sensor if is_time_up => fail :gas_sensor_stuck
    :purging if has_purged and is_torch_down => @strike(position)
    :purging if is_time_up => fail :no_gas
    :cooling if is_time_up and position > @restart_at() => @set_turning(:backing_up, position)
    :cooling if is_time_up => @purge_again()
    :backing_up if position <= @restart_at() => @purge_again()
    else => {}
  }
}

fn Welder.purge_again(edit self) {
  proved require @phase is :cooling | :backing_up

  @is_lifted = false
  @enter(:purging)
}

fn Welder.strike(edit self, position: Position) {
  proved require @phase is :purging

  // This can't use `enter`, since the record and the phase have to change together.
  @record.begin_pass(position)
  @phase = :striking
  @phase_timer = OnDelay.new(@phase.time_limit(@settings))
  @pass = PassState.new(@settings, crater_to_cover: @furthest_under_arc)
}

// Runs the phases in which the power source is on.
fn Welder.burn(edit self, arc: ArcState, position: Position) fails Fault {
  proved require @phase.arc is not :off

  is_time_up = @phase.turn is :stop and @is_time_up()
  match (@phase, arc) {
    (:striking, :steady(_)) => @enter(:settling)
    (:striking, _) => if is_time_up { @interrupt(:no_ignition) }
    (_, :lost(:open_circuit)) => @interrupt(:arc_out)
    (_, :lost(:short_circuit)) => @interrupt(:short_circuit)
    (:settling, :steady(_)) if is_time_up => {
      @pass.swing_start = position
      @set_turning(:welding, position)
    }
    (:welding, :steady(arc_mv)) => if @pass.filter.add(@pass.weave.zone(), arc_mv) is some(swing) {
      @end_swing(swing, position)
    }
    (:welding, :disturbed) => @pass.filter.skip()
    (:burning_back, :steady(_)) if is_time_up => @enter(:postflow)
    else => {}
  }

  if @phase is :welding { @pass.weave.advance() }
}

fn Welder.end_swing(edit self, swing: Swing, position: Position) fails Fault {
  proved require @phase is :welding
  spec is_sound = (steering.is_good_swing(swing, old @settings)
      or steering.is_at_fill_height(swing, old @settings))
    and position - old @pass.swing_start <= old @settings.max_steps_per_swing
    and not (old @settings).is_too_slow(position - old @pass.swing_start)

  // Only a good or a blind swing adds to the record, and the bead starts afresh after a bad one, so
  // that no later swing can add its steps either.
  claim every at: Int {
    if @record.is_good_at(at) and not (old @record).is_good_at(at) {
      is_sound and (old self).bead_start() <= at and (at < position or (old self).is_bridging(at))
    }
  }

  claim if succeeds and @phase is :welding {
    position < @bead_start() or is_sound and @bead_start() >= (old self).bead_start()
  }

  claim if (old self).has_short_bridge() {
    @kept_blind_rules(old self, (old self).trail(), swing, position)
  }

  claim if succeeds and @phase is :welding {
    @trail() == (old self).trail().after(swing, position, @settings) and @has_short_bridge()
  }

  claim if not (old @record).is_interrupted() { @kept_lift_rules(old self) }

  start = replace(edit @pass.swing_start, position)
  crossed = @pass.bridge.take()
  match @pass.judge_swing(swing, position - start, @settings) {
    :good(profile) => @accept_swing(profile, crossed, start, position)
    :on_fill(profile) | :on_edge(profile) =>
      @hold_line(extended(crossed, start, position, @measure(profile)))
    :bad(profile, flaw) => {
      @steer(profile)
      @reject_swing(flaw, position)
    }
    :unreadable => @reject_swing(:unsteady_arc, position)
  }
}

// Records a good swing, along with the bridge that it ends if there is one.
fn Welder.accept_swing(
  edit self,
  profile: Profile,
  crossed: Bridge?,
  start: Position,
  end: Position,
) fails Fault {
  proved require @phase is :welding

  // The record gets the center that the swing was welded about, so this comes before the steering.
  measured = @measure(profile)

  // The good swing that ends a bridge may still have been partly on the fill, so it doesn't steer.
  if crossed is none { @steer(profile) }

  is_recorded = (crossed is not some(bridge) or @record_bridge(bridge))
    and @record.add_good_swing(start, end, measured)
  if not is_recorded {
    @interrupt(:missed_overlap)
  } else if @is_bead_done() and end >= @good_from() {
    @enter(:burning_back)
  }
}

// A pass may begin with some bad swings, while the torch finds the seam.
fn Welder.reject_swing(edit self, flaw: Interruption, position: Position) {
  proved require @phase is :welding

  if @record.latest_pass().good is not none or position >= @good_from() { @interrupt(flaw) }
}

fn Welder.steer(edit self, profile: Profile) fails Fault {
  @center = steering.steer(@center, profile, @settings)
}

// What the record's sectors keep of a swing.
fn Welder.measure(self, profile: Profile) -> Sector {
  mean_mv = profile.mean() / fine_per_mv
  Sector { low_mv: mean_mv, high_mv: mean_mv, center: @center }
}

// Takes the bridge that a blind swing has just begun or added to.
fn Welder.hold_line(edit self, bridge: Bridge) fails Fault {
  proved require @phase is :welding and bridge.to == @pass.swing_start

  // This bridge could never be recorded, however far the torch went on.
  if @would_leave_gap(bridge) { return @interrupt(:missed_overlap) }

  // A restart would be no use, since more bead would only fill more groove.
  if bridge.new_steps(@record.joined, @settings.steps_per_turn) > @settings.max_bridge_steps {
    fail :groove_lost
  }

  // No good swing will come if the seam ends over its own bead.
  if @would_finish_bead(bridge) and @record_bridge(bridge) {
    @enter(:burning_back)
  } else {
    @pass.bridge = bridge
  }
}

// A pass's good weld starts in the step after the one that its first recorded swing began in.
fn Welder.would_leave_gap(self, bridge: Bridge) -> Bool {
  proved require @phase is :welding

  covered = @record.covered else return false
  @record.latest_pass().good is none and bridge.from >= covered.to
}

// Whether the burnback could begin, if this bridge were joined to the good weld.
fn Welder.would_finish_bead(self, bridge: Bridge) -> Bool {
  covered = @record.covered else return false
  bridge.from < bridge.to
    and covered.to <= bridge.to
    and @is_whole_bead(covered.extended_to(bridge.to))
}

// Returns false, and adds nothing, if the bridge would leave a gap behind it.
fn Welder.record_bridge(edit self, bridge: Bridge) -> Bool {
  proved require @phase is :welding

  @record.add_good_swing(bridge.from, bridge.to, bridge.measured)
}

fn Welder.is_bead_done(self) -> Bool {
  @record.covered is some(covered) and @is_whole_bead(covered)
}

// Whether this much good weld closes the seam, and runs over every earlier pass's crater.
fn Welder.is_whole_bead(self, good: Interval) -> Bool {
  if @pass.crater_to_cover is some(crater) and crater >= good.to { return false }
  good.closes(@settings.steps_per_turn, @settings.overlap_steps)
}

// Where the weld has to be good from: the end of what's good so far, or at first one overlap past
// the first strike.
fn Welder.good_from(self) -> Int {
  proved require @record.passes().size > 0

  if @record.covered is some(covered) { return covered.to }
  @record.passes()[0].struck_at + @settings.overlap_steps
}

fn Welder.restart_at(self) -> Int {
  proved require @record.passes().size > 0

  @good_from() - @settings.overlap_steps
}

fn Welder.interrupt(edit self, interruption: Interruption) {
  proved require @phase.arc is not :off

  @record.interrupt_pass(interruption)
  if @record.has_room() { @enter(:cooling) } else { @give_up(:out_of_restarts(interruption)) }
  if @settings.lift_um > 0 {
    @is_lifted = true
    @lowering = OnDelay.new(@settings.periods(@settings.lower_ms))
  }
}

fn Welder.give_up(edit self, fault: Fault) {
  @fault = fault
  @enter(if @phase.gas_valve_open { :postflow } else { :finished })
}

fn Welder.set_turning(edit self, phase: Phase, position: Position) {
  proved require @is_ready_for(phase)

  @last_new_step = position
  @enter(phase)
}

fn Welder.enter(edit self, phase: Phase) {
  proved require @is_ready_for(phase)

  @phase = phase
  @phase_timer = OnDelay.new(phase.time_limit(@settings))
}

// Counts this sample against the phase's time.
fn Welder.is_time_up(edit self) -> Bool { @phase_timer.has_held(true) }
