// A simulated welding head and tank, to try the driver and its settings on.
//
// It panics if it's driven in a way that would damage a real head, and it keeps its own account of
// which steps were really welded. It works in floats, and shares no arithmetic with the driver.

pub module

import math { tau }
import random
import ./seamweld { Command, Head, Hertz, Reading, Steps }

// The defaults are a tank one meter across, turning at 2.5 mm a second.
pub data Tank {
  steps_per_turn: Steps = 36_000,
  steps_per_second: F64 = 28.6,
  start_step: Size = 0,
  // The seam wanders sideways once in a turn, and rises and falls twice.
  wander_mm: F64 = 4.0,
  ovality_mm: F64 = 3.0,
  // How far the seam is to the right of the torch at the start.
  misalignment_mm: F64 = 0.0,
  groove_depth_mm: F64 = 2.5,
  tacks: List<Tack> = [],
  // How far the bead fills each step, once the tank has left it with the arc lit and wire feeding.
  bead_fill_mm: F64 = 0.0,
}

// A stretch that's already filled, to this height above the bottom of the groove. Its first step is
// counted from the tank's start, and it comes around every turn.
pub data Tack { first_step: Size, length_steps: Size, fill_mm: F64 }

// Something that goes wrong when the tank first gets this many steps past its start.
pub data Mishap { after_steps: Size, trouble: Trouble }

pub type Trouble = arc_out | short_circuit(Duration) | gas_cut(Duration) | jam | stop_button

const groove_half_width_mm = 5.0

// The torch starts this far above where the bottom of the groove would be, if it were over it.
const start_height_mm = 3.75
const full_flow_ml_per_min = 12_000.0
const shielding_flow_ml_per_min = 5000.0
const slide_mm_per_second = 60.0

pub type SimulatedHead {
  tank: Tank,
  mishaps: List<Mishap>,
  period: F64,
  rng: random.Rng,
  command: Command = Command {},
  pub readonly seconds: F64 = 0.0,

  // The tank's travel is in steps from its start, and its speed in steps a second.
  travel: F64 = 0.5,
  speed: F64 = 0.0,
  flow: F64 = 0.0,
  cross_mm: F64 = 0.0,
  height_mm: F64 = 0.0,

  // These are times, in seconds from the start.
  starter_on_at: F64 = 0.0,
  lit_at: F64? = none,
  burned_at: F64 = -1.0,
  shorted_until: F64 = -1.0,
  gas_cut_until: F64 = -1.0,

  is_jammed: Bool = false,
  is_stop_pressed: Bool = false,
  is_step_sound: Bool = false,
  // Each stretch of sound bead, and each of any bead at all.
  beads: List<Stretch> = [],
  filled: List<Stretch> = [],
  // How far the step under the torch is filled.
  fill_mm: F64,
}

// Steps of travel, from the first to just past the last.
type Stretch = (Int, Int)

pub fn SimulatedHead.new(
  tank: Tank,
  sample_hz: Hertz,
  mishaps: [Mishap] = [],
  seed: u64 = 0,
) -> SimulatedHead {
  SimulatedHead {
    tank,
    mishaps: mishaps.sorted_by(mishap => -mishap.after_steps),
    period: 1.0 / F64(sample_hz),
    rng: random.new(seed),
    fill_mm: tank.fill_mm(0, []),
  }
}

// Whether the tank has ever crossed the whole of this step with a shielded, molten pool, wire
// feeding, and the torch in the groove.
pub fn SimulatedHead.is_welded(self, step: Int) -> Bool {
  @beads.any(bead => @tank.is_within(step - @tank.start_step, bead))
}

// Whether a step of travel is in a stretch, on this turn or any other.
fn Tank.is_within(self, travel: Int, stretch: Stretch) -> Bool {
  (from, to) = stretch
  (travel - from).floor_mod(@steps_per_turn) < to - from
}

// The highest fill at a step of travel, from the tacks and from the stretches that have a bead.
fn Tank.fill_mm(self, travel: Int, filled: [Stretch]) -> F64 {
  var fill = if filled.any(bead => @is_within(travel, bead)) { @bead_fill_mm } else { 0.0 }
  for tack in @tacks {
    if @is_within(travel - tack.first_step, (0, tack.length_steps)) {
      fill = max(fill, tack.fill_mm)
    }
  }

  fill
}

// Where the seam is at a position on the tank, as millimeters to the right and outward.
pub fn Tank.seam_mm(self, position: F64) -> (F64, F64) {
  angle = tau * (position - F64(@start_step)) / F64(@steps_per_turn)
  (@misalignment_mm + @wander_mm * angle.sin(), @ovality_mm * (2.0 * angle).sin())
}

pub SimulatedHead is Head {
  fn sense(edit self) -> Reading {
    @seconds += @period
    @move_parts()
    @suffer_mishaps()

    (seam_cross, seam_height) = @tank.seam_mm(F64(@tank.start_step) + @travel)
    off_seam = (@cross_mm - seam_cross).abs()
    wall = @tank.groove_depth_mm * min(off_seam / groove_half_width_mm, 1.0)
    arc_length = start_height_mm + @height_mm - seam_height - max(wall, @fill_mm)
    volts = @arc_volts(arc_length)

    is_shielded = @flow >= shielding_flow_ml_per_min
    is_molten = @seconds - @burned_at < 0.03
    is_in_groove = @tank.groove_depth_mm > 0.0 and off_seam < 3.5 and 1.0 < arc_length < 5.0
    if not (is_shielded and is_molten and is_in_groove and @command.wire_feeding) {
      @is_step_sound = false
    }

    Reading {
      arc_mv: i32(whole(1000.0 * (volts + @interference()))),
      gas_ml_per_min: i32(whole(@flow)),
      encoder_step: i32(@step()),
      stop_requested: @is_stop_pressed,
    }
  }

  fn apply(edit self, command: Command) {
    if command.arc is not :off {
      if @flow < shielding_flow_ml_per_min { panic("the arc is on without gas") }
      if command.turn is :back { panic("the tank is backing up under the arc") }
    }

    if command.wire_feeding and command.arc is not :on { panic("wire is feeding with no arc") }
    if @command.arc is not :igniting { @starter_on_at = @seconds }
    @command = command
  }
}

fn SimulatedHead.step(self) -> Int {
  (@tank.start_step + whole(@travel)).floor_mod(@tank.steps_per_turn)
}

// The gas and the tank lag behind their commands, and the slides have a top speed.
fn SimulatedHead.move_parts(edit self) {
  has_supply = @command.gas_valve_open and @seconds >= @gas_cut_until
  @flow += ((if has_supply { full_flow_ml_per_min } else { 0.0 }) - @flow) * min(@period / 0.1, 1.0)

  reach = slide_mm_per_second * @period
  @cross_mm += (F64(@command.slides.cross_um) / 1000.0 - @cross_mm).clamp(-reach, reach)
  @height_mm += (F64(@command.slides.height_um) / 1000.0 - @height_mm).clamp(-reach, reach)

  direction = match @command.turn {
    :forward => 1.0
    :back => -1.0
    :stop => 0.0
  }

  @speed += (direction * @tank.steps_per_second - @speed) * min(@period / 0.03, 1.0)
  if @is_jammed { return }

  before = whole(@travel)
  @travel += @speed * @period
  after = whole(@travel)
  if after == before { return }

  steps_left = if after > before { (before, after) } else { (after + 1, before + 1) }
  if after > before and @is_step_sound { lay_bead(edit @beads, steps_left) }
  if @lit_at is not none and @command.wire_feeding { lay_bead(edit @filled, steps_left) }
  @is_step_sound = after > before
  @fill_mm = @tank.fill_mm(after, @filled)
}

fn lay_bead(edit beads: List<Stretch>, stretch: Stretch) {
  if edit beads.last() is some(bead) and bead.1 == stretch.0 {
    bead.1 = stretch.1
  } else {
    beads.push(stretch)
  }
}

fn SimulatedHead.suffer_mishaps(edit self) {
  while @mishaps.last() is some(mishap) and @travel >= F64(mishap.after_steps) {
    decreases @mishaps.size

    match mishap.trouble {
      :arc_out => @lit_at = none
      :short_circuit(time) => @shorted_until = max(@shorted_until, @seconds + time.float_seconds())
      :gas_cut(time) => @gas_cut_until = max(@gas_cut_until, @seconds + time.float_seconds())
      :jam => @is_jammed = true
      :stop_button => @is_stop_pressed = true
    }

    _ = @mishaps.pop()
  }
}

// A burning arc takes 9 V, and 1 V more for each millimeter. It reads high while it's new, and for
// a moment after a short circuit.
fn SimulatedHead.arc_volts(edit self, length_mm: F64) -> F64 {
  if @command.arc is :off or length_mm > 12.0 { @lit_at = none }
  if @command.arc is :off { return 0.0 }
  if length_mm <= 0.0 or @seconds < @shorted_until { return 1.0 }

  can_light = @command.arc is :igniting and @seconds - @starter_on_at > 0.04 and length_mm < 8.0
  if @lit_at is none and can_light { @lit_at = @seconds }
  lit_at = @lit_at else return 70.0

  @burned_at = @seconds
  ignition = 8.0 * max(1.0 - (@seconds - lit_at) / 0.1, 0.0)
  recovery = if @seconds - @shorted_until < 0.001 { 8.0 } else { 0.0 }
  9.0 + length_mm + ignition + recovery
}

// Noise, the rectifier's ripple, and a spike on about one sample in a thousand.
fn SimulatedHead.interference(edit self) -> F64 {
  spike = if @rng.chance(0.001) { 3.0 } else { 0.0 }
  0.6 * (@rng.float() - 0.5) + 0.3 * (tau * 300.0 * @seconds).sin() + spike
}

fn whole(number: F64) -> Int {
  number.floor().to_int() else panic("the tank's numbers aren't finite")
}
