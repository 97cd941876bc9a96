// The welding procedure and the machine's limits. The ranges are far wider than any real head
// needs, and are what keeps the fixed-point arithmetic within 64 bits.

pub const max_steps_per_turn = 1 << 30
pub const max_sectors = 1_000_000
pub const max_mv = 1_000_000
pub const max_um = 1_000_000
pub const min_sample_hz = 400
pub const min_swing_samples = 200
pub const max_swing_samples = 1 << 30

pub type Steps = Int where 1 <= it <= max_steps_per_turn
pub type StepCount = Int where 0 <= it <= max_steps_per_turn
pub type Hertz = Int where 1 <= it <= 1_000_000
pub type Milliseconds = Int where 0 <= it <= 600_000
pub type Millivolts = Int where 0 <= it <= max_mv
pub type Micrometers = Int where 0 <= it <= max_um
pub type Restarts = Int where 0 <= it <= 10_000
pub type SectorCount = Int where 1 <= it <= max_sectors
pub type GasFlow = Int where 1 <= it <= 1_000_000

// With fewer samples in a swing, the noise that's left in its means can pass for a groove.
pub type SwingSamples = Int where min_swing_samples <= it <= max_swing_samples

pub data Settings {
  // How many times a second the driver is given a reading. It has no other clock.
  sample_hz: Hertz = 5000,

  // The encoder reads from 0 to steps_per_turn - 1, and counts up as the tank turns forward.
  steps_per_turn: Steps = 36_000,
  max_steps_per_sample: Steps = 1,
  // How long a tank that's being driven may take to reach its next step.
  stall_ms: Milliseconds = 1000,
  // A swing in which the tank turns further than this isn't good weld.
  max_steps_per_swing: Steps = 30,
  // Nor is one in which it advances less than this, and two of those in a row are a stall. A coarse
  // encoder needs 0, which turns both checks off.
  min_steps_per_swing: StepCount = 7,
  // How far the end of the bead runs over its start, and a restart over the good weld before it.
  // It's also how far the torch has to find the seam in, after a strike.
  overlap_steps: Steps = 120,

  // Before the valve first opens, the flow has to read low for this long without a break.
  gas_check_ms: Milliseconds = 500,
  // Gas is confirmed once this much has flowed through the open valve for the whole preflow.
  min_gas_ml_per_min: GasFlow = 8000,
  preflow_ms: Milliseconds = 1000,
  postflow_ms: Milliseconds = 5000,
  // How long the flow may take to follow the valve.
  gas_timeout_ms: Milliseconds = 3000,

  // The arc is shorted at or below short_mv, and out at or above open_mv.
  short_mv: Millivolts = 5000,
  open_mv: Millivolts = 30_000,
  // How long the voltage is distrusted after a short circuit or a dropout.
  recovery_ms: Milliseconds = 3,
  // The longest stretch with no trusted sample that the weld carries on through.
  ride_through_ms: Milliseconds = 25,

  // How long the starter may run, and how long the new arc then stands still to form a pool.
  strike_timeout_ms: Milliseconds = 1000,
  settle_ms: Milliseconds = 500,
  // How long the arc burns on at the end, once the wire and the tank have stopped. If it's
  // disturbed when the time is up, it stays on until it's trusted again or lost.
  burnback_ms: Milliseconds = 300,
  // After an interruption, the tank stands still for this long so that the pool freezes under gas.
  cooling_ms: Milliseconds = 1000,
  // How many interruptions one seam may have, counting strikes that fail.
  max_restarts: Restarts = 8,
  // How far an interruption raises the torch until the next purge, if the slide has the travel.
  // At 0, there's neither a lift nor a wait for the torch to come down.
  lift_um: Micrometers = 0,
  // How long the strike after a lift waits, from the command that sends the torch back down.
  lower_ms: Milliseconds = 200,

  // A swing goes to the right, to the left and back, weave_um to each side of its center.
  swing_ms: Milliseconds = 500,
  weave_um: Micrometers = 2000,
  // The widest weave that stays within the joint, which the driver can't sense.
  max_weave_um: Micrometers = 2500,
  // How far each slide can go, in either direction, from where it starts.
  cross_travel_um: Micrometers = 25_000,
  height_travel_um: Micrometers = 25_000,

  // The mean voltage over a swing that's at the right height.
  target_mv: Millivolts = 12_000,
  // How far the slides move after a swing, for each volt of error and at the most.
  cross_um_per_volt: Micrometers = 500,
  height_um_per_volt: Micrometers = 500,
  max_correction_um: Micrometers = 400,

  // In a good swing, the mean is this near the target, the ends are this near each other, and the
  // middle is from min_groove_mv to max_groove_mv above the ends. In a deeper groove, the arc can
  // be too short at the ends or too long in the middle, though its mean is right.
  max_mean_error_mv: Millivolts = 800,
  max_imbalance_mv: Millivolts = 800,
  min_groove_mv: Millivolts = 150,
  max_groove_mv: Millivolts = 800,

  // How many new steps the torch may weld blind, holding its line where a tack or a bead has filled
  // the groove. Steps over the good weld aren't new. At 0, every swing has to feel a groove.
  max_bridge_steps: StepCount = 0,
  // How far a fill may bring a blind swing's mean below the target. Part of a swing can be lower
  // than its mean, so this has to stop short of the shortest arc that welds.
  max_fill_mv: Millivolts = 1900,

  // How many equal parts of the turn the record keeps measurements for.
  sector_count: SectorCount = 360,
}

// Why settings that are each in range are refused. Either they contradict each other, or they pass
// a limit beyond which the record can't be trusted, though some of those could still weld a seam.
pub table SettingsError | advice: Str {
  voltages_out_of_order | "target_mv must be between short_mv and open_mv"
  strike_too_brief      | "strike_timeout_ms must be longer than recovery_ms"
  encoder_too_coarse    | "max_steps_per_sample must be less than half of steps_per_turn"
  overlap_too_long      | "overlap_steps must be at most half of steps_per_turn"
  swing_too_brief       | "swing_ms must span at least 200 samples"
  weave_too_wide        | "weave_um must be within max_weave_um and cross_travel_um"
  speeds_out_of_order   | "min_steps_per_swing must be at most max_steps_per_swing"
  bridge_too_long       | "max_bridge_steps must be at most a tenth of steps_per_turn"
  grooves_out_of_order  | "min_groove_mv must be at most max_groove_mv"
  no_weave              | "weave_um must be above 0, unless min_groove_mv is 0"
  sampling_too_slow     | "sample_hz must be at least 400"
}

SettingsError is Shown {
  fn text(self) -> Text { @advice }
}

// The first reason to refuse these settings, if there is one. Callers see only that one, so the
// order of the tests matters.
pub fn Settings.error(self) -> SettingsError? {
  if not (@short_mv < @target_mv < @open_mv) { return :voltages_out_of_order }
  if @strike_timeout_ms <= @recovery_ms { return :strike_too_brief }
  if 2 * @max_steps_per_sample >= @steps_per_turn { return :encoder_too_coarse }
  if 2 * @overlap_steps > @steps_per_turn { return :overlap_too_long }
  if @periods(@swing_ms) < min_swing_samples { return :swing_too_brief }
  if @weave_um > min(@max_weave_um, @cross_travel_um) { return :weave_too_wide }
  if @min_steps_per_swing > @max_steps_per_swing { return :speeds_out_of_order }
  if 10 * @max_bridge_steps > @steps_per_turn { return :bridge_too_long }
  if @min_groove_mv > @max_groove_mv { return :grooves_out_of_order }
  if @weave_um == 0 and @min_groove_mv > 0 { return :no_weave }

  // Sampled at nearly its own frequency, the rectifier's ripple can pass for a groove. This has to
  // stay last, so that any other reason is given first, such as a swing with too few samples.
  if @sample_hz < min_sample_hz { return :sampling_too_slow }
  none
}

// With no least speed, even a swing in which the tank rolled back isn't too slow.
internal fn Settings.is_too_slow(self, steps_in_swing: Int) -> Bool {
  @min_steps_per_swing > 0 and steps_in_swing < @min_steps_per_swing
}

// The number of sample periods in a time, rounded up so that no wait is cut short.
internal fn Settings.periods(self, time: Milliseconds) -> Size {
  claim result * 1000 >= time * @sample_hz > (result - 1) * 1000

  (time * @sample_hz + 999) / 1000
}
