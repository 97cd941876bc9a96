// These feed the driver readings by hand. The tests of its parts share the helpers here.

import ./record { Interval, Pass }

// One sample is a millisecond.
const quick = Settings {
  sample_hz: 1000,
  steps_per_turn: 100,
  max_steps_per_swing: 10,
  overlap_steps: 20,
  burnback_ms: 5,
  cooling_ms: 12,
  max_restarts: 2,
  stall_ms: 800,
  gas_check_ms: 4,
  preflow_ms: 10,
  postflow_ms: 20,
  gas_timeout_ms: 30,
  recovery_ms: 2,
  ride_through_ms: 6,
  strike_timeout_ms: 15,
  settle_ms: 8,
  swing_ms: 256,
}

const any_speed = Settings { ..quick, min_steps_per_swing: 0 }

const dry = Reading { arc_mv: 0, gas_ml_per_min: 0, encoder_step: 0 }
const flowing = Reading { ..dry, gas_ml_per_min: 8000 }
const burning = Reading { ..flowing, arc_mv: 12_000 }
const blown_out = Reading { ..flowing, arc_mv: 70_000 }

// Repeats a reading until the phase changes, and returns how many samples that took.
fn Welder.hold(edit self, reading: Reading) -> Int {
  before = @phase
  for samples in 1..4000 {
    _ = @step(reading)
    if @phase != before { return samples }
  }

  panic("stuck in {before}")
}

fn welder_in(phase: Phase, settings: Settings = quick) -> Welder {
  var welder = Welder.new(settings)
  for reading in [dry, flowing, burning, burning] {
    if welder.phase != phase { _ = welder.hold(reading) }
  }

  if phase is :cooling | :backing_up {
    welder.weld_to(45)
    while welder.phase != phase { _ = welder.hold(welder.in_place(blown_out)) }
  } else if phase is :burning_back | :postflow {
    welder.weld_to(200)
    while welder.phase != phase { _ = welder.hold(welder.in_place(burning)) }
  }

  expect welder.phase == phase
  welder
}

test "gas comes first, then the arc, and then the wire" {
  var welder = Welder.new(quick)
  for _ in 0..4 { expect welder.step(dry) == Command {} }
  expect welder.step(dry) == Command { gas_valve_open: true }
  expect welder.hold(flowing) == 11
  expect welder.step(blown_out) == Command { gas_valve_open: true, arc: :igniting }
  expect welder.hold(burning) == 3
  expect welder.step(burning) == Command { gas_valve_open: true, arc: :on }
  expect welder.hold(burning) == 8
  command = welder.step(burning)
  expect command.wire_feeding and command.turn == :forward
}

test "a dip in the flow starts the preflow again" {
  var welder = welder_in(:purging)
  for _ in 0..10 { _ = welder.step(flowing) }
  _ = welder.step(Reading { ..flowing, gas_ml_per_min: 7999 })
  expect welder.hold(flowing) == 11 and welder.phase == :striking
}

test "with no gas, the driver gives up" {
  var welder = welder_in(:purging)
  expect welder.hold(dry) == 41 and welder.phase == :postflow
  _ = welder.hold(dry)
  expect welder.outcome() == :incomplete(:no_gas)
}

test "a flow sensor that's stuck on confirms nothing" {
  gas_check_ms = each(0, 4)
  var welder = Welder.new(Settings { ..quick, gas_check_ms })
  expect welder.hold(flowing) == 31 + gas_check_ms
  expect welder.outcome() == :incomplete(:gas_sensor_stuck)
}

test "a flow sensor that reads low and then sticks high never opens the valve" {
  var welder = Welder.new(Settings {})
  low_samples = each(1, 2500)

  // The timeout and the check are 3.5 s together, which 17,501 samples span.
  for sample in 0..17_501 {
    expect welder.outcome() is none
    gas_ml_per_min: i32 = if sample < low_samples { 0 } else { 12_000 }
    expect welder.step(Reading { ..dry, gas_ml_per_min }) == Command {}
  }

  expect welder.outcome() == :incomplete(:gas_sensor_stuck)
}

test "the valve opens as soon as the flow has read low for the whole check" {
  low = Reading { ..dry, gas_ml_per_min: each(0, 7999) }
  var usual = Welder.new(Settings {}), unchecked = Welder.new(Settings { gas_check_ms: 0 })
  expect usual.hold(low) == 2501 and usual.phase == :purging
  expect unchecked.hold(low) == 1 and unchecked.phase == :purging
}

test "a sample of flow starts the sensor's check again" {
  var welder = Welder.new(quick)
  for reading in [dry, dry, dry, dry, flowing] { _ = welder.step(reading) }
  expect welder.hold(dry) == 5 and welder.phase == :purging
}

test "the flow has the whole timeout to fall, and no longer" {
  var welder = Welder.new(quick)
  late = each(0, 1)
  for _ in 0..30 + late { _ = welder.step(flowing) }
  expect welder.hold(dry) == 5 - late
  expect welder.phase == if late == 0 { :purging } else { :finished }
}

test "the arc stops on the first sample without gas" {
  var welder = welder_in(each(:striking, :settling, :welding))
  expect welder.step(Reading { ..burning, gas_ml_per_min: 7999 })
    == Command { gas_valve_open: true }
  expect welder.record.latest_pass().interruption == :gas_lost
}

test "a voltage that only passes through the arc's range isn't an arc" {
  var welder = welder_in(:striking)
  for reading in [flowing, burning, burning] { _ = welder.step(reading) }
  expect welder.hold(blown_out) == 13
  expect welder.record.latest_pass().interruption == :no_ignition
}

test "a brief short circuit is ridden through, and a long one isn't" {
  var welder = welder_in(:welding)
  for reading in [flowing, flowing, flowing, flowing, burning, burning, burning] {
    expect welder.step(reading).wire_feeding
  }

  expect welder.hold(flowing) == 7
  expect welder.record.latest_pass().interruption == :short_circuit
}

test "a stop halts the arc and the tank at once, and the gas flows on" {
  var welder =
    welder_in(each(:purging, :striking, :settling, :welding, :cooling, :backing_up, :burning_back))
  stop = welder.in_place(Reading { ..burning, stop_requested: true })
  slides = welder.center
  expect welder.step(stop) == Command { gas_valve_open: true, slides }
  expect welder.outcome() is none
  expect welder.hold(stop) == 21
  expect welder.step(burning) == Command { slides }
  expect welder.outcome() == :incomplete(:stop_requested)
}

test "a stop before the valve has opened needs no postflow" {
  var welder = Welder.new(quick)
  expect welder.step(Reading { ..dry, stop_requested: true }) == Command {}
  expect welder.outcome() == :incomplete(:stop_requested)
}

test "a stop during the last postflow cuts nothing short, so the seam is complete" {
  var welder = welder_in(:postflow)
  expect welder.hold(Reading { ..flowing, stop_requested: true }) == 21
  expect welder.outcome() == :complete
}

test "settings that contradict each other are refused" {
  expect Welder.new(Settings { ..quick, open_mv: 0 }) fails :voltages_out_of_order
}

test "a tank that only rocks has stalled, and the arc stops" {
  var welder = welder_in(:welding, any_speed)
  for sample in 0..801 {
    expect welder.step(Reading { ..burning, encoder_step: i32(1 - sample % 2) }).arc == :on
  }

  expect welder.step(burning) == Command { gas_valve_open: true }
  expect welder.fault == :tank_stalled
}

test "an encoder that jumps stops the weld" {
  var welder = welder_in(:welding)
  expect welder.step(Reading { ..burning, encoder_step: 2 }) == Command { gas_valve_open: true }
  expect welder.fault == :encoder_jumped
}

// The voltage with the torch where the last command put it, over a V whose bottom is at seam_um.
fn in_groove(command: Command, seam_um: Int) -> i32 {
  i32(12_750 + command.slides.height_um - (command.slides.cross_um - seam_um).abs() / 2)
}

test "the torch settles over a seam that's off to one side" {
  var welder = welder_in(:welding, any_speed), command = Command {}
  seam_um = each(-700, 700)
  for sample in 0..4000 {
    arc_mv = in_groove(command, seam_um)
    command = welder.step(Reading { ..burning, arc_mv, encoder_step: i32(sample / 40) })
  }

  expect (welder.center.cross_um - seam_um).abs() <= 5
  expect welder.center.height_um.abs() <= 20
}

test "the voltages of ignition don't move the torch" {
  var welder = welder_in(:striking)
  while welder.phase != :welding {
    expect welder.center == Slides {}
    _ = welder.step(Reading { ..burning, arc_mv: 25_000 })
  }

  for _ in 0..256 { _ = welder.step(burning) }
  expect welder.pass.filter.trusted == 0 and welder.center == Slides {}
}

test "a short circuit and its recovery don't move the torch" {
  var welder = welder_in(:welding)
  start = each(0..256)
  for sample in 0..512 {
    arc_mv: i32 = match sample - start {
      0..=2 => 4000
      3..=4 => 25_000
      else => 12_000
    }

    _ = welder.step(Reading { ..burning, arc_mv, encoder_step: i32(sample / 32) })
    expect welder.center == Slides {} and welder.phase == :welding
  }
}

// Turns the tank a step for every 32 samples, until the phase changes or it reaches `end`.
fn Welder.weld_to(edit self, end: Int, has_groove: Bool = true) {
  var command = Command { slides: @center }, travel = 32 * (@position else 0)
  while @phase == :welding and travel < 32 * end {
    travel += 1
    arc_mv = if has_groove { in_groove(command, 0) } else { 12_000 }
    command = @step(@at(travel.floor_div(32), Reading { ..burning, arc_mv }))
  }
}

// A reading with the tank at this position.
fn Welder.at(self, position: Int, reading: Reading) -> Reading {
  Reading { ..reading, encoder_step: i32(position.floor_mod(@settings.steps_per_turn)) }
}

// A reading with the tank where it last was.
fn Welder.in_place(self, reading: Reading) -> Reading { @at(@position else 0, reading) }

test "after a turn and the overlap, the wire stops, then the arc, and then the gas" {
  var welder = welder_in(:welding)
  welder.weld_to(200)
  expect welder.record.covered == Interval { from: 1, to: 128 }

  command = welder.step(welder.in_place(burning))
  expect command.arc == :on and not command.wire_feeding and command.turn == :stop
  expect welder.hold(welder.in_place(burning)) == 5 and welder.outcome() is none
  expect welder.hold(flowing) == 21 and welder.outcome() == :complete
}

test "a seam whose end cooled without gas isn't complete" {
  var welder = welder_in(:welding)
  welder.weld_to(200)
  _ = welder.hold(welder.in_place(burning))
  _ = welder.hold(dry)
  expect welder.outcome() == :incomplete(:postflow_lost)
}

test "gas that returns during the postflow doesn't make up for its loss" {
  var welder = welder_in(:postflow)
  _ = welder.step(dry)
  expect welder.hold(flowing) == 20 and welder.outcome() == :incomplete(:postflow_lost)
}

test "the torch keeps swinging through a brief short circuit" {
  var steady = welder_in(:welding), shorted = welder_in(:welding)
  for sample in 0..128 {
    expect shorted.step(if sample < 3 { flowing } else { burning }) == steady.step(burning)
  }
}

test "a sector has the center that it was welded about, and not the corrected one" {
  var welder = welder_in(:welding), command = Command {}
  for sample in 1..=256 {
    arc_mv = in_groove(command, 300)
    command = welder.step(Reading { ..burning, arc_mv, encoder_step: i32(sample / 32) })
  }

  expect welder.center.cross_um > 100
  expect welder.record.sectors[10]?.center == Slides {}
}

test "a sector has the voltage of a swing that began and ended within one step" {
  var welder =
    welder_in(:welding, Settings { ..any_speed, sector_count: 100, height_um_per_volt: 0 })
  var command = Command {}

  // Each step takes two swings, and the first of those in step 3 reads 700 mV high.
  for sample in 1..=5 * 512 {
    arc_mv = in_groove(command, 0) + if (sample - 1) / 256 == 6 { 700 } else { 0 }
    command = welder.step(Reading { ..burning, arc_mv, encoder_step: i32(sample / 512) })
  }

  expect welder.record.covered == Interval { from: 1, to: 5 }
  expect welder.record.sectors[1..5].map(sector => (sector?.high_mv else 0) > 12_600)
    == [false, false, true, false]
}

test "the torch has one overlap to find the seam in" {
  var welder = welder_in(:welding)
  welder.weld_to(200, has_groove: false)
  expect welder.position == 24 and welder.record.covered is none
  expect welder.record.latest_pass().interruption == :no_groove
}

test "a spike on a swing's first sample doesn't pass flat plate off as a groove" {
  var welder = welder_in(:welding)
  for sample in 1..=256 {
    arc_mv: i32 = if sample == 1 { 24_000 } else { 12_000 }
    _ = welder.step(Reading { ..burning, arc_mv, encoder_step: i32(sample / 32) })
  }

  expect welder.record.covered is none
  expect welder.center == Slides {}
}

test "once the weld is good, one bad swing interrupts it" {
  var welder = welder_in(:welding)
  welder.weld_to(8)
  welder.weld_to(200, has_groove: false)
  expect welder.position == 16 and welder.record.covered == Interval { from: 1, to: 8 }
  expect welder.record.latest_pass().interruption == :no_groove
}

test "a tank that turns too fast leaves no good weld" {
  var welder = welder_in(:welding), command = Command {}
  for sample in 1..=256 {
    arc_mv = in_groove(command, 0)
    command = welder.step(Reading { ..burning, arc_mv, encoder_step: i32(sample / 4) })
  }

  expect welder.record.covered is none
  expect welder.record.latest_pass().interruption == :tank_too_fast
}

const flaws: [Interruption] = [
  :unsteady_arc,
  :off_center,
  :no_groove,
  :wrong_height,
  :tank_too_fast,
  :tank_too_slow,
]

// Welds one swing that has this flaw and no other. It's eight steps long, unless that's the flaw.
fn Welder.spoil_swing(edit self, flaw: Interruption) {
  steps = match flaw {
    :tank_too_fast => 11
    :tank_too_slow => 6
    else => 8
  }

  @swing_by(steps, flaw)
}

// Welds one swing in which the tank turns this far, with the voltages of a flaw if there is one.
fn Welder.swing_by(edit self, steps: Int, flaw: Interruption? = none) {
  start = @position else 0
  var command = Command { slides: @center }
  for sample in 1..=256 {
    arc_mv: i32 = match flaw {
      // Each of these dropouts is brief enough to be ridden through.
      some(:unsteady_arc) if sample % 8 == 1 => 70_000
      some(:off_center) => in_groove(command, 900)
      some(:no_groove) => 12_000
      some(:wrong_height) => in_groove(command, 0) + 900
      else => in_groove(command, 0)
    }

    command = @step(Reading { ..burning, arc_mv, encoder_step: i32(start + steps * sample / 256) })
  }
}

test "a flawed swing after a good one isn't recorded, and interrupts the pass" {
  var welder = welder_in(:welding)
  flaw = flaws[each(0..flaws.size)]
  welder.weld_to(8)
  welder.spoil_swing(flaw)
  expect welder.phase == :cooling
  expect welder.record.passes()
    == [Pass { struck_at: 0, good: Interval { from: 1, to: 8 }, interruption: flaw }]
}

test "a flawed swing at the start of a pass isn't recorded along with the good one after it" {
  var welder = welder_in(:welding)
  welder.spoil_swing(flaws[each(0..flaws.size)])
  expect welder.phase == :welding and welder.record.covered is none

  end = welder.position else 0
  welder.weld_to(end + 8)
  expect welder.record.passes()
    == [Pass { struck_at: 0, good: Interval { from: end + 1, to: end + 8 } }]
}

test "a swing may be exactly as long as the limit" {
  var welder = welder_in(:welding, Settings { ..quick, max_steps_per_swing: 8 })
  welder.weld_to(8)
  expect welder.record.covered == Interval { from: 1, to: 8 }
}

test "a swing may be exactly as short as the limit" {
  var welder = welder_in(:welding)
  welder.weld_to(40)
  welder.swing_by(7)
  expect welder.record.passes() == [Pass { struck_at: 0, good: Interval { from: 1, to: 47 } }]
}

test "one slow swing is welded again, and the seam is finished" {
  var welder = welder_in(:welding)
  welder.weld_to(40)
  welder.swing_by(6)
  welder.back_up()
  welder.run_to(:welding)
  welder.weld_to(200)
  welder.run_to(:finished)
  expect welder.outcome() == :complete
  expect welder.record.passes() == [
    Pass { struck_at: 0, good: Interval { from: 1, to: 40 }, interruption: :tank_too_slow },
    Pass { struck_at: 20, good: Interval { from: 21, to: 124 } },
  ]
}

test "two slow swings in a row are a stall, whatever their voltages" {
  var welder = welder_in(:welding)
  voltages: [Interruption?] = [none, :unsteady_arc, :no_groove]
  welder.swing_by(6, voltages[each(0..3)])
  expect welder.phase == :welding
  welder.swing_by(each(-1, 0, 6), voltages[each(0..3)])
  expect welder.phase == :postflow and welder.fault == :tank_stalled
  expect welder.record.passes() == [Pass { struck_at: 0 }]
}

test "slow swings with a faster one between them aren't a stall" {
  var welder = welder_in(:welding)
  welder.swing_by(3)
  welder.spoil_swing(each(:unsteady_arc, :no_groove, :tank_too_fast))
  welder.swing_by(3)
  expect welder.phase == :welding
}

test "slow swings with a restart between them aren't a stall" {
  var welder = welder_in(:welding)
  welder.weld_to(40)
  welder.swing_by(6)
  welder.back_up()
  welder.run_to(:welding)
  welder.swing_by(6)
  expect welder.phase == :welding
}

test "a slow swing still steers" {
  var welder = welder_in(:welding)
  welder.swing_by(6, :off_center)
  expect welder.center.cross_um > 100
}

test "with no least speed, the tank may stand or roll back for two swings" {
  var welder = welder_in(:welding, any_speed)
  welder.weld_to(40)
  steps = each(-1, 0)
  for _ in 0..2 { welder.swing_by(steps) }
  expect welder.phase == :welding
}

test "a flawed swing that uses up the whole overlap interrupts the pass" {
  var welder = welder_in(:welding, Settings { ..quick, overlap_steps: 8 })
  welder.spoil_swing(:no_groove)
  expect welder.record.passes() == [Pass { struck_at: 0, interruption: :no_groove }]
}

// Runs up to a phase, and expects no fault on the way. The gas follows the valve and the arc burns.
// The tank backs up a step for each sample when it's told to, and otherwise stands still.
fn Welder.run_to(edit self, phase: Phase) {
  while @phase != phase {
    expect @fault is none and @phase != :finished
    position = (@position else 0) - Int(@phase == :backing_up)
    _ = @step(@at(position, if @phase.gas_valve_open { burning } else { dry }))
  }
}

// Expects the pool to cool for the quick settings' time, and then lets the tank back up.
fn Welder.back_up(edit self) {
  expect @phase == :cooling and @hold(@in_place(flowing)) == 13
  @run_to(:purging)
}

test "after the arc goes out, the tank backs up to overlap the good weld" {
  var welder = welder_in(:welding)
  welder.weld_to(45)
  _ = welder.put_out()
  welder.back_up()
  welder.run_to(:welding)
  welder.weld_to(200)
  expect welder.phase == :burning_back
  expect welder.record.passes() == [
    Pass { struck_at: 0, good: Interval { from: 1, to: 40 }, interruption: :arc_out },
    Pass { struck_at: 20, good: Interval { from: 21, to: 124 } },
  ]
}

test "with no good weld yet, the tank backs up to the first strike" {
  var welder = welder_in(:welding)
  welder.weld_to(each(1, 7, 19), has_groove: false)
  _ = welder.put_out()
  welder.back_up()
  welder.run_to(:welding)
  expect welder.record.passes()
    == [Pass { struck_at: 0, interruption: :arc_out }, Pass { struck_at: 0 }]
}

test "a restart begins a new swing from the center, wherever the last one broke off" {
  var welder = welder_in(:welding)
  welder.weld_to(each(40..48))
  _ = welder.put_out()
  welder.back_up()
  welder.run_to(:welding)

  // The sample that ended the settling was the swing's first.
  center = welder.center
  for sample in 2..=32 {
    cross_um = welder.step(welder.in_place(burning)).slides.cross_um
    expect cross_um == center.cross_um + 2000 * sample / 32
  }
}

test "the tank backs up past the encoder's zero" {
  var welder = welder_in(:welding)
  welder.weld_to(10)
  _ = welder.put_out()
  welder.back_up()
  welder.run_to(:welding)
  expect welder.record.latest_pass().struck_at == -12
}

test "after the gas fails, the next strike waits for a whole preflow" {
  var welder = welder_in(:welding)
  _ = welder.step(dry)
  expect welder.hold(dry) == 13 and welder.phase == :purging
  expect welder.hold(flowing) == 11 and welder.phase == :striking
}

test "a restart doesn't take the last arc's steadiness for its own" {
  var welder = welder_in(:welding)
  _ = welder.step(Reading { ..burning, gas_ml_per_min: 0 })
  while welder.phase != :striking { _ = welder.hold(flowing) }
  expect welder.hold(burning) == 3 and welder.phase == :settling
}

test "a slow tank that coasted on while cooling isn't taken to have stalled on its way back" {
  var welder = welder_in(:cooling)
  for step in 46..=50 {
    _ = welder.step(Reading { ..flowing, encoder_step: i32(step) })
  }

  for step in reverse 21..=50 {
    for _ in 0..600 {
      _ = welder.step(Reading { ..flowing, encoder_step: i32(step) })
    }

    expect welder.phase == :backing_up
  }
}

test "a tank that won't back up has stalled" {
  var welder = welder_in(:welding)
  welder.weld_to(45)
  while welder.phase != :postflow { _ = welder.hold(welder.in_place(blown_out)) }
  expect welder.fault == :tank_stalled and welder.record.passes().size == 1
}

test "a tank that creeps forward before the strike leaves no gap" {
  var welder = welder_in(:welding)
  welder.weld_to(45)
  _ = welder.put_out()
  welder.back_up()
  for step in 21..=40 {
    reading = if step < 34 { blown_out } else { burning }
    _ = welder.step(Reading { ..reading, encoder_step: i32(step) })
  }

  welder.run_to(:welding)
  welder.weld_to(200)
  expect welder.record.latest_pass() == Pass { struck_at: 21, interruption: :missed_overlap }
  expect welder.record.covered == Interval { from: 1, to: 40 }
  welder.back_up()
  expect welder.position == 20
}

test "the driver gives up when it has no restarts left" {
  var welder = welder_in(:striking)
  while welder.outcome() is none { _ = welder.hold(blown_out) }
  expect welder.outcome() == :incomplete(:out_of_restarts(:no_ignition))
  expect welder.record.passes().size == 3
}

test "an arc that's lost during the burnback is restarted, and finishes the seam" {
  cases: [(Reading, Int, Interruption)] = [
    (dry, 1, :gas_lost),
    (blown_out, 7, :arc_out),
    (flowing, 7, :short_circuit),
  ]
  (reading, samples, interruption) = cases[each(0..3)]

  // The first burnback's time is up before the arc is lost, and the second's on that very sample.
  var welder = welder_in(:burning_back, Settings { ..quick, burnback_ms: each(0, 6, 50) })
  expect welder.hold(welder.in_place(reading)) == samples
  expect welder.record.latest_pass().interruption == interruption
  welder.back_up()
  welder.run_to(:welding)
  welder.weld_to(200)
  expect welder.phase == :burning_back and welder.position == 132
}

// Leaves a crater this far past the end of the first pass's bead, which is at 128.
fn restarted_after_crater(coasted: Int, rolled_back: Int = 0) -> Welder {
  var welder = welder_in(:burning_back, Settings { ..quick, burnback_ms: 50 })
  for step in 28..=28 + coasted {
    _ = welder.step(Reading { ..burning, encoder_step: i32(step) })
  }

  for step in reverse 28 + coasted - rolled_back..28 + coasted {
    _ = welder.step(Reading { ..burning, encoder_step: i32(step) })
  }

  _ = welder.put_out()
  welder.back_up()
  welder.run_to(:welding)
  welder
}

test "the burnback waits for the swing that finishes the crater's step, and no longer" {
  cases: [(Int, Int)] = [(3, 132), (4, 140), (11, 140), (12, 148)]
  (coasted, end) = cases[each(0..4)]
  var welder = restarted_after_crater(coasted, rolled_back: each(0, 3))
  welder.weld_to(200)
  expect welder.phase == :burning_back and welder.record.covered?.to == end
}

test "a crater is remembered through a later pass that stops short of it" {
  var welder = restarted_after_crater(12)
  welder.weld_to(118)
  _ = welder.put_out()
  welder.back_up()
  welder.run_to(:welding)
  welder.weld_to(200)
  expect welder.phase == :burning_back and welder.record.covered?.to == 148
}

test "a tank that coasts on once the arc is off leaves no crater there" {
  var welder = welder_in(:burning_back)
  _ = welder.step(welder.in_place(dry))
  for step in 29..=38 {
    _ = welder.step(Reading { ..flowing, encoder_step: i32(step) })
  }

  while welder.phase != :backing_up { _ = welder.hold(welder.in_place(flowing)) }
  for step in reverse 8..38 {
    _ = welder.step(Reading { ..flowing, encoder_step: i32(step) })
  }

  expect welder.phase == :purging
  welder.run_to(:welding)
  welder.weld_to(200)
  expect welder.phase == :burning_back and welder.record.covered?.to == 132
}

test "a weld ends by itself, whatever the sensors freeze at" (reading: Reading) {
  phase: Phase = each(:checking_sensor, :purging, :striking, :settling, :welding)
  var welder = welder_in(phase, each(quick, any_speed))
  for _ in 0..8000 { _ = welder.step(reading) }
  expect welder.outcome() is some(:incomplete(_))
}

const lifting = Settings { ..quick, lift_um: 3000 }

fn Slides.raised(self, lift_um: Int = 3000) -> Slides {
  Slides { ..self, height_um: @height_um + lift_um }
}

// Repeats a reading until the arc is switched off, and returns the command that did that. It
// expects the torch to stay down until then.
fn Welder.put_out(edit self, reading: Reading = blown_out) -> Command {
  loop {
    command = @step(@in_place(reading))
    if command.arc == :off { return command }
    expect command.slides.height_um == @center.height_um
  }
}

test "an interruption lifts the torch as the arc is switched off, and leaves the center alone" {
  var welder = welder_in(each(:settling, :welding, :burning_back), lifting)
  welder.weld_to(45)
  center = welder.center
  expect welder.put_out(each(dry, flowing, blown_out))
    == Command { gas_valve_open: true, slides: center.raised() }
  expect welder.phase == :cooling and welder.center == center
}

test "a flawed swing lifts the torch from the center that it has just corrected" {
  var welder = welder_in(:welding, lifting)
  welder.weld_to(8)
  welder.spoil_swing(flaws[each(0..flaws.size)])
  expect welder.step(welder.in_place(flowing)).slides == welder.center.raised()
}

test "the torch stays up while the weld cools and the tank backs up, until the purge" {
  var welder = welder_in(:cooling, lifting)
  center = welder.center
  while welder.phase != :purging {
    encoder_step = i32((welder.position else 0) - Int(welder.phase == :backing_up))
    slides = welder.step(Reading { ..flowing, encoder_step }).slides
    expect slides == if welder.phase == :purging { center } else { center.raised() }
  }

  expect welder.position == 20
}

test "a failed strike lifts the torch to the end, if it leaves no restart" {
  var welder = welder_in(:striking, Settings { ..lifting, max_restarts: 0 })
  slides = Slides { height_um: 3000 }
  expect welder.put_out().slides == slides
  while welder.outcome() is none { expect welder.step(flowing).slides == slides }
  expect welder.outcome() == :incomplete(:out_of_restarts(:no_ignition))
}

test "a stop or a fault neither lifts the torch nor lowers it" {
  phase: Phase =
    each(:purging, :striking, :settling, :welding, :cooling, :backing_up, :burning_back)
  var welder = welder_in(phase, lifting)
  slides = if phase is :cooling | :backing_up { welder.center.raised() } else { welder.center }
  stop = welder.in_place(Reading { ..burning, stop_requested: true })
  ending = each(stop, Reading { ..burning, encoder_step: -1 })
  while welder.outcome() is none { expect welder.step(ending).slides == slides }
}

test "a lift stops at the end of the slide's travel" {
  lift_um = each(4999, 5000, 5001, 1_000_000)
  var welder = welder_in(:welding, Settings { ..quick, lift_um, height_travel_um: 5400 })

  // An arc that's too short moves the center up by 400.
  for sample in 1..=256 {
    _ = welder.step(Reading { ..burning, arc_mv: 11_000, encoder_step: i32(sample / 32) })
  }

  expect welder.put_out(flowing).slides.height_um == if lift_um == 4999 { 5399 } else { 5400 }
  welder.back_up()
  welder.run_to(:welding)
  expect welder.step(welder.in_place(burning)).slides.height_um == 400
}

// A welder that has just sent the torch down, with the gas still confirmed. Its purge has 40 ms.
fn lowering(lower_ms: Int, settings: Settings = lifting) -> Welder {
  var welder = welder_in(:striking, Settings { ..settings, lower_ms })
  _ = welder.put_out()
  expect welder.hold(flowing) == 13 and welder.phase == :purging
  welder
}

test "after each lift, the strike waits for the torch, even for longer than the gas may take" {
  lower_ms = each(0, 1, 39, 40, 41, 1000)
  var welder = lowering(lower_ms)
  expect welder.hold(flowing) == lower_ms + 1 and welder.phase == :striking

  _ = welder.put_out()
  _ = welder.hold(flowing)
  expect welder.hold(flowing) == lower_ms + 1 and welder.phase == :striking
}

test "neither the first strike nor a restart with no lift waits for the torch" {
  var first = welder_in(:purging, lifting), unlifted = lowering(1000, quick)
  expect first.hold(flowing) == 11 and first.phase == :striking
  expect unlifted.hold(flowing) == 1 and unlifted.phase == :striking
}

test "the waits for the torch and for the gas run side by side" {
  lower_ms = each(5, 30, 31, 100)
  var welder = lowering(lower_ms)
  for _ in 0..20 { _ = welder.step(dry) }
  expect 20 + welder.hold(flowing) == max(31, lower_ms + 1) and welder.phase == :striking
}

test "a dip in the flow, late in the wait for the torch, only starts the preflow again" {
  var welder = lowering(100)
  dip_at = each(1..=101)
  for sample in 1..=dip_at {
    _ = welder.step(if sample == dip_at { dry } else { flowing })
  }

  expect welder.phase == :purging
  expect dip_at + welder.hold(flowing) == max(101, dip_at + 11) and welder.phase == :striking
}

test "gas that fails during the wait for the torch has its usual time to return" {
  var welder = lowering(100)
  for _ in 0..each(0, 30, 100) { _ = welder.step(flowing) }
  expect welder.hold(dry) == 41 and welder.fault == :no_gas
  expect welder.step(dry).slides == Slides {}
}

test "a stop during the wait for the torch leaves it down" {
  var welder = lowering(100)
  stop = Reading { ..flowing, stop_requested: true }
  while welder.outcome() is none { expect welder.step(stop).slides == Slides {} }
  expect welder.outcome() == :incomplete(:stop_requested)
}
