// These feed the driver readings by hand. The tests of its parts share the helpers here.

import ./record { Interval, Pass }

// One sample is a millisecond.
const quick = Settings {
  sample_hz: 1000,
  steps_per_turn: 100,
  max_steps_per_swing: 10,
  overlap_steps: 20,
  burnback_ms: 5,
  cooling_ms: 12,
  max_restarts: 2,
  stall_ms: 800,
  gas_check_ms: 4,
  preflow_ms: 10,
  postflow_ms: 20,
  gas_timeout_ms: 30,
  recovery_ms: 2,
  ride_through_ms: 6,
  strike_timeout_ms: 15,
  settle_ms: 8,
  swing_ms: 256,
}

const any_speed = Settings { ..quick, min_steps_per_swing: 0 }

const dry = Reading { arc_mv: 0, gas_ml_per_min: 0, encoder_step: 0 }
const flowing = Reading { ..dry, gas_ml_per_min: 8000 }
const burning = Reading { ..flowing, arc_mv: 12_000 }
const blown_out = Reading { ..flowing, arc_mv: 70_000 }

// A reading with the tank at this position.
fn Welder.at(self, position: Int, reading: Reading) -> Reading {
  Reading { ..reading, encoder_step: i32(position.floor_mod(@settings.steps_per_turn)) }
}

// A reading with the tank where it last was.
fn Welder.in_place(self, reading: Reading) -> Reading { @at(@position else 0, reading) }

// The voltage with the torch where the last command put it, over a V whose bottom is at seam_um.
fn in_groove(command: Command, seam_um: Int) -> i32 {
  i32(12_750 + command.slides.height_um - (command.slides.cross_um - seam_um).abs() / 2)
}

// Repeats a reading until the phase changes, and returns how many samples that took.
fn Welder.hold(edit self, reading: Reading) -> Int {
  before = @phase
  for samples in 1..4000 {
    _ = @step(reading)
    if @phase != before { return samples }
  }

  panic("stuck in {before}")
}

// Runs up to a phase, and expects no fault on the way. The gas follows the valve and the arc burns.
// The tank backs up a step for each sample when it's told to, and otherwise stands still.
fn Welder.run_to(edit self, phase: Phase) {
  while @phase != phase {
    expect @fault is none and @phase != :finished
    position = (@position else 0) - Int(@phase == :backing_up)
    _ = @step(@at(position, if @phase.gas_valve_open { burning } else { dry }))
  }
}

// Repeats a reading until the arc is switched off, and returns the command that did that. It
// expects the torch to stay down until then.
fn Welder.put_out(edit self, reading: Reading = blown_out) -> Command {
  loop {
    command = @step(@in_place(reading))
    if command.arc == :off { return command }
    expect command.slides.height_um == @center.height_um
  }
}

// Expects the pool to cool for the quick settings' time, and then lets the tank back up.
fn Welder.back_up(edit self) {
  expect @phase == :cooling and @hold(@in_place(flowing)) == 13
  @run_to(:purging)
}

// Turns the tank a step for every 32 samples, until the phase changes or it reaches `end`.
fn Welder.weld_to(edit self, end: Int, has_groove: Bool = true) {
  var command = Command { slides: @center }, travel = 32 * (@position else 0)
  while @phase == :welding and travel < 32 * end {
    travel += 1
    arc_mv = if has_groove { in_groove(command, 0) } else { 12_000 }
    command = @step(@at(travel.floor_div(32), Reading { ..burning, arc_mv }))
  }
}

// Welds one swing in which the tank turns this far, with the voltages of a flaw if there is one.
fn Welder.swing_by(edit self, steps: Int, flaw: Interruption? = none) {
  start = @position else 0
  var command = Command { slides: @center }
  for sample in 1..=256 {
    arc_mv: i32 = match flaw {
      // Each of these dropouts is brief enough to be ridden through.
      some(:unsteady_arc) if sample % 8 == 1 => 70_000
      some(:off_center) => in_groove(command, 900)
      some(:no_groove) => 12_000
      some(:wrong_height) => in_groove(command, 0) + 900
      else => in_groove(command, 0)
    }

    command = @step(Reading { ..burning, arc_mv, encoder_step: i32(start + steps * sample / 256) })
  }
}

const flaws: [Interruption] = [
  :unsteady_arc,
  :off_center,
  :no_groove,
  :wrong_height,
  :tank_too_fast,
  :tank_too_slow,
]

// Welds one swing that has this flaw and no other. It's eight steps long, unless that's the flaw.
fn Welder.spoil_swing(edit self, flaw: Interruption) {
  steps = match flaw {
    :tank_too_fast => 11
    :tank_too_slow => 6
    else => 8
  }

  @swing_by(steps, flaw)
}

fn welder_in(phase: Phase, settings: Settings = quick) -> Welder {
  var welder = Welder.new(settings)
  for reading in [dry, flowing, burning, burning] {
    if welder.phase != phase { _ = welder.hold(reading) }
  }

  if phase is :cooling | :backing_up {
    welder.weld_to(45)
    while welder.phase != phase { _ = welder.hold(welder.in_place(blown_out)) }
  } else if phase is :burning_back | :postflow {
    welder.weld_to(200)
    while welder.phase != phase { _ = welder.hold(welder.in_place(burning)) }
  }

  expect welder.phase == phase
  welder
}

// The start of a weld

test "settings that contradict each other are refused" {
  expect Welder.new(Settings { ..quick, open_mv: 0 }) fails :voltages_out_of_order
}

test "gas comes first, then the arc, and then the wire" {
  var welder = Welder.new(quick)
  for _ in 0..4 { expect welder.step(dry) == Command {} }
  expect welder.step(dry) == Command { gas_valve_open: true }
  expect welder.hold(flowing) == 11
  expect welder.step(blown_out) == Command { gas_valve_open: true, arc: :igniting }
  expect welder.hold(burning) == 3
  expect welder.step(burning) == Command { gas_valve_open: true, arc: :on }
  expect welder.hold(burning) == 8
  command = welder.step(burning)
  expect command.wire_feeding and command.turn == :forward
}

// Gas

test "the valve opens as soon as the flow has read low for the whole check" {
  low = Reading { ..dry, gas_ml_per_min: each(0, 7999) }
  var usual = Welder.new(Settings {}), unchecked = Welder.new(Settings { gas_check_ms: 0 })
  expect usual.hold(low) == 2501 and usual.phase == :purging
  expect unchecked.hold(low) == 1 and unchecked.phase == :purging
}

test "a sample of flow starts the sensor's check again" {
  var welder = Welder.new(quick)
  for reading in [dry, dry, dry, dry, flowing] { _ = welder.step(reading) }
  expect welder.hold(dry) == 5 and welder.phase == :purging
}

test "the flow has the whole timeout to fall, and no longer" {
  var welder = Welder.new(quick)
  late = each(0, 1)
  for _ in 0..30 + late { _ = welder.step(flowing) }
  expect welder.hold(dry) == 5 - late
  expect welder.phase == if late == 0 { :purging } else { :finished }
}

test "a flow sensor that's stuck on confirms nothing" {
  gas_check_ms = each(0, 4)
  var welder = Welder.new(Settings { ..quick, gas_check_ms })
  expect welder.hold(flowing) == 31 + gas_check_ms
  expect welder.outcome() == :incomplete(:gas_sensor_stuck)
}

test "a flow sensor that reads low and then sticks high never opens the valve" {
  var welder = Welder.new(Settings {})
  low_samples = each(1, 2500)

  // The timeout and the check are 3.5 s together, which 17,501 samples span.
  for sample in 0..17_501 {
    expect welder.outcome() is none
    gas_ml_per_min: i32 = if sample < low_samples { 0 } else { 12_000 }
    expect welder.step(Reading { ..dry, gas_ml_per_min }) == Command {}
  }

  expect welder.outcome() == :incomplete(:gas_sensor_stuck)
}

test "a dip in the flow starts the preflow again" {
  var welder = welder_in(:purging)
  for _ in 0..10 { _ = welder.step(flowing) }
  _ = welder.step(Reading { ..flowing, gas_ml_per_min: 7999 })
  expect welder.hold(flowing) == 11 and welder.phase == :striking
}

test "with no gas, the driver gives up" {
  var welder = welder_in(:purging)
  expect welder.hold(dry) == 41 and welder.phase == :postflow
  _ = welder.hold(dry)
  expect welder.outcome() == :incomplete(:no_gas)
}

test "the arc stops on the first sample without gas" {
  var welder = welder_in(each(:striking, :settling, :welding))
  expect welder.step(Reading { ..burning, gas_ml_per_min: 7999 })
    == Command { gas_valve_open: true }
  expect welder.record.latest_pass().interruption == :gas_lost
}

// The arc

test "a voltage that only passes through the arc's range isn't an arc" {
  var welder = welder_in(:striking)
  for reading in [flowing, burning, burning] { _ = welder.step(reading) }
  expect welder.hold(blown_out) == 13
  expect welder.record.latest_pass().interruption == :no_ignition
}

test "a brief short circuit is ridden through, and a long one isn't" {
  var welder = welder_in(:welding)
  for reading in [flowing, flowing, flowing, flowing, burning, burning, burning] {
    expect welder.step(reading).wire_feeding
  }

  expect welder.hold(flowing) == 7
  expect welder.record.latest_pass().interruption == :short_circuit
}

test "the torch keeps swinging through a brief short circuit" {
  var steady = welder_in(:welding), shorted = welder_in(:welding)
  for sample in 0..128 {
    expect shorted.step(if sample < 3 { flowing } else { burning }) == steady.step(burning)
  }
}

// The end of a weld

test "after a turn and the overlap, the wire stops, then the arc, and then the gas" {
  var welder = welder_in(:welding)
  welder.weld_to(200)
  expect welder.record.covered == Interval { from: 1, to: 128 }

  command = welder.step(welder.in_place(burning))
  expect command.arc == :on and not command.wire_feeding and command.turn == :stop
  expect welder.hold(welder.in_place(burning)) == 5 and welder.outcome() is none
  expect welder.hold(flowing) == 21 and welder.outcome() == :complete
}

test "a seam whose end cooled without gas isn't complete" {
  var welder = welder_in(:welding)
  welder.weld_to(200)
  _ = welder.hold(welder.in_place(burning))
  _ = welder.hold(dry)
  expect welder.outcome() == :incomplete(:postflow_lost)
}

test "gas that returns during the postflow doesn't make up for its loss" {
  var welder = welder_in(:postflow)
  _ = welder.step(dry)
  expect welder.hold(flowing) == 20 and welder.outcome() == :incomplete(:postflow_lost)
}

// Stops and faults

test "a stop halts the arc and the tank at once, and the gas flows on" {
  var welder =
    welder_in(each(:purging, :striking, :settling, :welding, :cooling, :backing_up, :burning_back))
  stop = welder.in_place(Reading { ..burning, stop_requested: true })
  slides = welder.center
  expect welder.step(stop) == Command { gas_valve_open: true, slides }
  expect welder.outcome() is none
  expect welder.hold(stop) == 21
  expect welder.step(burning) == Command { slides }
  expect welder.outcome() == :incomplete(:stop_requested)
}

test "a stop before the valve has opened needs no postflow" {
  var welder = Welder.new(quick)
  expect welder.step(Reading { ..dry, stop_requested: true }) == Command {}
  expect welder.outcome() == :incomplete(:stop_requested)
}

test "a stop during the last postflow cuts nothing short, so the seam is complete" {
  var welder = welder_in(:postflow)
  expect welder.hold(Reading { ..flowing, stop_requested: true }) == 21
  expect welder.outcome() == :complete
}

test "a tank that only rocks has stalled, and the arc stops" {
  var welder = welder_in(:welding, any_speed)
  for sample in 0..801 {
    expect welder.step(Reading { ..burning, encoder_step: i32(1 - sample % 2) }).arc == :on
  }

  expect welder.step(burning) == Command { gas_valve_open: true }
  expect welder.fault == :tank_stalled
}

test "an encoder that jumps stops the weld" {
  var welder = welder_in(:welding)
  expect welder.step(Reading { ..burning, encoder_step: 2 }) == Command { gas_valve_open: true }
  expect welder.fault == :encoder_jumped
}

test "a weld ends by itself, whatever the sensors freeze at" (reading: Reading) {
  phase: Phase = each(:checking_sensor, :purging, :striking, :settling, :welding)
  var welder = welder_in(phase, each(quick, any_speed))
  for _ in 0..8000 { _ = welder.step(reading) }
  expect welder.outcome() is some(:incomplete(_))
}
