// Whole welds on the simulated head. The tank is small and fast, to keep them short.

import sim
import tasks
import ./seamweld { Report, Settings, Welder }
import ./test/support/trial { Trial }
import ./tests/rig { checked_weld }
import ./tests/tanks {
  any_mishaps, any_tacked_tank, gentle_tank, mishap_at, quick, quick_bridging, short_bridging,
  short_tank, small_tank,
}

// These two let the driver's tests see what only the simulator knows.
pub fn last_command(head: SimulatedHead) -> Command { head.command }

// Whether the step has any bead at all, even one that's off the seam.
pub fn has_bead(head: SimulatedHead, step: Int) -> Bool {
  head.filled.any(bead => head.tank.is_within(step - head.tank.start_step, bead))
}

test "a wandering seam is welded in one pass, from any angle" {
  report = checked_weld(Tank { ..small_tank, start_step: each(0, 123, 1199) }, quick)
  expect report.outcome == :complete and report.record.passes().size == 1
}

// This seam moves up to 0.16 mm in a swing. Correcting half the error lags it by two swings, a
// sector can be half a swing from the middle of its own, and a change of height between the two
// ends reads as another half. That makes 0.48 mm.
test "the record traces the seam by angle" {
  tank = Tank { ..small_tank, start_step: 700 }
  for degree, slot in checked_weld(tank, quick).record.sectors {
    sector = slot else panic("a complete seam has every sector")
    (cross_mm, height_mm) = tank.seam_mm((F64(degree) + 0.5) * 1200.0 / 360.0)
    expect (F64(sector.center.cross_um) / 1000.0 - cross_mm).abs() < 0.5
    expect (F64(sector.center.height_um) / 1000.0 - height_mm).abs() < 0.5
    expect 11_600 < sector.low_mv <= sector.high_mv < 12_400
  }
}

test "a torch that doesn't steer loses the same seam" {
  report = checked_weld(small_tank, Settings { ..quick, max_correction_um: 0 })
  expect report.outcome is :incomplete(:out_of_restarts(_))
}

test "a torch that starts off center finds the seam before anything is recorded" {
  report =
    checked_weld(Tank { ..small_tank, wander_mm: 0.0, misalignment_mm: each(-1.5, 1.5) }, quick)
  expect report.outcome == :complete
  expect report.record.covered is some(covered) and covered.from > 20
}

test "a brief short circuit doesn't interrupt the weld" {
  report = checked_weld(small_tank, quick, mishap_at(150, :short_circuit(10ms)))
  expect report.outcome == :complete and report.record.passes().size == 1
}

// A swing is 20 steps long, so this tries every part of one, and its end above all.
test "a short circuit as long as a swing is welded again, even if it's ridden through" {
  mishaps = [Mishap { after_steps: each(150..170), trouble: :short_circuit(250ms) }]
  settings = Settings { ..quick, ride_through_ms: 300, max_steps_per_swing: 50 }
  report = checked_weld(small_tank, settings, mishaps)
  expect report.outcome == :complete
  expect report.record.passes().map(pass => pass.interruption) == [:unsteady_arc, none]
}

test "an interrupted weld is overlapped and finished" {
  cases: [(Trouble, seamweld.Interruption)] = [
    (:arc_out, :arc_out),
    (:short_circuit(200ms), :short_circuit),
    (:gas_cut(500ms), :gas_lost),
  ]
  (trouble, interruption) = cases[each(0..3)]
  report = checked_weld(small_tank, quick, mishap_at(150, trouble))
  expect report.outcome == :complete

  [first, second] = report.record.passes() else panic("there should be one restart")
  expect first.interruption == interruption
  expect first.good is some(good) and second.struck_at <= good.to - quick.overlap_steps
}

test "a weld that can't go on says why" {
  expect checked_weld(small_tank, quick, mishap_at(150, :jam)).outcome == :incomplete(:tank_stalled)
  expect checked_weld(small_tank, quick, mishap_at(150, :gas_cut(1h))).outcome
    == :incomplete(:no_gas)
  expect checked_weld(small_tank, quick, mishap_at(150, :stop_button)).outcome
    == :incomplete(:stop_requested)

  cramped = Settings { ..quick, cross_travel_um: 3000 }
  expect checked_weld(small_tank, cramped).outcome == :incomplete(:out_of_travel)
}

test "a bead on flat plate isn't a seam" {
  report = checked_weld(Tank { ..small_tank, groove_depth_mm: 0.0, ovality_mm: 0.0 }, quick)
  expect report.outcome == :incomplete(:out_of_restarts(:no_groove))
  expect report.record.covered is none
}

test "the simulator's own account ends where the arc went out" {
  var head =
    SimulatedHead.new(Tank { ..small_tank, start_step: 1100 }, 2000, mishap_at(150, :arc_out))
  _ = with Head = edit head { seamweld.weld(Settings { ..quick, max_restarts: 0 }) }
  expect [1101, 1199, 0, 49].all(step => head.is_welded(step))
  expect not [1100, 53, 600].any(step => head.is_welded(step))
}

const straight_tank = Tank { ..small_tank, wander_mm: 0.0, ovality_mm: 0.0 }
const lit = Command { gas_valve_open: true, arc: :on }

fn lit_head(tank: Tank, mishaps: [Mishap] = []) -> SimulatedHead {
  var head = SimulatedHead.new(tank, 2000, mishaps)
  _ = head.mean_volts(Command { gas_valve_open: true })
  _ = head.mean_volts(Command { ..lit, arc: :igniting })
  head
}

// Holds a command for a second.
fn SimulatedHead.mean_volts(edit self, command: Command) -> F64 {
  var sum_mv = 0
  with Head = edit self {
    Head.apply(command)
    for _ in 0..2000 { sum_mv += Head.sense().arc_mv }
  }

  F64(sum_mv) / 2e6
}

// The tank then coasts for two or three steps.
fn SimulatedHead.turn_to(edit self, travel: Int, command: Command = lit) {
  with Head = edit self {
    Head.apply(Command { ..command, turn: :forward })
    while Head.travel < F64(travel) { _ = Head.sense() }
  }
}

// How far the surface is above the bottom of the groove, in tenths of a millimeter, by the voltage.
fn SimulatedHead.surface(edit self, cross_um: seamweld.Offset = 0) -> Int {
  command = Command { ..lit, slides: seamweld.Slides { cross_um } }
  _ = @mean_volts(command)
  whole(10.0 * (12.75 - @mean_volts(command)) + 0.5)
}

test "a tack is counted from the tank's start, and comes around every turn" {
  tacks = [Tack { first_step: 1190, length_steps: 30, fill_mm: 1.5 }]
  var head = lit_head(Tank { ..straight_tank, start_step: each(0, 700), tacks })
  for (travel, surface) in [(0, 15), (20, 0), (1185, 0), (1190, 15), (1215, 15), (1220, 0)] {
    if travel > 0 { head.turn_to(travel) }
    expect head.surface() == surface
  }

  expect [1189, 1190, 19, 20].map(travel => head.tank.fill_mm(travel, [])) == [0.0, 1.5, 1.5, 0.0]
}

test "the surface is the highest of the wall, the tacks and the bead" {
  tacks = [
    Tack { first_step: 0, length_steps: 20, fill_mm: 1.2 },
    Tack { first_step: 0, length_steps: 40, fill_mm: 0.4 },
  ]
  var head = lit_head(Tank { ..straight_tank, tacks, bead_fill_mm: 0.8 })
  expect head.surface() == 12 and head.surface(cross_um: 3000) == 15

  head.turn_to(1205, Command { ..lit, wire_feeding: true })
  expect head.surface() == 12
  head.turn_to(1225)
  expect head.surface() == 8 and head.surface(cross_um: 2000) == 10
}

test "a bead fills only the steps that the tank has left with the arc lit and wire feeding" {
  mishaps = [Mishap { after_steps: 60, trouble: :arc_out }]
  var head = lit_head(Tank { ..straight_tank, bead_fill_mm: 1.5 }, mishaps)
  feeding = Command { ..lit, wire_feeding: true }
  head.turn_to(20)
  head.turn_to(40, feeding)
  expect head.fill_mm == 0.0

  head.turn_to(80, feeding)
  expect [19, 20, 59, 60].map(travel => head.tank.fill_mm(travel, head.filled))
    == [0.0, 1.5, 1.5, 0.0]
}

test "with bridging off, a tack or a bead that fills the groove ends the weld" {
  tacks = [Tack { first_step: 150, length_steps: 80, fill_mm: 1.5 }]
  tank = each(Tank { ..small_tank, tacks }, Tank { ..small_tank, bead_fill_mm: 1.5 })
  expect checked_weld(tank, quick).outcome is :incomplete(:out_of_restarts(_))
}

test "the simulator refuses an arc without gas" {
  sim.allow_panics(1)
  expect tasks.isolated(() => {
    with Head = SimulatedHead.new(small_tank, 2000) { Head.apply(Command { arc: :igniting }) }
  }) fails tasks.StopReport { .. }
}

test "whatever goes wrong, only welded steps are recorded" (seed: u64) {
  var rng = random.new(seed)
  mishaps = any_mishaps(edit rng)
  tank = Tank {
    ..small_tank,
    start_step: rng.below(1200),
    wander_mm: 4.0 * (rng.float() - 0.5),
    ovality_mm: 2.0 * (rng.float() - 0.5),
    misalignment_mm: 8.0 * (rng.float() - 0.5),
  }

  _ = checked_weld(tank, quick, mishaps, seed)
}

test "however deep the groove, only welded steps are recorded" (seed: u64) {
  var rng = random.new(seed)
  tank = Tank {
    ..small_tank,
    groove_depth_mm: 10.0 * rng.float(),
    misalignment_mm: 2.0 * (rng.float() - 0.5),
  }

  _ = checked_weld(tank, quick, any_mishaps(edit rng), seed)
}

test "with any weave that's accepted, only welded steps are recorded" (seed: u64) {
  var rng = random.new(seed)
  settings = Settings { ..quick, weave_um: rng.below(6000) }
  tank = Tank { ..small_tank, groove_depth_mm: 1.0 + 2.5 * rng.float() }
  if settings.error() is none {
    _ = checked_weld(tank, settings, any_mishaps(edit rng), seed)
  }
}

// The lift may be more than the slide's travel, and the torch may still be coming down at the
// strike.
test "however the torch is lifted and lowered, only welded steps are recorded" (seed: u64) {
  var rng = random.new(seed)
  settings = Settings { ..quick, lift_um: rng.below(30_000), lower_ms: rng.below(500) }
  _ = checked_weld(small_tank, settings, any_mishaps(edit rng), seed)
}

// The tests above would pass a driver that gave up at every mishap.
test "a seam is finished wherever it's interrupted, so long as there are restarts left" (
  seed: u64,
) {
  set_time_limit(120s)
  var rng = random.new(seed), mishaps = List<Mishap>()
  troubles: [Trouble] = [:arc_out, :short_circuit(100ms), :gas_cut(300ms)]
  for _ in 0..quick.max_restarts {
    // The first swings and the closing overlap get more than their share.
    places = [rng.below(40), rng.below(1200), 1200 + rng.below(90)]
    mishaps.push(Mishap { after_steps: places[rng.below(3)], trouble: troubles[rng.below(3)] })
  }

  // The burnback outlasts the tank's coasting, so that no mishap falls in the postflow.
  settings = Settings { ..quick, burnback_ms: 1000, lift_um: each(0, 3000) }
  report = checked_weld(Tank { ..small_tank, start_step: rng.below(1200) }, settings, mishaps, seed)
  expect report.outcome == :complete
}

test "a gas cut that only shows after the burnback leaves a covered seam incomplete" {
  mishaps = [
    Mishap { after_steps: 72, trouble: :arc_out },
    Mishap { after_steps: 1275, trouble: :gas_cut(300ms) },
  ]
  report = checked_weld(Tank { ..small_tank, start_step: 673 }, quick, mishaps, seed: 7)
  expect report.outcome == :incomplete(:postflow_lost)
  for step in 0..1200 { expect report.record.is_good(step) }
}

test "within README.md's limits, only welded steps of a tacked tank are recorded" (seed: u64) {
  var rng = random.new(seed)
  tank = any_tacked_tank(edit rng, max_fill_mm: 2.4, max_misalignment_mm: 1.0)
  _ = checked_weld(tank, quick_bridging, any_mishaps(edit rng), seed)
}

// The weld is stopped, since a closing overlap would weld over a wrong step at the start.
test "the same goes for a deeper groove and a wider weave, up to those limits" (seed: u64) {
  var rng = random.new(seed)
  tank = Tank {
    ..any_tacked_tank(edit rng, max_fill_mm: 2.4, max_misalignment_mm: 0.5),
    groove_depth_mm: 2.5 + rng.float(),
  }

  mishaps = any_mishaps(edit rng) + [Mishap { after_steps: 1150, trouble: :stop_button }]
  _ = checked_weld(
    tank,
    Settings { ..quick_bridging, weave_um: 2000 + rng.below(501) },
    mishaps,
    seed,
  )
}

test "beyond those limits, each recorded step still has a bead" (seed: u64) {
  var rng = random.new(seed)
  tank = any_tacked_tank(edit rng, max_fill_mm: 3.0, max_misalignment_mm: 4.0)
  trial = Trial.run(tank, quick_bridging, any_mishaps(edit rng), seed)
  expect trial.good_steps().all(step => has_bead(trial.head, step))
}

// These two are why README.md has the limits.
test "a fill's edge can make a torch that started off the seam look centered" {
  tacks = [Tack { first_step: 0, length_steps: 106, fill_mm: 1.5 }]
  trial = Trial.run(Tank { ..gentle_tank, misalignment_mm: 2.0, tacks }, quick_bridging)
  expect not trial.wrongly_good_steps().is_empty()
  expect trial.good_steps().all(step => has_bead(trial.head, step))
}

test "a tack that's too tall goes unnoticed in a small part of a swing" {
  tacks = [Tack { first_step: 569, length_steps: 6, fill_mm: 3.0 }]
  trial = Trial.run(Tank { ..gentle_tank, tacks }, quick_bridging)
  expect trial.wrongly_good_steps() == [569, 570, 571, 572, 573, 574]
  expect trial.good_steps().all(step => has_bead(trial.head, step))
}

test "a tacked seam is finished wherever it's interrupted, and every tack is marked" (seed: u64) {
  var rng = random.new(seed)
  tacks = List.filled_by(4, at => Tack {
    first_step: 300 * at + rng.below(150),
    length_steps: 45 + rng.below(15),
    fill_mm: 1.5,
  })

  places = [
    rng.below(40),
    tacks[1].first_step + rng.below(60),
    rng.below(1200),
    1200 + rng.below(60),
  ]
  troubles: [Trouble] = [:arc_out, :short_circuit(100ms), :gas_cut(300ms)]
  mishaps = [Mishap { after_steps: places[rng.below(4)], trouble: troubles[rng.below(3)] }]

  tank = Tank { ..gentle_tank, start_step: rng.below(1200), tacks, bead_fill_mm: 1.5 }
  settings = Settings { ..quick_bridging, burnback_ms: 1000, sector_count: 1200 }
  report = checked_weld(tank, settings, mishaps, seed)
  expect report.outcome == :complete
  for tack in tacks {
    middle = (tank.start_step + tack.first_step + tack.length_steps / 2) % 1200
    expect report.record.sectors[middle]?.is_bridged == true
  }
}

test "the lift's settings change no command until the torch is lifted" (seed: u64) {
  set_time_limit(120s)
  var rng = random.new(seed)
  lift_um = rng.below(2) * rng.below(30_000)
  var welder = Welder.new(Settings { ..quick_bridging, lift_um, lower_ms: rng.below(10_000) })
  var plain = Welder.new(quick_bridging)
  tank = any_tacked_tank(edit rng, max_fill_mm: 2.0, max_misalignment_mm: 1.0)
  with Head = SimulatedHead.new(tank, quick_bridging.sample_hz, any_mishaps(edit rng), seed) {
    while plain.outcome() is none {
      reading = Head.sense()
      command = plain.step(reading)
      if lift_um > 0 and plain.record.passes().last()?.interruption is not none { return }
      expect welder.step(reading) == command
      Head.apply(command)
    }
  }

  expect welder.outcome() == plain.outcome()
}

// Sums up every command of a random weld with bridging off, whose groove and weave suit the
// defaults.
fn checksum_of_weld(seed: u64) -> u32 {
  var rng = random.new(seed), checksum: u32 = 0
  tank = Tank {
    ..small_tank,
    groove_depth_mm: 1.5 + 1.5 * rng.float(),
    misalignment_mm: 3.0 * (rng.float() - 0.5),
    bead_fill_mm: 0.8 * rng.float(),
  }

  var welder = Welder.new(Settings { ..quick, weave_um: 1500 + rng.below(1001), lift_um: 3000 })
  with Head = SimulatedHead.new(tank, quick.sample_hz, any_mishaps(edit rng), seed) {
    while welder.outcome() is none {
      command = welder.step(Head.sense())
      Command { gas_valve_open, arc, wire_feeding, turn, slides } = command
      switches = Int(gas_valve_open) + 2 * Int(wire_feeding) + 4 * Int(arc) + 16 * Int(turn)
      for part in [switches, slides.cross_um, slides.height_um] {
        checksum = checksum *% 31 +% u32.wrap(part)
      }

      Head.apply(command)
    }
  }

  checksum
}

test "with bridging off, the commands are those that were recorded for these welds" {
  expect List.filled_by(12, seed => checksum_of_weld(u64(seed))) == [
    175_128_377, 4_293_831_889, 2_824_590_766, 2_783_608_568, 2_974_071_015, 3_588_180_399,
    2_118_844_259, 871_100_135, 1_251_786_034, 2_000_724_066, 502_186_225, 676_359_814,
  ]
}

// The seam rises toward the torch at the first and the third tack, and falls away at the others.
fn weld_level_tacks(seed: u64) -> Report {
  var rng = random.new(seed)
  tacks = List.filled_by(4, at => Tack {
    first_step: 600 * at + rng.below(100),
    length_steps: 172,
    fill_mm: 2.4 + 0.25 * rng.float(),
  })

  checked_weld(Tank { ..short_tank, tacks }, short_bridging, seed: seed)
}

test "long tacks about level with the plate are welded all along" (seed: u64) {
  set_time_limit(120s)
  report = weld_level_tacks(seed)
  has_two_early_restarts = report.record.passes().count(pass => pass.struck_at < 0) >= 2
  expect report.outcome == :complete
    or has_two_early_restarts and report.outcome == :incomplete(:groove_lost)
}

test "a second early restart counts the first one's bead as new, along with the tack after it" {
  report = weld_level_tacks(331_700_921_151_416_285)
  expect report.outcome == :incomplete(:groove_lost)
  expect report.record.passes() is [_, second, _] and second.good is some(good) and good.to < 1
}

test "a seam that starts off center on a tack is finished" (seed: u64) {
  set_time_limit(120s)
  var rng = random.new(seed)
  tank = Tank {
    ..short_tank,
    misalignment_mm: each(-1.0, 1.0) * (0.6 + 0.4 * rng.float()),
    tacks: [
      Tack { first_step: 0, length_steps: 100 + rng.below(73), fill_mm: 1.5 + 0.4 * rng.float() },
    ],
    bead_fill_mm: 1.9 + 0.2 * rng.float(),
  }

  expect checked_weld(tank, short_bridging, seed: seed).outcome == :complete
}

test "a seam with a tack near its end is finished after an early restart" (seed: u64) {
  set_time_limit(120s)
  var rng = random.new(seed)
  tacks = [Tack { first_step: 2100 + rng.below(150), length_steps: 172, fill_mm: 1.5 }]
  tank = Tank { ..short_tank, start_step: rng.below(2400), tacks }
  mishaps = [Mishap { after_steps: rng.below(120), trouble: :arc_out }]
  expect checked_weld(tank, short_bridging, mishaps, seed).outcome == :complete
}

// These two are why README.md's limit on a fill is below the plate.
test "a tack that stands above the plate can go unwelded in its first steps" {
  tacks = [Tack { first_step: 1555, length_steps: 172, fill_mm: 2.75 }]
  trial = Trial.run(Tank { ..short_tank, tacks }, short_bridging)
  expect trial.wrongly_good_steps() == [1555, 1556, 1557, 1558]
}

test "a short tack level with the plate can go unwelded at the end of a long bridge" {
  tacks = [
    Tack { first_step: 1060, length_steps: 200, fill_mm: 1.0 },
    Tack { first_step: 1257, length_steps: 3, fill_mm: 2.55 },
  ]
  trial = Trial.run(Tank { ..short_tank, tacks }, short_bridging)
  expect trial.wrongly_good_steps() == [1257, 1258, 1259]
}
