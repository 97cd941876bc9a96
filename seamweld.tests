// Whole welds on the simulated head, with the default settings and the full-size tank.

import ./simulator { Mishap, Tack, Tank }
import ./tests/rig { Rig, checked_weld }
import ./tests/tanks {
  bridging, filling_tank, flat_plate, mishap_at, samples_per_ms, tack, tacked_tank,
}

test "with no mishap, the seam is complete in one pass" {
  set_time_limit(120s)
  report = checked_weld(Tank {})
  expect report.outcome == :complete
  expect report.record.passes() == [Pass { struck_at: 0, good: Interval { from: 1, to: 36_121 } }]
}

test "a sample rate at which noise would pass for a groove is refused" {
  expect checked_weld(flat_plate, Settings { sample_hz: 128 }) fails :swing_too_brief
}

// Noise is random, so no length of swing rules this out for every seed.
test "flat plate gets no good weld, at any length of swing that's accepted" {
  set_time_limit(120s)
  settings = Settings { sample_hz: 2 * each(1..=300), max_restarts: 2 }
  if settings.error() is none {
    expect checked_weld(flat_plate, settings).record.covered is none
  }
}

test "a crawling tank has stalled after two swings" {
  var rig = Rig.new(Tank { steps_per_second: each(1.5, 10.0) })
  rig.run_to(:welding)
  for _ in 0..2 * 2500 {
    expect rig.welder.phase == :welding
    rig.step()
  }

  expect rig.welder.record.covered is none
  expect rig.welder.phase == :postflow
  rig.run_to(:finished)
  expect rig.welder.outcome() == :incomplete(:tank_stalled)
  expect rig.welder.record.passes() == [Pass { struck_at: 0 }]
}

test "a tank at about half its usual speed is still fast enough" {
  set_time_limit(120s)
  report = checked_weld(Tank { steps_per_second: 15.0 })
  expect report.outcome == :complete and report.record.passes().size == 1
}

test "with no least speed, a crawling tank is welded" {
  set_time_limit(120s)
  report = checked_weld(Tank { steps_per_second: 10.0 }, Settings { min_steps_per_swing: 0 })
  expect report.outcome == :complete and report.record.passes().size == 1
}

test "a tank that jams for good has stalled, and the arc isn't struck again" {
  set_time_limit(120s)
  report = checked_weld(Tank {}, mishaps: mishap_at(9000, :jam))
  expect report.outcome == :incomplete(:tank_stalled) and report.record.passes().size == 1
}

test "a restart welds over a crater that's past the end of the overlap" {
  set_time_limit(120s)
  mishaps = mishap_at(36_132, :arc_out)
  report = checked_weld(Tank { steps_per_second: 28.0 }, mishaps: mishaps)
  expect report.outcome == :complete

  [first, second] = report.record.passes() else panic("there should be one restart")
  expect first.interruption == :arc_out
  good = second.good else panic("the restart should be good")
  expect good.from <= 36_132 < good.to
}

// A weld whose arc is shorted from 280 ms into its first burnback, until it's switched off.
fn shorted_burnback(settings: Settings) -> Welder {
  var rig = Rig.new(Tank {}, settings)
  rig.run_to(:burning_back)
  for _ in 0..280 * samples_per_ms { rig.step() }
  while rig.welder.phase == :burning_back { rig.step_shorted() }
  rig.run_to(:finished)
  rig.welder
}

test "a burnback that ends shorted is welded again" {
  set_time_limit(120s)
  welder = shorted_burnback(Settings {})
  expect welder.record.passes().map(pass => pass.interruption) == [:short_circuit, none]
  expect welder.outcome() == :complete
}

test "a burnback that ends shorted fails the weld if no restart is left" {
  set_time_limit(120s)
  expect shorted_burnback(Settings { max_restarts: 0 }).outcome()
    == :incomplete(:out_of_restarts(:short_circuit))
}

test "a burnback outlasts a brief short circuit, and ends on the first trusted sample" {
  set_time_limit(120s)
  var rig = Rig.new(Tank {})
  rig.run_to(:burning_back)
  for _ in 0..295 * samples_per_ms { rig.step() }
  for _ in 0..10 * samples_per_ms { rig.step_shorted() }
  for _ in 0..3 * samples_per_ms { rig.step() }
  expect rig.welder.phase == :burning_back

  rig.step()
  expect rig.welder.phase == :postflow
  rig.run_to(:finished)
  expect rig.welder.outcome() == :complete and rig.welder.record.passes().size == 1
}

fn is_bridged(record: Record, sector: Int) -> Bool { record.sectors[sector]?.is_bridged == true }

test "a tacked tank is welded in one pass, with the torch held across each tack" {
  set_time_limit(120s)
  var rig = Rig.new(tacked_tank, bridging)
  while rig.welder.position != 1530 { rig.step() }
  held = rig.welder.center
  while rig.welder.position != 1661 {
    expect rig.welder.center == held
    rig.step()
  }

  rig.run_to(:finished)
  rig.expect_sound(passes: 1)
  expect [0, 10, 15, 16, 20].filter(sector => is_bridged(rig.welder.record, sector)) == [0, 15, 16]
}

test "with bridging off, the first tack uses up the restarts" {
  report = checked_weld(tacked_tank)
  expect report.outcome is :incomplete(:out_of_restarts(_)) and not report.record.is_good(1550)
}

test "after the arc goes out on a tack, the restart crosses the whole tack again" {
  set_time_limit(120s)
  report = checked_weld(tacked_tank, bridging, mishap_at(1600, :arc_out))
  expect report.outcome == :complete

  [first, second] = report.record.passes() else panic("there should be one restart")
  expect first.good is some(good) and good.to < 1520 and second.struck_at < 1400
}

test "a stop on a tack leaves its bridge unrecorded" {
  report = checked_weld(tacked_tank, bridging, mishap_at(1600, :stop_button))
  expect report.outcome == :incomplete(:stop_requested)
  expect not report.record.is_good(1550) and report.record.sectors[16] is none
}

test "a restart bridges the driver's own bead" {
  set_time_limit(120s)
  after_steps = each(9000, 36_060)
  report = checked_weld(filling_tank, bridging, mishap_at(after_steps, :arc_out))
  expect report.outcome == :complete and report.record.passes().size == 2
  expect is_bridged(report.record, 89) == (after_steps == 9000)
}

test "a weld may start on a tack" {
  set_time_limit(120s)
  report = checked_weld(Tank { ..filling_tank, tacks: [tack(35_950)] }, bridging)
  expect report.outcome == :complete
  expect report.record.passes() is [only] and only.good?.from == 1
}

test "a tack that's too long ends the weld after one strike" {
  report = checked_weld(Tank { ..filling_tank, tacks: [tack(1500, 400)] }, bridging)
  expect report.outcome == :incomplete(:groove_lost) and report.record.passes().size == 1
  for step in 1520..36_000 { expect not report.record.is_good(step) }
}

test "flat plate isn't bridged" {
  report = checked_weld(Tank { ..flat_plate, bead_fill_mm: 1.5 }, bridging)
  expect report.outcome == :incomplete(:groove_lost)
  expect report.record.passes() == [Pass { struck_at: 0 }]
}

const lifting = Settings { lift_um: 3000 }

// Runs through the first interruption, up to the command that sends the torch back down.
fn Rig.lift_and_lower(edit self) {
  @hold_lift(0, until: :cooling)
  @hold_lift(3000, until: :purging)
  expect @lift_um() == 0
}

fn Rig.expect_strike_after(edit self, ms: Int) {
  start = @samples
  @hold_lift(0, until: :striking)
  expect ms * samples_per_ms <= @samples - start <= (ms + 1) * samples_per_ms
}

test "the torch is up from the lost arc until the tank has backed up, and the strike waits for it" {
  set_time_limit(120s)
  var rig = Rig.new(Tank {}, lifting, mishap_at(9000, :arc_out)), center = Slides {}
  while rig.welder.phase != :cooling {
    center = rig.welder.center
    rig.step()
  }

  expect rig.command.arc == :off
  rig.hold_lift(3000, until: :backing_up)
  while rig.command.turn == :back {
    expect rig.command.slides == Slides { ..center, height_um: center.height_um + 3000 }
    rig.step()
  }

  expect rig.command.slides == center
  rig.expect_strike_after(200)
  rig.finish_with_torch_down()
  rig.expect_sound(passes: 2)
}

test "a long wait for the torch delays only the second strike" {
  set_time_limit(120s)
  var rig = Rig.new(Tank {}, Settings { ..lifting, lower_ms: 10_000 }, mishap_at(9000, :arc_out))
  var unlifted = Rig.new(Tank {})
  rig.run_to(:striking)
  unlifted.run_to(:striking)
  expect rig.samples == unlifted.samples

  rig.lift_and_lower()
  rig.expect_strike_after(10_000)
  rig.finish_with_torch_down()
  rig.expect_sound(passes: 2)
}

test "with no lift, the time to lower the torch changes no command" {
  set_time_limit(120s)
  var rig = Rig.new(Tank {}, Settings { lower_ms: 10_000 }, mishap_at(9000, :arc_out))
  var usual = Rig.new(Tank {}, mishaps: mishap_at(9000, :arc_out))
  while usual.welder.outcome() is none {
    rig.step()
    usual.step()
    expect rig.command == usual.command and rig.lift_um() == 0
  }

  rig.finish_with_torch_down()
  rig.expect_sound(passes: 2)
}

test "a torch that's down before the gas is confirmed doesn't delay the strike" {
  set_time_limit(120s)
  var rig = Rig.new(Tank {}, lifting, mishap_at(9000, :gas_cut(6s)))
  var unlifted = Rig.new(Tank {}, mishaps: mishap_at(9000, :gas_cut(6s)))
  rig.lift_and_lower()
  rig.hold_lift(0, until: :striking)
  unlifted.run_to(:cooling)
  unlifted.run_to(:striking)
  expect rig.samples == unlifted.samples
}

test "a weld whose gas doesn't return ends with the torch down" {
  set_time_limit(120s)
  var rig = Rig.new(Tank {}, lifting, mishap_at(9000, :gas_cut(60s)))
  rig.lift_and_lower()
  rig.finish_with_torch_down()
  expect rig.welder.outcome() == :incomplete(:no_gas) and rig.lift_um() == 0
}

test "a short circuit that leaves no restart has the torch up through the last command" {
  set_time_limit(120s)
  settings = Settings { ..lifting, max_restarts: 0 }
  var rig = Rig.new(Tank {}, settings, mishap_at(9000, :short_circuit(300ms)))
  rig.hold_lift(0, until: :postflow)
  rig.hold_lift(3000, until: :finished)
  expect rig.welder.outcome() == :incomplete(:out_of_restarts(:short_circuit))
  expect rig.lift_um() == 3000
}

test "a short circuit that's ridden through lifts nothing" {
  set_time_limit(120s)
  var rig =
    Rig.new(Tank {}, Settings { ..lifting, max_restarts: 0 }, mishap_at(9000, :short_circuit(5ms)))
  rig.finish_with_torch_down()
  rig.expect_sound(passes: 1)
}

test "a stop while the tank backs up halts it at once, and leaves the torch up" {
  set_time_limit(120s)
  var rig = Rig.new(Tank {}, lifting, mishap_at(9000, :arc_out))
  rig.run_to(:backing_up)
  for _ in 0..1000 * samples_per_ms { rig.step() }
  expect rig.command.turn == :back

  rig.step_with(reading => Reading { ..reading, stop_requested: true })
  expect rig.command.turn == :stop
  rig.hold_lift(3000, until: :finished)
  expect rig.welder.outcome() == :incomplete(:stop_requested) and rig.lift_um() == 3000
}

test "a stop alone never lifts the torch" {
  set_time_limit(120s)
  var rig = Rig.new(Tank {}, lifting, mishap_at(9000, :stop_button))
  rig.finish_with_torch_down()
  expect rig.welder.outcome() == :incomplete(:stop_requested) and rig.lift_um() == 0
}

test "a failed strike lifts the torch for the cooling time, though the tank needn't back up" {
  var rig = Rig.new(Tank {}, lifting)
  while rig.welder.phase != :cooling {
    rig.step_with(reading => Reading { ..reading, arc_mv: 70_000 })
  }

  expect rig.welder.record.passes() == [Pass { struck_at: 0, interruption: :no_ignition }]
  for _ in 0..=1000 * samples_per_ms {
    expect rig.command == Command { gas_valve_open: true, slides: Slides { height_um: 3000 } }
    rig.step()
  }

  expect rig.command == Command { gas_valve_open: true }
  rig.expect_strike_after(200)
}

test "the torch lifts off a tack, and the restart crosses the whole tack again" {
  set_time_limit(120s)
  mishaps = mishap_at(1600, :arc_out)
  var rig = Rig.new(tacked_tank, Settings { ..bridging, lift_um: 3000 }, mishaps)
  rig.lift_and_lower()
  rig.finish_with_torch_down()
  rig.expect_sound(passes: 2)
}

test "a deep groove gets no good weld" {
  set_time_limit(120s)
  report = checked_weld(Tank { groove_depth_mm: each(4.5, 7.0) })
  expect report.outcome == :incomplete(:out_of_restarts(:groove_too_deep))
  expect report.record.passes().all(pass => pass.good is none)
}

test "a groove of 3.5 mm is welded in one pass" {
  set_time_limit(120s)
  var rig = Rig.new(Tank { groove_depth_mm: 3.5 })
  rig.finish_with_torch_down()
  rig.expect_sound(passes: 1)
}

test "a deeper groove is welded if the settings allow it" {
  set_time_limit(120s)
  var rig = Rig.new(Tank { groove_depth_mm: 6.0 }, Settings { max_groove_mv: 1300 })
  rig.finish_with_torch_down()
  rig.expect_sound(passes: 1)
}

test "a weave that can't weld is refused" {
  expect checked_weld(Tank {}, Settings { weave_um: each(2501, 4000) }) fails :weave_too_wide
  expect checked_weld(Tank {}, Settings { weave_um: 0 }) fails :no_weave
}

test "the widest weave that the settings allow is welded in one pass" {
  set_time_limit(120s)
  settings = each(Settings { weave_um: 2500 }, Settings { weave_um: 3000, max_weave_um: 3000 })
  var rig = Rig.new(Tank {}, settings)
  rig.finish_with_torch_down()
  rig.expect_sound(passes: 1)
}

fn with_tall_tack(fill_mm: F64) -> Tank {
  Tank { ..filling_tank, tacks: [Tack { ..tack(17_850), fill_mm }] }
}

test "a tack about level with the plate is welded, with a restart" {
  set_time_limit(120s)
  var rig = Rig.new(with_tall_tack(2.55), bridging)
  rig.finish_with_torch_down()
  rig.expect_sound(passes: 2)
}

test "a tack just below the plate is welded in one pass" {
  set_time_limit(120s)
  var rig = Rig.new(with_tall_tack(2.4), bridging)
  rig.finish_with_torch_down()
  rig.expect_sound(passes: 1)
}

test "a seam that starts off center on a tack is finished in two passes" {
  set_time_limit(120s)
  tank = Tank { misalignment_mm: 0.8, bead_fill_mm: 2.0, tacks: [tack(0, 120)] }
  var rig = Rig.new(tank, bridging)
  rig.finish_with_torch_down()
  rig.expect_sound(passes: 2)
}

const early_arc_out = mishap_at(30, :arc_out)

test "the last bridge may cross an early restart's good weld" {
  set_time_limit(120s)
  var rig = Rig.new(Tank { ..filling_tank, tacks: [tack(35_750)] }, bridging, early_arc_out)
  rig.finish_with_torch_down()
  rig.expect_sound(passes: 2)
  expect rig.welder.record.covered?.from == 1
}

test "an early restart doesn't excuse a tack that's too long" {
  set_time_limit(120s)
  report =
    checked_weld(Tank { ..filling_tank, tacks: [tack(35_600, 400)] }, bridging, early_arc_out)
  expect report.outcome == :incomplete(:groove_lost)
}

test "tacks within a swing of each other count as one" {
  report = checked_weld(Tank { tacks: [tack(508), tack(692)] }, bridging)
  expect report.outcome == :incomplete(:groove_lost)
  expect report.record.covered == Interval { from: 1, to: 514 }
}

test "two close tacks are crossed with a longer bridge, or with more groove between them" {
  set_time_limit(120s)
  (max_bridge_steps, second) = each((400, 692), (240, 740))
  var rig = Rig.new(Tank { tacks: [tack(508), tack(second)] }, Settings { max_bridge_steps })
  rig.finish_with_torch_down()
  rig.expect_sound(passes: 1)
}

test "a seam that rises beyond the slide's travel ends the weld in its first pass" {
  report = checked_weld(Tank {}, Settings { height_travel_um: 2000 })
  expect report.outcome == :incomplete(:out_of_travel) and report.record.passes().size == 1
  expect report.record.covered == Interval { from: 1, to: 2101 }
}

test "a slide with just enough travel follows the seam" {
  set_time_limit(120s)
  var rig = Rig.new(Tank {}, Settings { height_travel_um: 3100 })
  rig.finish_with_torch_down()
  rig.expect_sound(passes: 1)
}

test "a tank that's too fast gets no good weld" {
  report = checked_weld(Tank { steps_per_second: 70.0 })
  expect report.outcome == :incomplete(:out_of_restarts(:tank_too_fast))
  expect report.record.passes().all(pass => pass.good is none)
}

test "a fast tank is welded if the settings allow it" {
  set_time_limit(120s)
  var rig = Rig.new(Tank { steps_per_second: 70.0 }, Settings { max_steps_per_swing: 40 })
  rig.finish_with_torch_down()
  rig.expect_sound(passes: 1)
}

test "a groove of 1 mm is welded in one pass, and so is a weave of 1 mm" {
  set_time_limit(120s)
  (groove_depth_mm, weave_um) = each((1.0, 2000), (2.5, 1000))
  var rig = Rig.new(Tank { groove_depth_mm }, Settings { weave_um })
  rig.finish_with_torch_down()
  rig.expect_sound(passes: 1)
}

test "a groove that's too shallow to feel gets no good weld, and nor does a weave that's too narrow" {
  (groove_depth_mm, weave_um) = each((0.5, 2000), (2.5, 300))
  report = checked_weld(Tank { groove_depth_mm }, Settings { weave_um })
  expect report.outcome == :incomplete(:out_of_restarts(:no_groove))
  expect report.record.passes().all(pass => pass.good is none)
}

fn arc_out_every_3000(count: Size) -> List<Mishap> {
  List.filled_by(count, at => Mishap { after_steps: 3000 * (at + 1), trouble: :arc_out })
}

test "a seam may use every restart" {
  set_time_limit(120s)
  var rig = Rig.new(filling_tank, Settings { ..bridging, lift_um: 3000 }, arc_out_every_3000(8))
  rig.run_to(:finished)
  rig.expect_sound(passes: 9)
}

test "one interruption more than there are restarts ends the weld" {
  set_time_limit(120s)
  report = checked_weld(filling_tank, Settings { ..bridging, lift_um: 3000 }, arc_out_every_3000(9))
  expect report.outcome == :incomplete(:out_of_restarts(:arc_out))
  expect report.record.covered == Interval { from: 1, to: 26_998 }
}

test "an encoder with a step for each degree is enough" {
  set_time_limit(120s)
  coarse = Settings {
    steps_per_turn: 360,
    stall_ms: 6000,
    min_steps_per_swing: 0,
    overlap_steps: 2,
  }

  var rig = Rig.new(Tank { steps_per_turn: 360, steps_per_second: 0.286 }, coarse)
  rig.finish_with_torch_down()
  rig.expect_sound(passes: 1)
  expect rig.welder.record.passes()[0].good == Interval { from: 1, to: 363 }
}
