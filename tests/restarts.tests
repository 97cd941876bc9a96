// Whole welds that are interrupted, and have to back up and overlap their bead.

import random
import seamweld { Interruption, Interval, Settings, Welder }
import seamweld/simulator { Mishap, Tank, Trouble }
import ./rig { Rig, checked_weld }
import ./tanks { bridging, filling_tank, mishap_at, quick, samples_per_ms, small_tank }

// Interruptions

test "a brief short circuit doesn't interrupt the weld" {
  report = checked_weld(small_tank, quick, mishap_at(150, :short_circuit(10ms)))
  expect report.outcome == :complete and report.record.passes().size == 1
}

// A swing is 20 steps long, so this tries every part of one, and its end above all.
test "a short circuit as long as a swing is welded again, even if it's ridden through" {
  mishaps = [Mishap { after_steps: each(150..170), trouble: :short_circuit(250ms) }]
  settings = Settings { ..quick, ride_through_ms: 300, max_steps_per_swing: 50 }
  report = checked_weld(small_tank, settings, mishaps)
  expect report.outcome == :complete
  expect report.record.passes().map(pass => pass.interruption) == [:unsteady_arc, none]
}

test "an interrupted weld is overlapped and finished" {
  cases: [(Trouble, Interruption)] = [
    (:arc_out, :arc_out),
    (:short_circuit(200ms), :short_circuit),
    (:gas_cut(500ms), :gas_lost),
  ]
  (trouble, interruption) = cases[each(0..3)]
  report = checked_weld(small_tank, quick, mishap_at(150, trouble))
  expect report.outcome == :complete

  [first, second] = report.record.passes() else panic("there should be one restart")
  expect first.interruption == interruption
  expect first.good is some(good) and second.struck_at <= good.to - quick.overlap_steps
}

// A test of only what's recorded would pass a driver that gave up at every mishap.
test "a seam is finished wherever it's interrupted, so long as there are restarts left" (
  seed: u64,
) {
  set_time_limit(120s)
  var rng = random.new(seed), mishaps = List<Mishap>()
  troubles: [Trouble] = [:arc_out, :short_circuit(100ms), :gas_cut(300ms)]
  for _ in 0..quick.max_restarts {
    // The first swings and the closing overlap get more than their share.
    places = [rng.below(40), rng.below(1200), 1200 + rng.below(90)]
    mishaps.push(Mishap { after_steps: places[rng.below(3)], trouble: troubles[rng.below(3)] })
  }

  // The burnback outlasts the tank's coasting, so that no mishap falls in the postflow.
  settings = Settings { ..quick, burnback_ms: 1000, lift_um: each(0, 3000) }
  report = checked_weld(Tank { ..small_tank, start_step: rng.below(1200) }, settings, mishaps, seed)
  expect report.outcome == :complete
}

// The number of restarts

fn arc_out_every_3000(count: Size) -> List<Mishap> {
  List.filled_by(count, at => Mishap { after_steps: 3000 * (at + 1), trouble: :arc_out })
}

test "a seam may use every restart" {
  set_time_limit(120s)
  var rig = Rig.new(filling_tank, Settings { ..bridging, lift_um: 3000 }, arc_out_every_3000(8))
  rig.run_to(:finished)
  rig.expect_sound(passes: 9)
}

test "one interruption more than there are restarts ends the weld" {
  set_time_limit(120s)
  report = checked_weld(filling_tank, Settings { ..bridging, lift_um: 3000 }, arc_out_every_3000(9))
  expect report.outcome == :incomplete(:out_of_restarts(:arc_out))
  expect report.record.covered == Interval { from: 1, to: 26_998 }
}

// The end of the seam

test "a restart welds over a crater that's past the end of the overlap" {
  set_time_limit(120s)
  mishaps = mishap_at(36_132, :arc_out)
  report = checked_weld(Tank { steps_per_second: 28.0 }, mishaps: mishaps)
  expect report.outcome == :complete

  [first, second] = report.record.passes() else panic("there should be one restart")
  expect first.interruption == :arc_out
  good = second.good else panic("the restart should be good")
  expect good.from <= 36_132 < good.to
}

test "a burnback outlasts a brief short circuit, and ends on the first trusted sample" {
  set_time_limit(120s)
  var rig = Rig.new(Tank {})
  rig.run_to(:burning_back)
  for _ in 0..295 * samples_per_ms { rig.step() }
  for _ in 0..10 * samples_per_ms { rig.step_shorted() }
  for _ in 0..3 * samples_per_ms { rig.step() }
  expect rig.welder.phase == :burning_back

  rig.step()
  expect rig.welder.phase == :postflow
  rig.run_to(:finished)
  expect rig.welder.outcome() == :complete and rig.welder.record.passes().size == 1
}

// A weld whose arc is shorted from 280 ms into its first burnback, until it's switched off.
fn shorted_burnback(settings: Settings) -> Welder {
  var rig = Rig.new(Tank {}, settings)
  rig.run_to(:burning_back)
  for _ in 0..280 * samples_per_ms { rig.step() }
  while rig.welder.phase == :burning_back { rig.step_shorted() }
  rig.run_to(:finished)
  rig.welder
}

test "a burnback that ends shorted is welded again" {
  set_time_limit(120s)
  welder = shorted_burnback(Settings {})
  expect welder.record.passes().map(pass => pass.interruption) == [:short_circuit, none]
  expect welder.outcome() == :complete
}

test "a burnback that ends shorted fails the weld if no restart is left" {
  set_time_limit(120s)
  expect shorted_burnback(Settings { max_restarts: 0 }).outcome()
    == :incomplete(:out_of_restarts(:short_circuit))
}
