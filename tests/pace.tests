// Whole welds of tanks that turn too slowly, too fast or not at all.

import seamweld { Interval, Pass, Settings }
import seamweld/simulator { Tank }
import ./rig { Rig, checked_weld }
import ./tanks { mishap_at }

test "a tank at about half its usual speed is still fast enough" {
  set_time_limit(120s)
  report = checked_weld(Tank { steps_per_second: 15.0 })
  expect report.outcome == :complete and report.record.passes().size == 1
}

test "a crawling tank has stalled after two swings" {
  var rig = Rig.new(Tank { steps_per_second: each(1.5, 10.0) })
  rig.run_to(:welding)
  for _ in 0..2 * 2500 {
    expect rig.welder.phase == :welding
    rig.step()
  }

  expect rig.welder.record.covered is none
  expect rig.welder.phase == :postflow
  rig.run_to(:finished)
  expect rig.welder.outcome() == :incomplete(:tank_stalled)
  expect rig.welder.record.passes() == [Pass { struck_at: 0 }]
}

test "with no least speed, a crawling tank is welded" {
  set_time_limit(120s)
  report = checked_weld(Tank { steps_per_second: 10.0 }, Settings { min_steps_per_swing: 0 })
  expect report.outcome == :complete and report.record.passes().size == 1
}

test "an encoder with a step for each degree is enough" {
  set_time_limit(120s)
  coarse = Settings {
    steps_per_turn: 360,
    stall_ms: 6000,
    min_steps_per_swing: 0,
    overlap_steps: 2,
  }

  var rig = Rig.new(Tank { steps_per_turn: 360, steps_per_second: 0.286 }, coarse)
  rig.finish_with_torch_down()
  rig.expect_sound(passes: 1)
  expect rig.welder.record.passes()[0].good == Interval { from: 1, to: 363 }
}

test "a tank that jams for good has stalled, and the arc isn't struck again" {
  set_time_limit(120s)
  report = checked_weld(Tank {}, mishaps: mishap_at(9000, :jam))
  expect report.outcome == :incomplete(:tank_stalled) and report.record.passes().size == 1
}

test "a tank that's too fast gets no good weld" {
  report = checked_weld(Tank { steps_per_second: 70.0 })
  expect report.outcome == :incomplete(:out_of_restarts(:tank_too_fast))
  expect report.record.passes().all(pass => pass.good is none)
}

test "a fast tank is welded if the settings allow it" {
  set_time_limit(120s)
  var rig = Rig.new(Tank { steps_per_second: 70.0 }, Settings { max_steps_per_swing: 40 })
  rig.finish_with_torch_down()
  rig.expect_sound(passes: 1)
}
