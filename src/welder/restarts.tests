// These interrupt a welder that's fed by hand.

import ../record { Pass }

// Backing up

test "after the arc goes out, the tank backs up to overlap the good weld" {
  var welder = welder_in(:welding)
  welder.weld_to(45)
  _ = welder.put_out()
  welder.back_up()
  welder.run_to(:welding)
  welder.weld_to(200)
  expect welder.phase == :burning_back
  expect welder.record.passes() == [
    Pass { struck_at: 0, good: Interval { from: 1, to: 40 }, interruption: :arc_out },
    Pass { struck_at: 20, good: Interval { from: 21, to: 124 } },
  ]
}

test "with no good weld yet, the tank backs up to the first strike" {
  var welder = welder_in(:welding)
  welder.weld_to(each(1, 7, 19), has_groove: false)
  _ = welder.put_out()
  welder.back_up()
  welder.run_to(:welding)
  expect welder.record.passes()
    == [Pass { struck_at: 0, interruption: :arc_out }, Pass { struck_at: 0 }]
}

test "the tank backs up past the encoder's zero" {
  var welder = welder_in(:welding)
  welder.weld_to(10)
  _ = welder.put_out()
  welder.back_up()
  welder.run_to(:welding)
  expect welder.record.latest_pass().struck_at == -12
}

test "a slow tank that coasted on while cooling isn't taken to have stalled on its way back" {
  var welder = welder_in(:cooling)
  for step in 46..=50 {
    _ = welder.step(Reading { ..flowing, encoder_step: i32(step) })
  }

  for step in reverse 21..=50 {
    for _ in 0..600 {
      _ = welder.step(Reading { ..flowing, encoder_step: i32(step) })
    }

    expect welder.phase == :backing_up
  }
}

test "a tank that won't back up has stalled" {
  var welder = welder_in(:welding)
  welder.weld_to(45)
  while welder.phase != :postflow { _ = welder.hold(welder.in_place(blown_out)) }
  expect welder.fault == :tank_stalled and welder.record.passes().size == 1
}

test "a tank that creeps forward before the strike leaves no gap" {
  var welder = welder_in(:welding)
  welder.weld_to(45)
  _ = welder.put_out()
  welder.back_up()
  for step in 21..=40 {
    reading = if step < 34 { blown_out } else { burning }
    _ = welder.step(Reading { ..reading, encoder_step: i32(step) })
  }

  welder.run_to(:welding)
  welder.weld_to(200)
  expect welder.record.latest_pass() == Pass { struck_at: 21, interruption: :missed_overlap }
  expect welder.record.covered == Interval { from: 1, to: 40 }
  welder.back_up()
  expect welder.position == 20
}

// The next pass

test "after the gas fails, the next strike waits for a whole preflow" {
  var welder = welder_in(:welding)
  _ = welder.step(dry)
  expect welder.hold(dry) == 13 and welder.phase == :purging
  expect welder.hold(flowing) == 11 and welder.phase == :striking
}

test "a restart doesn't take the last arc's steadiness for its own" {
  var welder = welder_in(:welding)
  _ = welder.step(Reading { ..burning, gas_ml_per_min: 0 })
  while welder.phase != :striking { _ = welder.hold(flowing) }
  expect welder.hold(burning) == 3 and welder.phase == :settling
}

test "a restart begins a new swing from the center, wherever the last one broke off" {
  var welder = welder_in(:welding)
  welder.weld_to(each(40..48))
  _ = welder.put_out()
  welder.back_up()
  welder.run_to(:welding)

  // The sample that ended the settling was the swing's first.
  center = welder.center
  for sample in 2..=32 {
    cross_um = welder.step(welder.in_place(burning)).slides.cross_um
    expect cross_um == center.cross_um + 2000 * sample / 32
  }
}

test "the driver gives up when it has no restarts left" {
  var welder = welder_in(:striking)
  while welder.outcome() is none { _ = welder.hold(blown_out) }
  expect welder.outcome() == :incomplete(:out_of_restarts(:no_ignition))
  expect welder.record.passes().size == 3
}

// Craters at the end of the seam

test "an arc that's lost during the burnback is restarted, and finishes the seam" {
  cases: [(Reading, Int, Interruption)] = [
    (dry, 1, :gas_lost),
    (blown_out, 7, :arc_out),
    (flowing, 7, :short_circuit),
  ]
  (reading, samples, interruption) = cases[each(0..3)]

  // The first burnback's time is up before the arc is lost, and the second's on that very sample.
  var welder = welder_in(:burning_back, Settings { ..quick, burnback_ms: each(0, 6, 50) })
  expect welder.hold(welder.in_place(reading)) == samples
  expect welder.record.latest_pass().interruption == interruption
  welder.back_up()
  welder.run_to(:welding)
  welder.weld_to(200)
  expect welder.phase == :burning_back and welder.position == 132
}

// Leaves a crater this far past the end of the first pass's bead, which is at 128.
fn restarted_after_crater(coasted: Int, rolled_back: Int = 0) -> Welder {
  var welder = welder_in(:burning_back, Settings { ..quick, burnback_ms: 50 })
  for step in 28..=28 + coasted {
    _ = welder.step(Reading { ..burning, encoder_step: i32(step) })
  }

  for step in reverse 28 + coasted - rolled_back..28 + coasted {
    _ = welder.step(Reading { ..burning, encoder_step: i32(step) })
  }

  _ = welder.put_out()
  welder.back_up()
  welder.run_to(:welding)
  welder
}

test "the burnback waits for the swing that finishes the crater's step, and no longer" {
  cases: [(Int, Int)] = [(3, 132), (4, 140), (11, 140), (12, 148)]
  (coasted, end) = cases[each(0..4)]
  var welder = restarted_after_crater(coasted, rolled_back: each(0, 3))
  welder.weld_to(200)
  expect welder.phase == :burning_back and welder.record.covered?.to == end
}

test "a crater is remembered through a later pass that stops short of it" {
  var welder = restarted_after_crater(12)
  welder.weld_to(118)
  _ = welder.put_out()
  welder.back_up()
  welder.run_to(:welding)
  welder.weld_to(200)
  expect welder.phase == :burning_back and welder.record.covered?.to == 148
}

test "a tank that coasts on once the arc is off leaves no crater there" {
  var welder = welder_in(:burning_back)
  _ = welder.step(welder.in_place(dry))
  for step in 29..=38 {
    _ = welder.step(Reading { ..flowing, encoder_step: i32(step) })
  }

  while welder.phase != :backing_up { _ = welder.hold(welder.in_place(flowing)) }
  for step in reverse 8..38 {
    _ = welder.step(Reading { ..flowing, encoder_step: i32(step) })
  }

  expect welder.phase == :purging
  welder.run_to(:welding)
  welder.weld_to(200)
  expect welder.phase == :burning_back and welder.record.covered?.to == 132
}

// The lift

const lifting = Settings { ..quick, lift_um: 3000 }

fn Slides.raised(self, lift_um: Int = 3000) -> Slides {
  Slides { ..self, height_um: @height_um + lift_um }
}

test "an interruption lifts the torch as the arc is switched off, and leaves the center alone" {
  var welder = welder_in(each(:settling, :welding, :burning_back), lifting)
  welder.weld_to(45)
  center = welder.center
  expect welder.put_out(each(dry, flowing, blown_out))
    == Command { gas_valve_open: true, slides: center.raised() }
  expect welder.phase == :cooling and welder.center == center
}

test "a flawed swing lifts the torch from the center that it has just corrected" {
  var welder = welder_in(:welding, lifting)
  welder.weld_to(8)
  welder.spoil_swing(flaws[each(0..flaws.size)])
  expect welder.step(welder.in_place(flowing)).slides == welder.center.raised()
}

test "the torch stays up while the weld cools and the tank backs up, until the purge" {
  var welder = welder_in(:cooling, lifting)
  center = welder.center
  while welder.phase != :purging {
    encoder_step = i32((welder.position else 0) - Int(welder.phase == :backing_up))
    slides = welder.step(Reading { ..flowing, encoder_step }).slides
    expect slides == if welder.phase == :purging { center } else { center.raised() }
  }

  expect welder.position == 20
}

test "a failed strike lifts the torch to the end, if it leaves no restart" {
  var welder = welder_in(:striking, Settings { ..lifting, max_restarts: 0 })
  slides = Slides { height_um: 3000 }
  expect welder.put_out().slides == slides
  while welder.outcome() is none { expect welder.step(flowing).slides == slides }
  expect welder.outcome() == :incomplete(:out_of_restarts(:no_ignition))
}

test "a stop or a fault neither lifts the torch nor lowers it" {
  phase: Phase =
    each(:purging, :striking, :settling, :welding, :cooling, :backing_up, :burning_back)
  var welder = welder_in(phase, lifting)
  slides = if phase is :cooling | :backing_up { welder.center.raised() } else { welder.center }
  stop = welder.in_place(Reading { ..burning, stop_requested: true })
  ending = each(stop, Reading { ..burning, encoder_step: -1 })
  while welder.outcome() is none { expect welder.step(ending).slides == slides }
}

test "a lift stops at the end of the slide's travel" {
  lift_um = each(4999, 5000, 5001, 1_000_000)
  var welder = welder_in(:welding, Settings { ..quick, lift_um, height_travel_um: 5400 })

  // An arc that's too short moves the center up by 400.
  for sample in 1..=256 {
    _ = welder.step(Reading { ..burning, arc_mv: 11_000, encoder_step: i32(sample / 32) })
  }

  expect welder.put_out(flowing).slides.height_um == if lift_um == 4999 { 5399 } else { 5400 }
  welder.back_up()
  welder.run_to(:welding)
  expect welder.step(welder.in_place(burning)).slides.height_um == 400
}

// The wait for the torch to come down

// A welder that has just sent the torch down, with the gas still confirmed. Its purge has 40 ms.
fn lowering(lower_ms: Int, settings: Settings = lifting) -> Welder {
  var welder = welder_in(:striking, Settings { ..settings, lower_ms })
  _ = welder.put_out()
  expect welder.hold(flowing) == 13 and welder.phase == :purging
  welder
}

test "after each lift, the strike waits for the torch, even for longer than the gas may take" {
  lower_ms = each(0, 1, 39, 40, 41, 1000)
  var welder = lowering(lower_ms)
  expect welder.hold(flowing) == lower_ms + 1 and welder.phase == :striking

  _ = welder.put_out()
  _ = welder.hold(flowing)
  expect welder.hold(flowing) == lower_ms + 1 and welder.phase == :striking
}

test "neither the first strike nor a restart with no lift waits for the torch" {
  var first = welder_in(:purging, lifting), unlifted = lowering(1000, quick)
  expect first.hold(flowing) == 11 and first.phase == :striking
  expect unlifted.hold(flowing) == 1 and unlifted.phase == :striking
}

test "the waits for the torch and for the gas run side by side" {
  lower_ms = each(5, 30, 31, 100)
  var welder = lowering(lower_ms)
  for _ in 0..20 { _ = welder.step(dry) }
  expect 20 + welder.hold(flowing) == max(31, lower_ms + 1) and welder.phase == :striking
}

test "a dip in the flow, late in the wait for the torch, only starts the preflow again" {
  var welder = lowering(100)
  dip_at = each(1..=101)
  for sample in 1..=dip_at {
    _ = welder.step(if sample == dip_at { dry } else { flowing })
  }

  expect welder.phase == :purging
  expect dip_at + welder.hold(flowing) == max(101, dip_at + 11) and welder.phase == :striking
}

test "gas that fails during the wait for the torch has its usual time to return" {
  var welder = lowering(100)
  for _ in 0..each(0, 30, 100) { _ = welder.step(flowing) }
  expect welder.hold(dry) == 41 and welder.fault == :no_gas
  expect welder.step(dry).slides == Slides {}
}

test "a stop during the wait for the torch leaves it down" {
  var welder = lowering(100)
  stop = Reading { ..flowing, stop_requested: true }
  while welder.outcome() is none { expect welder.step(stop).slides == Slides {} }
  expect welder.outcome() == :incomplete(:stop_requested)
}
