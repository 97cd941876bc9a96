// Tests of the simulator itself. Those that use it to try the driver are in tests/.

import sim
import tasks
import ./seamweld { Settings }
import ./tests/tanks { mishap_at, quick, small_tank }

// These two let the driver's tests see what only the simulator knows.
pub fn last_command(head: SimulatedHead) -> Command { head.command }

// Whether the step has any bead at all, even one that's off the seam.
pub fn has_bead(head: SimulatedHead, step: Int) -> Bool {
  head.filled.any(bead => head.tank.is_within(step - head.tank.start_step, bead))
}

const straight_tank = Tank { ..small_tank, wander_mm: 0.0, ovality_mm: 0.0 }
const lit = Command { gas_valve_open: true, arc: :on }

fn lit_head(tank: Tank, mishaps: [Mishap] = []) -> SimulatedHead {
  var head = SimulatedHead.new(tank, 2000, mishaps)
  _ = head.mean_volts(Command { gas_valve_open: true })
  _ = head.mean_volts(Command { ..lit, arc: :igniting })
  head
}

// Holds a command for a second.
fn SimulatedHead.mean_volts(edit self, command: Command) -> F64 {
  var sum_mv = 0
  with Head = edit self {
    Head.apply(command)
    for _ in 0..2000 { sum_mv += Head.sense().arc_mv }
  }

  F64(sum_mv) / 2e6
}

// The tank then coasts for two or three steps.
fn SimulatedHead.turn_to(edit self, travel: Int, command: Command = lit) {
  with Head = edit self {
    Head.apply(Command { ..command, turn: :forward })
    while Head.travel < F64(travel) { _ = Head.sense() }
  }
}

// How far the surface is above the bottom of the groove, in tenths of a millimeter, by the voltage.
fn SimulatedHead.surface(edit self, cross_um: seamweld.Offset = 0) -> Int {
  command = Command { ..lit, slides: seamweld.Slides { cross_um } }
  _ = @mean_volts(command)
  whole(10.0 * (12.75 - @mean_volts(command)) + 0.5)
}

test "the simulator's own account ends where the arc went out" {
  var head =
    SimulatedHead.new(Tank { ..small_tank, start_step: 1100 }, 2000, mishap_at(150, :arc_out))
  _ = with Head = edit head { seamweld.weld(Settings { ..quick, max_restarts: 0 }) }
  expect [1101, 1199, 0, 49].all(step => head.is_welded(step))
  expect not [1100, 53, 600].any(step => head.is_welded(step))
}

test "the simulator refuses an arc without gas" {
  sim.allow_panics(1)
  expect tasks.isolated(() => {
    with Head = SimulatedHead.new(small_tank, 2000) { Head.apply(Command { arc: :igniting }) }
  }) fails tasks.StopReport { .. }
}

test "a tack is counted from the tank's start, and comes around every turn" {
  tacks = [Tack { first_step: 1190, length_steps: 30, fill_mm: 1.5 }]
  var head = lit_head(Tank { ..straight_tank, start_step: each(0, 700), tacks })
  for (travel, surface) in [(0, 15), (20, 0), (1185, 0), (1190, 15), (1215, 15), (1220, 0)] {
    if travel > 0 { head.turn_to(travel) }
    expect head.surface() == surface
  }

  expect [1189, 1190, 19, 20].map(travel => head.tank.fill_mm(travel, [])) == [0.0, 1.5, 1.5, 0.0]
}

test "the surface is the highest of the wall, the tacks and the bead" {
  tacks = [
    Tack { first_step: 0, length_steps: 20, fill_mm: 1.2 },
    Tack { first_step: 0, length_steps: 40, fill_mm: 0.4 },
  ]
  var head = lit_head(Tank { ..straight_tank, tacks, bead_fill_mm: 0.8 })
  expect head.surface() == 12 and head.surface(cross_um: 3000) == 15

  head.turn_to(1205, Command { ..lit, wire_feeding: true })
  expect head.surface() == 12
  head.turn_to(1225)
  expect head.surface() == 8 and head.surface(cross_um: 2000) == 10
}

test "a bead fills only the steps that the tank has left with the arc lit and wire feeding" {
  mishaps = [Mishap { after_steps: 60, trouble: :arc_out }]
  var head = lit_head(Tank { ..straight_tank, bead_fill_mm: 1.5 }, mishaps)
  feeding = Command { ..lit, wire_feeding: true }
  head.turn_to(20)
  head.turn_to(40, feeding)
  expect head.fill_mm == 0.0

  head.turn_to(80, feeding)
  expect [19, 20, 59, 60].map(travel => head.tank.fill_mm(travel, head.filled))
    == [0.0, 1.5, 1.5, 0.0]
}
