// The two ways in which a test welds a simulated tank: in one call, or a sample at a time.

import seamweld { Command, Head, Phase, Reading, Report, Settings, Welder }
import seamweld/simulator { Mishap, SimulatedHead, Tank, last_command }
import ../test/support/trial { Trial }

// Welds a tank. However that ends, it expects that each good step was welded, that a complete seam
// is sound, and that every output is left off.
pub fn checked_weld(
  tank: Tank,
  settings: Settings = Settings {},
  mishaps: [Mishap] = [],
  seed: u64 = 0,
) -> Report {
  trial = Trial.run(tank, settings, mishaps, seed)
  expect trial.wrongly_good_steps() == []
  if trial.report.outcome == :complete { expect trial.is_sound() }

  command = last_command(trial.head)
  expect command == Command { slides: command.slides }
  trial.report
}

// A weld that a test steps through itself, to time it or to interfere with it.
pub data Rig {
  head: SimulatedHead,
  welder: Welder,
  command: Command = Command {},
  samples: Int = 0,
}

pub fn Rig.new(tank: Tank, settings: Settings = Settings {}, mishaps: [Mishap] = []) -> Rig {
  Rig { head: SimulatedHead.new(tank, settings.sample_hz, mishaps), welder: Welder.new(settings) }
}

pub fn Rig.step(edit self) { @step_with(reading => reading) }

pub fn Rig.step_with(edit self, interfere: fn(Reading) -> Reading) {
  with Head = edit @head {
    @command = @welder.step(interfere(Head.sense()))
    Head.apply(@command)
  }

  @samples += 1
}

// A sample on which the driver reads a short circuit, whatever the head's arc is doing.
pub fn Rig.step_shorted(edit self) { @step_with(reading => Reading { ..reading, arc_mv: 1000 }) }

pub fn Rig.run_to(edit self, phase: Phase) {
  while @welder.phase != phase {
    expect @welder.outcome() is none
    @step()
  }
}

// How far the latest command has the torch above the weave's center.
pub fn Rig.lift_um(self) -> Int { @command.slides.height_um - @welder.center.height_um }

// Runs to a phase, and checks that every command before it has the torch this far up.
pub fn Rig.hold_lift(edit self, lift_um: Int, until: Phase) {
  while @welder.phase != until {
    expect @welder.outcome() is none and @lift_um() == lift_um
    @step()
  }
}

// Runs to the end, and expects that no command from here on lifts the torch.
pub fn Rig.finish_with_torch_down(edit self) { @hold_lift(0, until: :finished) }

// Expects that the weld has ended with a sound seam, in this many passes.
pub fn Rig.expect_sound(self, passes: Int) {
  outcome = @welder.outcome() else panic("the weld should be over")
  trial = Trial { report: Report { outcome, record: @welder.record }, head: @head }
  expect outcome == :complete and @welder.record.passes().size == passes
  expect trial.is_sound()
}
