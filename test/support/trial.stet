// Compares a weld's record with the simulator's own account, for the tests and for the scripts.

import seamweld { Head, Report, Settings, SettingsError }
import seamweld/simulator { Mishap, SimulatedHead, Tank }

// A weld that's over, with the head that it was made on.
pub data Trial { report: Report, head: SimulatedHead }

pub fn Trial.run(tank: Tank, settings: Settings, mishaps: [Mishap] = [], seed: u64 = 0) -> Trial
    fails SettingsError {
  var head = SimulatedHead.new(tank, settings.sample_hz, mishaps, seed)
  report = with Head = edit head { seamweld.weld(settings) }
  Trial { report, head }
}

pub fn Trial.good_steps(self) -> List<Int> {
  record = @report.record
  List.filled_by(record.steps_per_turn, step => step).filter(step => record.is_good(step))
}

// The steps that the record calls good, though the simulator didn't see them welded.
pub fn Trial.wrongly_good_steps(self) -> List<Int> {
  @good_steps().filter(step => not @head.is_welded(step))
}

// Whether the seam is complete, and both the record and the simulator have every step as welded.
pub fn Trial.is_sound(self) -> Bool {
  @report.outcome == :complete
    and @good_steps().size == @report.record.steps_per_turn
    and @wrongly_good_steps().is_empty()
}

pub Trial is Shown {
  fn text(self) -> Text {
    "{@report.outcome}, with {@wrongly_good_steps().size} steps wrongly recorded as good"
  }
}
