// What the driver knows only for the length of one pass. Each strike makes it afresh.

must not panic

import ./arc_monitor { ArcMonitor }
import ./bridge { Bridge }
import ./encoder { Position }
import ./outcome { Fault }
import ./settings { Settings, SwingSamples }
import ./swing_filter { Swing, SwingFilter }
import ./verdict { Verdict, judge }
import ./weave { Weave }

pub data PassState {
  arc: ArcMonitor,
  weave: Weave,
  filter: SwingFilter,
  // The furthest position at which any earlier pass had its arc on. The burnback waits until the
  // good weld includes it.
  crater_to_cover: Position? = none,
  // Where the current swing began. It's first set when the tank starts to turn.
  swing_start: Position = 0,
  was_last_swing_slow: Bool = false,
  // The blind swings just before this one, and whether this one may be over the edge of a fill.
  bridge: Bridge? = none,
  may_be_edge: Bool = false,
}

pub fn PassState.new(settings: Settings) -> PassState {
  proved require settings.error() is none

  swing_samples = SwingSamples(settings.periods(settings.swing_ms))
  PassState {
    arc: ArcMonitor.new(settings),
    weave: Weave.new(swing_samples),
    filter: SwingFilter.new(swing_samples),
  }
}

// Judges the swing that has just ended, and keeps what the next one is judged by.
pub fn PassState.judge_swing(edit self, swing: Swing, advance: Int, settings: Settings) -> Verdict
    fails Fault {
  is_slow = settings.is_too_slow(advance)
  if is_slow and @was_last_swing_slow { fail :tank_stalled }
  @was_last_swing_slow = is_slow

  verdict = judge(swing, advance, @may_be_edge, settings)
  @may_be_edge = verdict.may_precede_edge()
  verdict
}
