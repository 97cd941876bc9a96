// The rules for blind swings and bridges, in terms of what the filter measured and where the tank
// was. Only claims use this, so it never runs.

import ../bridge { count_new }
import ../record { Interval }
import ../settings { Settings }
import ../steering { is_at_fill_height, is_flat, is_good_swing, is_on_seam }
import ../swing_filter { Swing }

// What the swings of a pass so far leave for the next one.
pub spec data Trail {
  swing_start: Int,
  // Whether the latest swing was good, or was blind and flat.
  allows_edge: Bool = false,
  // Where the run of blind swings began, if the latest swing was blind.
  blind_from: Int? = none,
}

pub spec fn is_at_pace(advance: Int, settings: Settings) -> Bool {
  advance <= settings.max_steps_per_swing
    and (settings.min_steps_per_swing == 0 or advance >= settings.min_steps_per_swing)
}

pub spec fn Trail.is_good(self, swing: Swing?, end: Int, settings: Settings) -> Bool {
  is_at_pace(end - @swing_start, settings) and is_good_swing(swing, settings)
}

pub spec fn Trail.is_blind(self, swing: Swing?, end: Int, settings: Settings) -> Bool {
  some(:measured(profile)) = swing else return false
  is_at_pace(end - @swing_start, settings)
    and is_at_fill_height(swing, settings)
    and (is_flat(swing, settings) or @allows_edge and not is_on_seam(profile, settings))
}

pub spec fn Trail.after(self, swing: Swing?, end: Int, settings: Settings) -> Trail {
  if swing is none { return self }
  if not @is_blind(swing, end, settings) {
    return Trail { swing_start: end, allows_edge: @is_good(swing, end, settings) }
  }

  Trail {
    swing_start: end,
    allows_edge: is_flat(swing, settings),
    blind_from: @blind_from else @swing_start,
  }
}

// Whether the run of blind swings, if there is one, has few enough new steps.
pub spec fn Trail.is_short(self, joined: Interval?, settings: Settings) -> Bool {
  from = @blind_from else return true
  count_new(from, @swing_start, joined, settings.steps_per_turn) <= settings.max_bridge_steps
}

pub spec fn Trail.spans(self, position: Int) -> Bool {
  @blind_from is some(from) and from <= position < @swing_start
}
