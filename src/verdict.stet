// What a swing counts as, by its voltages and by how far the tank turned during it.

must not panic

import ./outcome { Interruption }
import ./settings { Settings }
import ./steering
import ./swing_filter { Profile, Swing }

// The two blind verdicts are `on_fill`, where no groove was felt, and `on_edge`, for a swing that
// may have been only partly on a fill.
pub type Verdict =
  | good(Profile)
  | on_fill(Profile)
  | on_edge(Profile)
  | bad(Profile, Interruption)
  | unreadable

// Judges a swing in which the tank advanced by this many steps.
pub fn judge(swing: Swing, advance: Int, may_be_edge: Bool, settings: Settings) -> Verdict {
  :measured(profile) = swing else return :unreadable
  if advance > settings.max_steps_per_swing { return :bad(profile, :tank_too_fast) }
  if settings.is_too_slow(advance) { return :bad(profile, :tank_too_slow) }

  flaw = steering.flaw(profile, settings) else return :good(profile)
  if not steering.is_blind(flaw, profile, may_be_edge, settings) { return :bad(profile, flaw) }
  if flaw is :no_groove { :on_fill(profile) } else { :on_edge(profile) }
}

// An edge lies between the groove and a fill, so it can only follow a swing over one of those.
pub fn Verdict.may_precede_edge(self) -> Bool { self is :good(_) | :on_fill(_) }
