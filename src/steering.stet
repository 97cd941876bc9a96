// What one swing's voltages say about where the torch should go, and whether it was in place.

import ./outcome { Fault, Interruption }
import ./settings { Micrometers, Settings, max_um }
import ./swing_filter { Profile, Swing, fine_per_mv }

pub type Offset = Int where -max_um <= it <= max_um

// A place for the torch, measured from where it stood when the weld began. Positive is to the
// right, and away from the tank.
pub data Slides { cross_um: Offset = 0, height_um: Offset = 0 }

// Whether the torch can weave about this center without reaching past a slide's end.
internal fn Slides.leaves_room(self, settings: Settings) -> Bool {
  @cross_um.abs() + settings.weave_um <= settings.cross_travel_um
    and @height_um.abs() <= settings.height_travel_um
}

// The center for the next swing. A longer arc has a higher voltage, so the torch moves down when
// the mean is high, and toward the end whose voltage is higher.
pub fn steer(center: Slides, profile: Profile, settings: Settings) -> Slides fails Fault {
  limit = settings.max_correction_um
  cross = correction(profile.imbalance(), settings.cross_um_per_volt, limit)
  height = correction(-height_error(profile, settings), settings.height_um_per_volt, limit)
  next = Slides {
    cross_um: Offset.of(center.cross_um + cross) else fail :out_of_travel,
    height_um: Offset.of(center.height_um + height) else fail :out_of_travel,
  }

  if not next.leaves_room(settings) { fail :out_of_travel }
  next
}

pub spec fn is_good_swing(swing: Swing?, settings: Settings) -> Bool {
  swing is some(:measured(profile))
    and is_on_seam(profile, settings)
    and not is_too_deep(profile, settings)
}

spec fn is_too_deep(profile: Profile, settings: Settings) -> Bool {
  profile.middle > (profile.left + profile.right) / 2 + settings.max_groove_mv * fine_per_mv
}

// Whether the three zones' voltages show the torch centered in a groove, at the right height.
pub spec fn is_on_seam(profile: Profile, settings: Settings) -> Bool {
  Profile { left, middle, right } = profile
  mean = (left + 2 * middle + right) / 4
  (right - left).abs() <= settings.max_imbalance_mv * fine_per_mv
    and middle >= (left + right) / 2 + settings.min_groove_mv * fine_per_mv
    and (mean - settings.target_mv * fine_per_mv).abs() <= settings.max_mean_error_mv * fine_per_mv
}

// Whether bridging is on, and the swing's mean is one that a fill may give.
pub spec fn is_at_fill_height(swing: Swing?, settings: Settings) -> Bool {
  some(:measured(Profile { left, middle, right })) = swing else return false
  mean = (left + 2 * middle + right) / 4
  settings.max_bridge_steps > 0
    and mean >= (settings.target_mv - settings.max_fill_mv) * fine_per_mv
    and mean <= (settings.target_mv + settings.max_mean_error_mv) * fine_per_mv
}

// Whether the ends agree, but no groove lies between them.
pub spec fn is_flat(swing: Swing?, settings: Settings) -> Bool {
  some(:measured(Profile { left, middle, right })) = swing else return false
  (right - left).abs() <= settings.max_imbalance_mv * fine_per_mv
    and middle < (left + right) / 2 + settings.min_groove_mv * fine_per_mv
}

// Why a swing doesn't count as good weld. The height comes after the center and the groove, since
// a torch that's off the seam is at the wrong height too.
pub fn flaw(profile: Profile, settings: Settings) -> Interruption? {
  claim (result is none) == is_good_swing(:measured(profile), settings)
  claim (result == :groove_too_deep)
    == (is_on_seam(profile, settings) and is_too_deep(profile, settings))

  if profile.imbalance().abs() > settings.max_imbalance_mv * fine_per_mv { return :off_center }

  // The two ends also agree on flat plate, so a balanced swing needn't be on the seam.
  if profile.depth() < settings.min_groove_mv * fine_per_mv { return :no_groove }
  if height_error(profile, settings).abs() > settings.max_mean_error_mv * fine_per_mv {
    return :wrong_height
  }

  if profile.depth() > settings.max_groove_mv * fine_per_mv { return :groove_too_deep }
  none
}

// Whether a swing that has this flaw may only have been over a filled groove, where its voltages
// say nothing about the seam. One that's partly on a fill can look off center, or too low.
pub fn is_blind(
  flaw: Interruption,
  profile: Profile,
  may_be_edge: Bool,
  settings: Settings,
) -> Bool {
  error = height_error(profile, settings)
  settings.max_bridge_steps > 0
    and -settings.max_fill_mv * fine_per_mv <= error <= settings.max_mean_error_mv * fine_per_mv
    and (flaw is :no_groove or may_be_edge and flaw is :off_center | :wrong_height)
}

fn height_error(profile: Profile, settings: Settings) -> Int {
  profile.mean() - settings.target_mv * fine_per_mv
}

// The division rounds toward zero, so that rounding favors neither direction.
inline fn correction(error: Int, um_per_volt: Micrometers, limit: Micrometers) -> Int {
  (error * um_per_volt / (1000 * fine_per_mv)).clamp(-limit, limit)
}
