// A timer that says when a condition has held without a break for a number of sample periods.
pub type OnDelay { pub readonly periods: Size, pub readonly periods_left: Size }
  claim @periods_left <= @periods

pub fn OnDelay.new(periods: Size) -> OnDelay { OnDelay { periods, periods_left: periods } }

// Takes the condition at one sample. A delay of n periods takes n + 1 samples to pass, since that's
// how many it takes to span them.
pub fn OnDelay.has_held(edit self, condition: Bool) -> Bool {
  if condition and @periods_left == 0 { return true }
  @periods_left = if condition { @periods_left - 1 } else { @periods }
  false
}
