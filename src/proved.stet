// The laws about several samples in a row, which are in this module's parts in proofs/. No weld
// ever runs any of this. Each law is a function that drives a real Welder, returns whether its rule
// held, and claims that it always does.
//
// Some laws call Welder.step through a function named `step_with_…_facts`. Without one, the prover
// has to search all of Welder.step in the midst of the law's loop, which is too much for it. Each
// of those functions has what its law needs to know about one sample proved on its own, and the
// loop then relies on just those claims. They stay off Welder.step, since no caller needs them.

part proofs/bridge_laws, proofs/ending_laws, proofs/gas_laws, proofs/good_weld_laws
part proofs/lift_laws, proofs/steering_laws

import ./encoder
import ./proofs/bridge_model { Trail, is_at_pace }
import ./settings { Settings, SettingsError }
import ./signals { Command, Reading }
import ./steering { is_at_fill_height, is_good_swing }
import ./swing_filter { Swing }
import ./welder { Welder }

// Whether a reading shows an arc that's neither out nor shorted.
spec fn is_burning(reading: Reading, settings: Settings) -> Bool {
  settings.short_mv < reading.arc_mv < settings.open_mv
}

// What the filter would make of the swing that this reading ends, if the welder is welding and the
// reading ends one.
fn swing_ended_by(welder: Welder, reading: Reading) -> Swing? {
  var arc = copy welder.pass.arc, filter = copy welder.pass.filter
  :steady(arc_mv) = arc.observe(reading.arc_mv, welder.settings) else return none
  filter.add(welder.pass.weave.zone(), arc_mv)
}
