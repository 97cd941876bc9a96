# Notes

## Rules that must always hold
1. The arc never starts without confirmed gas flow, and never stays on without flow.
2. Samples taken during ignition or a short circuit never steer the torch.
3. A seam is called complete only when recorded good intervals cover every encoder step around the
   tank.
4. A step is recorded as good only if it really was welded, on the seam. This relies on settings that
   keep to the limits in README.md.
5. After the arc goes out, the tank backs up, so that the new bead overlaps the old one.
6. The slides are never sent past their travel.
7. Whatever the sensors say, the driver doesn't crash, and a stop request puts the arc out and halts
   the wire and the tank at once.
8. No step is recorded as good from a swing in which the tank was too slow.
9. The arc never starts unless the flow sensor has first read low for the whole check.
10. A seam is complete only if its last burnback ended on a steady arc, with every earlier pass's
    crater inside the good weld.
11. A step welded blind is recorded as good only if its bridge had at most `max_bridge_steps` new
    steps, and ended in a good swing or closed the seam.
12. A blind swing never steers the torch, and nor does the good swing that ends a bridge.
13. A bridged step meets every rule for good weld about gas, arc, wire and the tank's pace.
14. After a lift, the arc stays off until the torch has been sent back down and `lower_ms` has passed.
15. With `lift_um` at 0, or in a weld with no interruption, neither `lift_um` nor `lower_ms` changes any
    command.

## Other rules
- The defaults are for the simulated head, which is TIG with cold wire. A real head needs its own
  thresholds and gains.
- A good interval is a run of whole swings in which gas flowed, the arc burned steadily, the tank kept
  its pace, and the voltage showed the torch at the right height and centered in a groove, or else the
  swing was part of a recorded bridge. A short circuit or dropout of a few milliseconds doesn't spoil a
  swing.
- A `sample_hz` under 400 is refused with `sampling_too_slow`, unless there's another reason to refuse
  the settings. A `max_bridge_steps` over a tenth of `steps_per_turn` is refused with `bridge_too_long`.
- A `weave_um` over `max_weave_um` or `cross_travel_um` is refused with `weave_too_wide`. One of 0 is
  refused with `no_weave`, unless `min_groove_mv` is 0 too.
- A swing that would otherwise be good is bad if its middle is more than `max_groove_mv` above the mean of
  its ends. It's named `groove_too_deep`, is never blind, and steers and interrupts as other bad swings
  do. A `max_groove_mv` below `min_groove_mv` is refused with `grooves_out_of_order`.
- With `max_bridge_steps` above 0, a swing is blind if its mean is at most `max_fill_mv` below the
  target and at most `max_mean_error_mv` above it, and it would be named `no_groove`. So is one with
  such a mean that would be named `off_center` or `wrong_height`, as a tack's edge can be, if the swing
  just before it in the pass was good or a blind `no_groove`.
- If a pass with no good weld yet begins a bridge at or beyond the end of `covered`, that first blind
  swing interrupts it with `missed_overlap`, even if it also has too many new steps.
- No other blind swing interrupts a pass, even at its start. The weave, the wire and the tank carry
  on. Below, a bad swing is one that's neither good nor blind.
- A run of blind swings is a bridge. Its steps go from where its first swing began up to, but not
  including, where its latest ended. It's recorded as one good swing would be, when a good swing comes
  next, or at the end of a blind swing if that lets the burnback begin.
- A bad swing, an interruption, a fault or a stop drops a bridge unrecorded. So a restart crosses the
  whole tack again. The bad swing steers as it would anywhere else.
- A blind swing that leaves its bridge with more than `max_bridge_steps` new steps ends the weld with
  `groove_lost` and no restart, even if it would have closed the seam. A step is new unless it, or the
  step one turn before it, lies in a pass's good interval that meets or overlaps `covered`. Good weld
  behind `covered` doesn't move its start, or shorten how far the weld must run.
- Each sector that holds part of a recorded bridge has `is_bridged` set for good, and takes in the range
  of the whole bridge's mean voltages. One that has no center yet takes the held one. A bridge that
  finished no step counts in the step that it ended in, as such a good swing does.
- A weld begins with the valve shut, until the flow has read below `min_gas_ml_per_min` for
  `gas_check_ms` without a break. At 0, one low sample is enough. If that takes longer than
  `gas_timeout_ms` plus `gas_check_ms`, it ends with `gas_sensor_stuck`. A restart doesn't check again.
- One sample of low flow puts the arc out. The weld restarts if the gas returns in time.
- A short circuit or a dropout that outlasts `ride_through_ms` is an interruption. So is an arc that
  keeps flickering.
- Every interruption lifts the torch, including a failed strike and one that leaves no restart. From the
  command that switches the arc off, the height slide is `lift_um` above the weave's center, or at the
  end of its travel if that's nearer. A lift isn't steering, and leaves the center where it was.
  Nothing in the record says that a lift fell short.
- The torch stays up until the first command of the next purge, or through the last command if the weld
  ends first. A stop or a fault doesn't itself lift it.
- After a lift, even one that the travel cut short, the strike waits for `lower_ms` from the purge's
  first command, and for the gas, side by side. A weld's first strike doesn't wait for the torch.
- A purge ends with `no_gas` once the gas has gone unconfirmed for `gas_timeout_ms` plus `preflow_ms`
  without a break, whatever `lower_ms` is. So gas that's confirmed, and then fails while the strike waits
  for the torch, has that whole time to return.
- A long `ride_through_ms` is accepted, though a quarter of a good swing can then have no arc.
- A burnback whose time is up ends only on a trusted sample. An interruption during it, or while it
  waits for one, is restarted like any other.
- A pass may begin with bad swings, for up to one overlap, while the torch finds the seam. They steer
  it, but aren't recorded. Once a good swing has reached a new step, any bad one is an interruption.
- Weld is judged a swing at a time, so a flaw that takes up only part of one can go unnoticed, even
  flat plate for more than half of it.
- A swing with under three quarters of its samples trusted, or under half at either end, is bad and
  doesn't steer. A swing runs long until a trusted sample ends it, and those extra samples count too.
- A swing in which the tank advances more than `max_steps_per_swing`, or fewer than
  `min_steps_per_swing`, is bad but still steers. If it's unreadable too, it's named `unsteady_arc`.
- Two slow swings in a row in one pass, readable or not, are a stall. With `min_steps_per_swing` at 0,
  no swing is slow, even if the tank rolls back. A value above `max_steps_per_swing` is refused.
- A jam during good weld usually shows first as one slow swing, and is a stall once the tank won't back
  up. With no restart left, it ends as `out_of_restarts(tank_too_slow)`.
- The step in which a pass's first good swing begins isn't recorded, as only part of it was welded.
- A good swing counts in the sectors of the steps that it finished. If it finished none, it counts in
  the step that it ended in, once its pass has that step as good.
- A restart backs up from the end of the good weld, and not from where the arc went out. If none is
  good yet, it goes back to the first strike. The weave's center stays where it was, and the new pass
  starts a swing from there. The torch doesn't retrace the seam as the tank backs up.
- A restart's good weld need only meet the old. The tank backs up a whole overlap, but if it creeps
  forward or the first swings are bad, it can be left with no good overlap.
- `max_restarts` counts all of a seam's interruptions, including strikes that fail.
- The good weld has to run `overlap_steps` over its own start before the seam is complete.
- The burnback also waits until the good weld includes the furthest position at which any earlier pass
  had its arc on. That counts a strike, even one that failed, and an arc that was out but not yet
  switched off.
- A stop before the last postflow leaves a seam incomplete, even if every step is covered. A stop
  during it changes nothing, so a finished seam is still complete.
- A loss of gas during the last postflow leaves a seam incomplete. Nothing cuts a postflow short.
- A stalled tank, an encoder that skips or reads out of range, and a seam beyond a slide's travel end
  the weld with no restart. So does a tank that gets four turns from the encoder's first zero.
- An incomplete weld can't be resumed. A new `Welder` starts a new record.
- A simulated tack comes around every turn, and `bead_fill_mm` fills each step once the tank has left it
  with the arc lit and wire feeding. The surface is the highest of the groove's wall and the fills there.
