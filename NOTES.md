# Notes

## Open questions
- **Should a low sample rate be refused, however long the swing?** Sampled at nearly its own frequency,
  the rectifier's ripple becomes a slow wave that can look like a groove. The simulator's is 300 Hz,
  and with `sample_hz` at 298 and `swing_ms` at 1000, flat plate is called complete, which breaks
  rule 4. The driver isn't told the ripple's frequency. The alternative is a least `sample_hz`, or a
  setting for that frequency.
- **Are 200 samples a swing enough?** With 200 to 210, the simulator's noise still had some flat plate
  recorded as good in 4 welds of 60,000, though none was complete. The alternative is a higher limit.

## Rules that must always hold
1. The arc never starts without confirmed gas flow, and never stays on without flow.
2. Samples taken during ignition or a short circuit never steer the torch.
3. A seam is called complete only when recorded good intervals cover every encoder step around the
   tank.
4. A step is recorded as good only if it really was welded, on the seam. This relies on settings that
   keep to the limits in README.md.
5. After the arc goes out, the tank backs up, so that the new bead overlaps the old one.
6. The slides are never sent past their travel.
7. Whatever the sensors say, the driver doesn't crash, and a stop request puts the arc out and halts
   the wire and the tank at once.
8. No step is recorded as good from a swing in which the tank was too slow.
9. The arc never starts unless the flow sensor has first read low for the whole check.
10. A seam is complete only if its last burnback ended on a steady arc, with every earlier pass's
    crater inside the good weld.

## Other rules
- The defaults are for the simulated head, which is TIG with cold wire. A real head needs its own
  thresholds and gains.
- A good interval is a run of whole swings in which gas flowed, the arc burned steadily, the tank kept
  its pace, and the voltage showed the torch at the right height and centered in a groove. A short
  circuit or dropout of a few milliseconds doesn't spoil a swing.
- For now, every good swing must feel a groove, even over a tack weld or an earlier bead.
- A weld begins with the valve shut, until the flow has read below `min_gas_ml_per_min` for
  `gas_check_ms` without a break. At 0, one low sample is enough. If that takes longer than
  `gas_timeout_ms` plus `gas_check_ms`, it ends with `gas_sensor_stuck`. A restart doesn't check again.
- One sample of low flow puts the arc out. The weld restarts if the gas returns in time.
- A short circuit or a dropout that outlasts `ride_through_ms` is an interruption. So is an arc that
  keeps flickering. The torch isn't lifted before the restart, since a short mustn't steer it.
- A long `ride_through_ms` is accepted, though a quarter of a good swing can then have no arc.
- A burnback whose time is up ends only on a trusted sample. An interruption during it, or while it
  waits for one, is restarted like any other.
- A pass may begin with bad swings, for up to one overlap, while the torch finds the seam. They steer
  it, but aren't recorded. Once a good swing has reached a new step, any bad one is an interruption.
- Weld is judged a swing at a time, so a flaw that takes up only part of one can go unnoticed, even
  flat plate for more than half of it.
- A swing with under three quarters of its samples trusted, or under half at either end, is bad and
  doesn't steer. A swing runs long until a trusted sample ends it, and those extra samples count too.
- A swing in which the tank advances more than `max_steps_per_swing`, or fewer than
  `min_steps_per_swing`, is bad but still steers. If it's unreadable too, it's named `unsteady_arc`.
- Two slow swings in a row in one pass, readable or not, are a stall. With `min_steps_per_swing` at 0,
  no swing is slow, even if the tank rolls back. A value above `max_steps_per_swing` is refused.
- A jam during good weld usually shows first as one slow swing, and is a stall once the tank won't back
  up. With no restart left, it ends as `out_of_restarts(tank_too_slow)`.
- The step in which a pass's first good swing begins isn't recorded, as only part of it was welded.
- A good swing counts in the sectors of the steps that it finished. If it finished none, it counts in
  the step that it ended in, once its pass has that step as good.
- A restart backs up from the end of the good weld, and not from where the arc went out. If none is
  good yet, it goes back to the first strike. The weave's center stays where it was, and the new pass
  starts a swing from there. The torch doesn't retrace the seam as the tank backs up.
- A restart's good weld need only meet the old. The tank backs up a whole overlap, but if it creeps
  forward or the first swings are bad, it can be left with no good overlap.
- `max_restarts` counts all of a seam's interruptions, including strikes that fail.
- The good weld has to run `overlap_steps` over its own start before the seam is complete.
- The burnback also waits until the good weld includes the furthest position at which any earlier pass
  had its arc on. That counts a strike, even one that failed, and an arc that was out but not yet
  switched off.
- A stop before the last postflow leaves a seam incomplete, even if every step is covered. A stop
  during it changes nothing, so a finished seam is still complete.
- A loss of gas during the last postflow leaves a seam incomplete. Nothing cuts a postflow short.
- A stalled tank, an encoder that skips or reads out of range, and a seam beyond a slide's travel end
  the weld with no restart. So does a tank that gets four turns from the encoder's first zero.
- An incomplete weld can't be resumed. A new `Welder` starts a new record.
