# Notes
README.md explains the words that are used here.

## Rules that must always hold
1. The arc never starts until the flow sensor has read low for the whole check, and gas flow has then
   been confirmed. It never stays on without flow.
2. The torch is never steered by a sample taken during ignition or a short circuit, by a blind swing, or
   by the good swing that ends a bridge.
3. A seam is called complete only when recorded good intervals cover every encoder step around the tank,
   every earlier pass's crater is inside the good weld, and the last burnback ended on a steady arc.
4. A step is recorded as good only if it really was welded, on the seam. Bridged or not, it meets every
   rule about the gas, the arc, the wire and the tank's pace, so it's never from a swing that was too
   slow. This relies on keeping to the limits in README.md.
5. A step welded blind is recorded as good only if its bridge had at most `max_bridge_steps` new steps,
   and ended in a good swing or closed the seam.
6. After the arc goes out, the tank backs up, so that the new bead overlaps the old one.
7. After a lift, the arc stays off until the torch has been sent back down and `lower_ms` has passed.
   Until there's a lift, neither `lift_um` nor `lower_ms` changes any command.
8. The slides are never sent past their travel.
9. Whatever the sensors say, the driver doesn't crash, and a stop request puts the arc out and halts the
   wire and the tank at once.

## Other rules
### Settings that are refused
- A `weave_um` over `max_weave_um` or `cross_travel_um` is `weave_too_wide`. One of 0 is `no_weave`, but
  is accepted if `min_groove_mv` is 0 too.
- A `max_bridge_steps` over a tenth of `steps_per_turn` is `bridge_too_long`.
- A `max_groove_mv` below `min_groove_mv` is `grooves_out_of_order`, and a `max_steps_per_swing` below
  `min_steps_per_swing` is `speeds_out_of_order`.
- A low `sample_hz` is only named `sampling_too_slow` if there's no other reason to refuse the settings.

### Gas
- With `gas_check_ms` at 0, one low sample passes the sensor's check. A check that takes longer than
  `gas_timeout_ms` plus `gas_check_ms` ends the weld with `gas_sensor_stuck`.
- A purge ends the weld with `no_gas` once the gas has gone unconfirmed for `gas_timeout_ms` plus
  `preflow_ms` without a break. That time starts again whenever the gas is confirmed.
- One sample of low flow under the arc is an interruption. In the last postflow, it leaves the seam
  incomplete. Nothing cuts a postflow short.

### Swings
- Weld is judged a whole swing at a time, so a flaw that takes up only part of one can go unnoticed, even
  flat plate for more than half of it.
- A bad swing is one that's neither good nor blind. It's never recorded, and it steers unless it's
  unreadable. A pass may begin with bad swings, for up to one overlap, while the torch finds the seam.
  Once a good swing has reached a further step, any bad one is an interruption.
- A swing is unreadable if under three quarters of its samples were trusted, or under half at either end.
  It's named `unsteady_arc`, whatever the tank's pace. A swing runs long until a trusted sample ends it,
  and those extra samples count too.
- A swing is bad if the tank advances more than `max_steps_per_swing`, or fewer than
  `min_steps_per_swing`. Two slow swings in a row in one pass, readable or not, are a stall. With
  `min_steps_per_swing` at 0, no swing is slow, even if the tank rolls back.
- A swing that would otherwise be good is bad if its middle is more than `max_groove_mv` above the mean of
  its ends. It's named `groove_too_deep`, and is never blind.

### Bridges
- With `max_bridge_steps` above 0, a swing is blind if it would be named `no_groove`, and its mean is at
  most `max_fill_mv` below the target and `max_mean_error_mv` above it. So is one with such a mean that
  would be named `off_center` or `wrong_height`, as a tack's edge can be, if the swing just before it in
  the pass was good or a blind `no_groove`.
- A bridge's steps go from where its first swing began up to, but not including, where its latest ended.
  It's recorded as one good swing would be. It closes the seam at the end of the first blind swing that
  lets the burnback begin.
- The weave, the wire and the tank carry on through a blind swing, even at the start of a pass, with two
  exceptions. A pass that has no good weld, and begins a bridge at or beyond the end of `covered`, is
  interrupted at once with `missed_overlap`. Otherwise a swing that gives its bridge too many new steps
  ends the weld with no restart, even if it would have closed the seam.
- A bad swing, an interruption, a fault or a stop drops a bridge unrecorded, so a restart crosses the
  whole tack again.

### The record
- The step in which a pass's first recorded swing begins isn't good, as only part of it was welded.
- Good weld behind `covered` doesn't move its start, or shorten how far the weld must run.
- A good swing or a bridge counts in the sectors of the steps that it finished. If it finished none, it
  counts in the step that it ended in, once its pass has that step as good.
- Each sector of a recorded bridge keeps `is_bridged` for good, and takes in the range of the whole
  bridge's mean voltages. One that has no center yet takes the held one.

### Restarts
- An arc that keeps flickering for longer than `ride_through_ms` is an interruption, as one that's out or
  shorted for that long is.
- `max_restarts` counts all of a seam's interruptions, including strikes that fail.
- A restart's good weld need only meet the old. If the tank creeps forward or the first swings are bad,
  it can be left with no good overlap.
- Neither a restart nor a lift moves the weave's center.
- The strike waits for the torch even after a lift that the slide's travel cut short.

### The end of a weld
- A pass's crater is at the furthest position where it had its arc on. That counts a strike, even one
  that failed, and an arc that was out but not yet switched off.
- A burnback whose time is up ends only on a trusted sample. An interruption during it, or while it waits
  for one, is restarted like any other.
- A stalled tank, an encoder that skips or reads out of range, and a seam beyond a slide's travel end the
  weld with no restart. So does a tank that gets four turns from the encoder's first zero.
- A jam during good weld usually shows first as one slow swing, and is a stall once the tank won't back
  up. With no restart left, it ends as `out_of_restarts(tank_too_slow)`.

### The simulator
- A tack comes around every turn, and `bead_fill_mm` fills each step once the tank has left it with the
  arc lit and wire feeding. The surface is the highest of the groove's wall and the fills there.
