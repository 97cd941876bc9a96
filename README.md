# seamweld
A driver for a welding head that stands beside a turning tank. It sequences the gas, the arc, the
filler wire and two slides, and follows a wandering seam by the arc's own voltage. If the arc goes
out, it can lift the torch clear, and it backs the tank up and overlaps the bead. It returns a weld
record by tank angle.

The torch swings across the groove, and a longer arc has a higher voltage. So after each swing, the
mean voltage corrects the height, and the difference between the two ends corrects the sideways
position. The driver uses only integers, and has no clock but the samples that it's given.

Where a tack or its own bead has filled the groove, the torch is blind. With `max_bridge_steps` set, it
holds its line there. That bridge is recorded once the groove is felt again, or when it closes the seam.
One that has too many steps beyond the good weld ends the weld with `groove_lost`.

## Welding a seam
Add the package with `stet add PATH/TO/THIS/FOLDER shop/seamweld`. This welds a simulated tank, which
has twelve tacks and a bead that fills its groove:

```stet
import shop/seamweld { Head, Settings }
import shop/seamweld/simulator { Mishap, SimulatedHead, Tack, Tank }

fn main() {
  settings = Settings { max_bridge_steps: 240 }
  tacks = List.filled_by(12, at => {
    Tack { first_step: 1500 + 3000 * at, length_steps: 172, fill_mm: 1.5 }
  })

  tank = Tank { tacks, bead_fill_mm: 1.5 }
  mishaps = [Mishap { after_steps: 9000, trouble: :arc_out }]
  var head = SimulatedHead.new(tank, settings.sample_hz, mishaps)
  report = with Head = edit head { seamweld.weld(settings) }

  match report.outcome {
    :complete => Console.print("complete in {report.record.passes().size} passes")
    :incomplete(fault) => Console.print("incomplete: {fault}")
  }
}
```

It prints `complete in 2 passes`. For a head of your own, provide the port `Head`, whose `sense`
returns each `Reading` and whose `apply` takes each `Command`. Or keep the loop yourself: make a
`Welder.new(settings)`, and pass each reading to `welder.step`, which returns the command. Do that
`sample_hz` times a second until `welder.outcome()` has a value, and then read `welder.record`.

Start the torch over the groove at about the right height, since the slides are measured from there.
To stop early, set `stop_requested` in a reading. [src/settings.stet](src/settings.stet) explains
each setting, and [src/outcome.stet](src/outcome.stet) lists what can go wrong. The defaults fit the
simulator. The driver has never run a real head, and doesn't replace a hardware interlock.

| In the record | What it has |
|-|-|
| `passes()` | For each strike: where it was, its good interval, and what interrupted it |
| `is_good(step)` | Whether an encoder step lies in a good interval |
| `covered` | The unbroken stretch of good weld onward from the first step that was recorded |
| `sectors` | For each degree (by default): the range of mean voltage, where the torch was, and `is_bridged` if it was blind |
| `millidegrees(position)` | The tank's angle at a position, which is a step that counts on past a whole turn |

## Lifting the torch
A tungsten that has dipped into the pool freezes there, unless it's lifted. The lift is off by default.
To turn it on, say how far to raise the torch, and how long it needs to come back down:

    Settings { lift_um: 3000, lower_ms: 200 }

Every interruption then raises the height slide by `lift_um` from the weave's center, in the command that
switches the arc off. That includes a failed strike, but not a stop or a fault. The torch stays up while
the weld cools and the tank backs up, and is sent down as the next purge begins. The strike waits for
`lower_ms` from then, side by side with its wait for the gas. A weld that ends with the torch up leaves
it up.

- The driver can't sense the slide, so make `lower_ms` long enough for it to come down and settle. The
  simulator's takes 50 ms for 3 mm.
- A lift stops at `height_travel_um`. To get all of it, leave `lift_um` of travel above the seam's
  highest point.

## Limits
The figures here are for the simulator, with the defaults for whatever isn't named.

- A swing of fewer than 200 samples is refused, since noise could then pass for a groove. That suits
  the simulator's noise, and a noisier head needs more samples.
- Keep `sample_hz` well above the frequency of the power source's ripple. Sampled at nearly its own
  frequency, the ripple can pass for a groove, however many samples a swing has. A rate under 400 is
  refused, but the simulator's ripple of 300 Hz also fools rates near 450 and 900, so use 1,000 or more.
- The defaults suit a groove from 1 to 3.5 mm deep on the simulator. From about 4 mm, its swings are over
  `max_groove_mv`, and the weld ends with `out_of_restarts(groove_too_deep)`. Raising that setting can let
  unwelded steps be recorded, and so can a fill in such a groove, which makes it feel shallower.
- The defaults suit a weave from 1 to 2.5 mm in the simulator's default groove. The driver can't sense how
  wide the joint is, so it refuses a weave over `max_weave_um`. Raising that setting can let unwelded steps
  be recorded. A weave of 0 is refused too, but one that's just too narrow to feel the groove uses up the
  restarts.
- The flow sensor is checked once, before the valve first opens. One that sticks later goes unnoticed.
- The torch doesn't retrace the seam as the tank backs up, so the seam must wander little within one
  overlap. On the default tank, an overlap of 3,000 steps can run the tank into the torch.
- A long `ride_through_ms` is accepted. It must be shorter than the time that the pool takes to freeze,
  or unwelded steps can be recorded as good.
- Bridging is off by default. A tack or a bead that fills the groove then ends the weld, with
  `out_of_restarts`. To cross them, make `max_bridge_steps` a few swings longer than both the longest
  tack and `overlap_steps`. Fills that touch count as one, so near the seam's start a tack can be too long
  together with a restart's bead, if that isn't joined to the good weld.
- A tack can't be told from flat plate, so the seam must wander little within a bridge and an overlap.
  After an early restart, the seam's last bridge can cross two overlaps.
- An early restart's good weld that stops short of `covered` is new. So a second early restart counts that
  bead along with any tack after it, and can end with `groove_lost`.
- A tall tack that's shorter than two swings can still interrupt the weld.
- Where the groove has fills or is shallower than the default, start the torch well centered: within 1 mm,
  or 0.5 mm if the weave is wider than the default. In a shallow groove, or at a fill's edge, a torch that
  hasn't found the seam can look centered. That swing is then recorded, and so is any bridge before it.
- The defaults suit a fill of up to 2.4 mm on the default tank, with `max_bridge_steps` up to 240. A
  shallower groove or a narrower weave holds the torch lower, and needs lower fills. A tack about level with
  the plate can cost a restart. Only a swing's mean is held to `max_fill_mv`, so a taller fill can go
  unnoticed in part of a swing, and be recorded as good though the arc was too short. Raising `max_fill_mv`
  can let unwelded steps be recorded too.

## The demo and the benchmark
    stet build demo/main.stet -o tmp/demo && tmp/demo
    stet build bench/main.stet -o tmp/bench && tmp/bench

The demo welds a tacked tank one meter across, whose bead fills the groove, through a short circuit, a
lost arc and a gas cut, with a lift of 3 mm, and prints its record. The benchmark replays a 21-minute
weld at 20,000 samples a second, and needs about 400 MB. On one x86-64 core, the driver took under 20 ns
a sample.

## What's proved
These rules hold of a `Welder`, for all settings and all readings.

- **Gas.** The valve stays shut and the arc off until the flow has read low for all of `gas_check_ms`
  without a break. The arc is only on or igniting while the valve is open and the latest reading shows
  enough gas. After any sample with too little flow or a shut valve, it stays off for the whole preflow.
  However the arc ends, the valve stays open for the whole postflow.
- **Stopping.** A stop request before the postflow halts the arc, the wire and the tank on that sample
  and for good, and the seam is then never called complete. A later one changes nothing.
- **Steering.** No sample steers the torch, then or later, if it's taken during the strike or the
  `settle_ms` after it, or during a short circuit (a reading at or below `short_mv`) or the `recovery_ms`
  after it. An ignition that outlasts `settle_ms` does steer.
- **Position.** Until the postflow, the driver's position is the step that the encoder last read, and
  is within `max_steps_per_sample` of the one before.
- **Coverage.** A seam is called complete only if every encoder step lies in one of the record's good
  intervals, and the good weld runs past every position at which an earlier pass had its arc on.
- **Good weld.** A step, bridged or not, is recorded as good only if the encoder went from before it to
  beyond it in one unbroken run of welding. In that run:
  - The readings showed enough gas, and the commands had the arc on and the wire feeding.
  - The arc was never out or shorted for longer than `ride_through_ms`, rounded up to whole samples, and
    it burned for at least three quarters of each swing.
  - In each swing the tank advanced at most `max_steps_per_swing`, and at least `min_steps_per_swing`
    unless that's 0.
  - Each swing measured as centered, at the right height, and in a groove no deeper than `max_groove_mv`.
    With bridging on, it's enough that its mean was at most `max_fill_mv` below the target and
    `max_mean_error_mv` above it.
- **Bridges.** A swing that the driver takes for blind never steers, and nor does the good swing that
  ends a bridge. It goes by the voltages, so any other swing that's partly on a fill can pass for good or
  bad, and steer. A bridge is recorded only if it ended in a good swing or closed the seam, and had at
  most `max_bridge_steps` new steps. A step isn't new if it, or the step one turn before it, lies in a
  good interval that meets or overlaps `covered`.
- **Restarts.** Once it's lit, an arc that's out or shorted for longer than `ride_through_ms` is switched
  off, and the weld then cools for a restart or fails. The purge before a restart doesn't begin until the
  tank is a whole overlap before the end of the good weld, or back at the first strike if none is good
  yet. A tank that then creeps forward gets less overlap. Each pass starts its weave from the center.
- **Lift.** When the record gives a pass an interruption, the torch is up from the command that switches
  the arc off until the next purge. It's then `lift_um` above the weave's center, or at the end of its
  travel if that's nearer. At all other times it's at the center's height. That every lost arc, gas cut
  and failed strike is recorded as an interruption, and so lifts the torch, is only tested.
- **Lowering.** After a lift, the arc stays off until the torch has been sent back down and `lower_ms`
  has passed. A purge waits for nothing but that and the gas.
- **Burnback.** A seam is called complete only if its arc was last switched off in a burnback, when it
  had been burning without a break for at least `recovery_ms`.
- **Outputs.** No command sends a slide past its travel, or the torch more than `max_weave_um` to either
  side of the weave's center. Wire only feeds with the arc on, and the tank only backs up with it off.
- `Welder.step` never panics, allocates or loops forever.

Less is proved of `weld`, which runs a `Welder` on a `Head`. It answers each reading with a command. No
command has the arc on when the reading shows too little gas, ignores a stop or passes a slide's travel,
and the last one turns everything off. Its report is complete only if every step is good. That it keeps
the other rules, by passing everything on unchanged, is only tested.

The proofs leave three things out:
- They stop at the readings and the commands. They can't tell that a sensor is wrong, or that the wire
  has jammed.
- They take each swing as the filter measured it. Its voltages, and that it lasts `swing_ms`, are only
  tested.
- They don't say that a seam is ever finished. That's only tested too.

The claims about one sample are in [src/welder.stet](src/welder.stet). Those about several are in
[src/proofs](src/proofs), and [src/proved.stet](src/proved.stet) says how they work.

## What's only tested
- That a swing with good voltages really leaves a bead on the seam. Whole welds, with random tanks,
  grooves, weaves and mishaps, are compared with the simulator's own account. The two only agree within the
  [limits](#limits).
- That a blind swing only interrupts a pass whose bridge would leave a gap, that a short bridge is
  recorded as soon as it may be, and that a long one ends the weld with `groove_lost`.
- That the torch follows the seam, by at most `max_correction_um` a swing.
- Which settings are refused, and with which error.
- That a weld with a short overlap is finished wherever it's interrupted, and that one which can't be
  finished ends with the right fault.
- That with `lift_um` at 0, or in a weld with no interruption, the lift's settings change nothing else
  in any command. Random welds are run side by side, with and without them.
- That the wait for the torch never causes `no_gas`.
- That two slow swings in a row end the weld.
- That noise doesn't pass for a groove. It's random, and near 200 samples a swing it still does in
  about one simulated weld of flat plate in 15,000. With bridging on, such a swing has the bridge
  before it recorded too.
- That the burnback begins as soon as the craters are covered, and lasts for `burnback_ms`.
- That the bead runs a whole overlap over its own start, and that the tank stands still while it cools.
- That a tank which creeps forward between backing up and the strike is backed up again, at its first
  good or blind swing, if it would leave a gap.
- The filter (against a plain version in floats), that it drops lone spikes and needs half of each end
  of a swing, the weave's shape and the sectors, with their marks for bridges.
- That a flow sensor which works passes its check, and the timeouts.
