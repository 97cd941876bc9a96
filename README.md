# seamweld
This package drives a welding head that stands beside a turning tank, and welds one seam all the way
around it. A tank is never perfectly round, so the driver feels for the joint by the arc's own voltage,
and steers the torch to follow it. It also switches the gas, the arc and the filler wire, and starts
again if the arc goes out. At the end it returns a record of what was welded, by tank angle.

The driver uses only integers, and has no clock but the readings that it's given. It comes with a
simulated TIG head with cold wire, and the default settings suit that simulator. A real head needs its
own thresholds and gains. The driver has never run one, and doesn't replace a hardware interlock.

## How a weld goes
The two edges of the joint form a **groove**. An encoder counts the tank's turn in **steps**, and two
**slides** move the torch sideways and up and down. Each reading of the sensors is one **sample**.

A weld begins with a check that the flow sensor reads low while the gas valve is shut. Next comes the
**purge**, in which the valve opens and the driver waits until gas has flowed for the whole **preflow**
time. It then **strikes** the arc, lets it settle, and starts the wire and the tank.

As it welds, the torch **weaves** from side to side about a center. One trip to the right, to the left
and back is a **swing**. A longer arc has a higher voltage, so after each swing the mean voltage corrects
the center's height, and the difference between the two ends corrects it sideways. A swing is **good** if
the arc was steady, the tank kept its pace, and the torch was centered in a groove at the right height.
The metal that the torch lays down is the **bead**, and the steps that the driver vouches for are the
**good weld**.

A **pass** lasts from one strike until the arc is switched off. If the arc doesn't light or is lost, the
gas fails or the swings go bad, the pass ends in an **interruption**. That can leave a **crater**, which
is the unfinished end of a bead. In a **restart**, the weld cools, the tank backs up, and the next pass
welds over the end of the last one. The distance that it backs up is the **overlap**.

A **tack** is a short weld that holds the joint together beforehand. A tack or the driver's own bead is a
**fill** if it hides the groove, and a swing over it is **blind**. A run of blind swings, in which the
torch holds its line, is a **bridge**.

Once the good weld runs an overlap past its own start, and over every crater, the wire and the tank stop.
The arc stays on for a moment, which is the **burnback**, and the gas flows on for the **postflow**. The
seam is then complete. A **fault**, such as a stalled tank or one interruption too many, ends the weld
early and leaves the seam incomplete.

## Welding a seam
Add the package to your project with `stet add PATH/TO/THIS/FOLDER shop/seamweld`. The program below
welds a simulated tank that has twelve tacks, and loses its arc a quarter of the way around. Save it as
src/main.stet, and run it with `stet run src/main.stet`.

```stet
import shop/seamweld { Head, Settings }
import shop/seamweld/simulator { Mishap, SimulatedHead, Tack, Tank }

fn main() {
  settings = Settings { max_bridge_steps: 240 }
  tacks = List.filled_by(12, at => {
    Tack { first_step: 1500 + 3000 * at, length_steps: 172, fill_mm: 1.5 }
  })

  tank = Tank { tacks, bead_fill_mm: 1.5 }
  mishaps = [Mishap { after_steps: 9000, trouble: :arc_out }]
  var head = SimulatedHead.new(tank, settings.sample_hz, mishaps)
  report = with Head = edit head { seamweld.weld(settings) }

  match report.outcome {
    :complete => Console.print("complete in {report.record.passes().size} passes")
    :incomplete(fault) => Console.print("incomplete: {fault}")
  }
}
```

It prints `complete in 2 passes`. [src/settings.stet](src/settings.stet) explains each setting, and
[src/outcome.stet](src/outcome.stet) lists the faults and the interruptions.

### Using your own head
Provide the port `Head`, whose `sense` returns each `Reading` and whose `apply` takes each `Command`, and
call `weld` as the example does. To keep the loop yourself, make a `Welder.new(settings)`, and pass each
reading to `welder.step`, which returns the command. Do that `sample_hz` times a second until
`welder.outcome()` has a value, and then read `welder.record`.

Start the torch over the groove at about the right height, since the slides are measured from there. To
stop early, set `stop_requested` in a reading. An incomplete weld can't be resumed, and a new `Welder`
starts a new record.

### Reading the record
A **position** is a step that counts on past a whole turn. A pass's **good interval** is the range of
positions that it has as good weld.

- `passes()` lists the passes, each with where it was struck, its good interval and what interrupted it.
- `is_good(step)` says whether an encoder step lies in a good interval.
- `covered` is the unbroken stretch of good weld onward from the first step that was recorded.
- `sectors` cuts the turn into equal parts, of one degree by default. Each has its range of mean voltage
  and where the torch was, and `is_bridged` is set if it holds part of a recorded bridge.
- `millidegrees(position)` gives the tank's angle at a position.

### Crossing tacks
Bridging is off by default, so a fill ends the weld with `out_of_restarts`. To turn it on, set
`max_bridge_steps`, as the example does. A bridge is recorded as good weld once a good swing follows it,
or when it closes the seam.

A step of a bridge is **new** unless it, or the step one turn before it, lies in a good interval that
meets or overlaps `covered`. A bridge with more than `max_bridge_steps` new steps ends the weld with
`groove_lost`.

### Lifting the torch
An electrode that has dipped into the molten metal freezes there, unless it's lifted. The lift is off by
default. To turn it on, say how far to raise the torch, and how long it needs to come back down:

    Settings { lift_um: 3000, lower_ms: 200 }

Every interruption then raises the height slide by `lift_um` from the weave's center, in the command that
switches the arc off. That includes a failed strike and an interruption that leaves no restart, but not a
stop or any other fault. The torch stays up while the weld cools and the tank backs up, and is sent down
as the next purge begins. The strike waits for `lower_ms` from then, side by side with its wait for the
gas. A weld that ends with the torch up leaves it up.

## Limits
The driver judges a weld by its sensors alone, so its record can only be trusted within these limits. The
figures are for the simulator, with the defaults for whatever isn't named.

### Choosing a sample rate and a swing
- Use a `sample_hz` of 1,000 or more, and keep it well above the frequency of the power source's ripple.
  At some rates the ripple can pass for a groove, however many samples a swing has. A rate under 400 is
  refused. Rates near 450 and 900 are accepted, though the simulator's ripple of 300 Hz fools them too.
- A swing of fewer than 200 samples is refused, since noise could then pass for a groove. A head that's
  noisier than the simulator needs more samples.
- Near 200 samples a swing, about one weld of flat plate in 15,000 still gets some good weld. At 448 or
  452 samples a second, it's about one in 24. With bridging on, the bridge before such a swing is
  recorded too.
- With a very short swing, such as 20 ms, ripple can pass for a groove at a high sample rate too.

### Setting up the arc
- `target_mv` must suit the head. One that doesn't can give a complete seam with unwelded steps.
- `settle_ms` must outlast the ignition, which takes 100 ms on the simulator. Otherwise the ignition's
  voltage steers the torch.
- `ride_through_ms` is how long the weld carries on through a short circuit or a dropout. It must be
  shorter than the time that the metal takes to freeze. A longer one is accepted, but unwelded steps can
  then be recorded as good.

### Matching the groove and the weave
- The defaults suit a groove from 1 to 3.5 mm deep. From about 4 mm, its swings are over `max_groove_mv`,
  and the weld ends with `out_of_restarts(groove_too_deep)`. Raising that setting can let unwelded steps be
  recorded, and so can a fill in such a groove, which makes it feel shallower.
- The defaults suit a weave from 1 to 2.5 mm to each side. The driver can't sense how wide the joint is, so
  it refuses a weave over `max_weave_um`. Raising that setting can let unwelded steps be recorded. A weave
  of 0 is refused too, but one that's just too narrow to feel the groove uses up the restarts.

### Placing the torch
- Where the groove has fills or is shallower than the default, start the torch within 1 mm of the seam, or
  0.5 mm if the weave is wider than the default. In a shallow groove, or at a fill's edge, a torch that
  hasn't found the seam can look centered. That swing is then recorded, and so is any bridge before it.
- Zero the slides again before you make a new `Welder`. It sends them to 0 in its first command, so it can
  otherwise strike into the tank.

### Preparing for tacks and other fills
- Make `max_bridge_steps` a few swings longer than both the longest tack and `overlap_steps`. Fills that
  touch count as one, and so can tacks within a swing of each other.
- A tack can't be told from flat plate, so the seam must wander little within a bridge and an overlap.
- The defaults suit a fill of up to 2.4 mm, with `max_bridge_steps` up to 240. A shallower groove or a
  narrower weave holds the torch lower, and needs lower fills. A tack about level with the plate can cost
  a restart.
- Only a swing's mean is held to `max_fill_mv`. So a taller fill can go unnoticed in part of a swing, and
  be recorded as good though the arc was too short. Raising `max_fill_mv` can let unwelded steps be
  recorded too.
- A tall tack that's shorter than two swings can interrupt the weld, and can use up every restart.
- An early restart is one that backs up to before the start of `covered`. If its good weld stops short of
  `covered`, those steps are new. A later bridge then counts that bead along with any tack after it, and
  can end with `groove_lost`. After an early restart, the seam's last bridge can also cross two overlaps.

### Setting up restarts and the lift
- The torch doesn't retrace the seam as the tank backs up, so the seam must wander little within one
  overlap. On the default tank, an overlap of 3,000 steps can run the tank into the torch.
- The driver can't sense the height slide, so make `lower_ms` long enough for it to come down and settle.
  The simulator's takes 50 ms for 3 mm.
- A lift stops at `height_travel_um`, and nothing in the record says that it fell short. To get all of it,
  leave `lift_um` of travel above the seam's highest point.
- Gas that's cut during the wait for the torch has only a purge's time to return and be confirmed, which
  is `gas_timeout_ms` plus `preflow_ms`. So with a long `lower_ms`, a cut that would have cost only a
  restart can end the weld with `no_gas`.

### Trusting the sensors
- The flow sensor is checked once, before the valve first opens. One that sticks later goes unnoticed.
- With bridging on, a voltage reading that has frozen passes for a bridge, even if the arc has gone out.
- A tank that keeps turning through the burnback goes unnoticed.
- With a coarse encoder, a bridge's last sector can lack `is_bridged`, since a bridge leaves out the step
  that it ends in.

## What's proved
`stet prove` shows that these rules hold of a `Welder`, for all settings and all readings.

- **Gas.** The valve stays shut and the arc off until the flow has read low for all of `gas_check_ms`
  without a break. The arc is only on or igniting while the valve is open and the latest reading shows
  enough gas. After any sample with too little flow or a shut valve, it stays off for the whole preflow.
  However the arc ends, the valve stays open for the whole postflow.
- **Stopping.** A stop request before the postflow halts the arc, the wire and the tank on that sample
  and for good, and the seam is then never called complete. A later one changes nothing.
- **Steering.** No sample steers the torch, then or later, if it's taken during the strike or the
  `settle_ms` after it, or during a short circuit (a reading at or below `short_mv`) or the `recovery_ms`
  after it. An ignition that outlasts `settle_ms` does steer.
- **Position.** Until the postflow, the driver's position is the step that the encoder last read, and
  is within `max_steps_per_sample` of the one before.
- **Coverage.** A seam is called complete only if every encoder step lies in one of the record's good
  intervals, and the good weld runs past every position at which an earlier pass had its arc on.
- **Good weld.** A step, bridged or not, is recorded as good only if the encoder went from before it to
  beyond it in one unbroken run of welding. In that run:
  - The readings showed enough gas, and the commands had the arc on and the wire feeding.
  - The arc was never out or shorted for longer than `ride_through_ms`, rounded up to whole samples, and
    it burned for at least three quarters of each swing.
  - In each swing the tank advanced at most `max_steps_per_swing`, and at least `min_steps_per_swing`
    unless that's 0.
  - Each swing measured as centered, at the right height, and in a groove no deeper than `max_groove_mv`.
    With bridging on, it's enough that its mean was at most `max_fill_mv` below the target and
    `max_mean_error_mv` above it.
- **Bridges.** A swing that the driver takes for blind never steers, and nor does the good swing that
  ends a bridge. It goes by the voltages, so any other swing that's partly on a fill can pass for good or
  bad, and steer. A bridge is recorded only if it ended in a good swing or closed the seam, and had at
  most `max_bridge_steps` new steps.
- **Restarts.** Once it's lit, an arc that's out or shorted for longer than `ride_through_ms` is switched
  off, and the weld then cools for a restart or fails. The purge before a restart doesn't begin until the
  tank is a whole overlap before the end of the good weld, or back at the first strike if none is good
  yet. A tank that then creeps forward gets less overlap. Each pass starts its weave from the center.
- **Lift.** When the record gives a pass an interruption, the torch is up from the command that switches
  the arc off until the next purge. It's then `lift_um` above the weave's center, or at the end of its
  travel if that's nearer. At all other times it's at the center's height. That every lost arc, gas cut
  and failed strike is recorded as an interruption, and so lifts the torch, is only tested.
- **Lowering.** After a lift, the arc stays off until the torch has been sent back down and `lower_ms`
  has passed. A purge waits for nothing but that and the gas.
- **Burnback.** A seam is called complete only if its arc was last switched off in a burnback, when it
  had been burning without a break for at least `recovery_ms`.
- **Outputs.** No command sends a slide past its travel, or the torch more than `max_weave_um` to either
  side of the weave's center. Wire only feeds with the arc on, and the tank only backs up with it off.
- **Crashes.** `Welder.step` never panics, allocates or loops forever.

Less is proved of `weld`, which runs a `Welder` on a `Head`. It answers each reading with a command. No
command has the arc on when the reading shows too little gas, ignores a stop or passes a slide's travel,
and the last one turns everything off. Its report is complete only if every step is good. That it keeps
the other rules, by passing everything on unchanged, is only tested.

The proofs leave three things out:
- They stop at the readings and the commands. They can't tell that a sensor is wrong, or that the wire
  has jammed.
- They take each swing as the filter measured it. Its voltages, and that it lasts `swing_ms`, are only
  tested.
- They don't say that a seam is ever finished. That's only tested too.

## What's only tested
These are checked on examples and on random welds, so they could fail on an input that wasn't tried.

- A swing with good voltages really leaves a bead on the seam. Whole welds, with random tanks, grooves,
  weaves and mishaps, are compared with the simulator's own account. The two only agree within the
  [limits](#limits).
- The torch follows the seam, and moves by at most `max_correction_um` a swing. The weave has the right
  shape.
- The filter, which reduces a swing's samples to its voltages, agrees with a plain version in floats. It
  drops lone spikes, and needs half of each end of a swing.
- Noise doesn't pass for a groove, apart from the rare cases in the limits.
- A blind swing only interrupts a pass whose bridge would leave a gap. A short bridge is recorded as soon
  as it may be, and a long one ends the weld with `groove_lost`.
- A weld with a short overlap is finished wherever it's interrupted, and one that can't be finished ends
  with the right fault. Two slow swings in a row end the weld.
- The tank stands still while the weld cools. If it creeps forward between backing up and the strike, and
  would leave a gap, it's backed up again at its first good or blind swing.
- With `lift_um` at 0, or in a weld with no interruption, the lift's settings change no command. Random
  welds are run side by side, with and without them.
- While the gas stays confirmed, the wait for the torch doesn't cause `no_gas`, however long it is.
- The bead runs a whole overlap over its own start. The burnback begins as soon as the craters are covered
  too, and lasts for `burnback_ms`.
- The sectors have the right voltages and centers, and the right marks for bridges.
- A flow sensor that works passes its check, and each timeout lasts as long as it should.
- The right settings are refused, each with the right error.

## The demo and the benchmark
    stet build demo/main.stet -o tmp/demo && tmp/demo
    stet build bench/main.stet -o tmp/bench && tmp/bench

The demo welds a tacked tank one meter across, and prints its record. On the way it meets a short circuit,
a lost arc and a gas cut. The benchmark replays a 21-minute weld at 20,000 samples a second, and needs
about 400 MB. On one x86-64 core, the driver has taken from 15 to 35 ns a sample.

## Where the code is
- [seamweld.stet](seamweld.stet) and [simulator.stet](simulator.stet) are what other programs import.
- [src/welder.stet](src/welder.stet) takes a weld from phase to phase, and its parts in
  [src/welder](src/welder) deal with swings, bridges and restarts. The claims about one sample are on
  `Welder.step`.
- [src/proofs](src/proofs) has the claims about several samples, and no weld ever runs it.
  [src/proved.stet](src/proved.stet) says how they work.
- A module's tests are beside it. [tests](tests) has whole welds on the simulator, by topic, and
  [test](test) has the scripts that `stet test --scripts` runs.
