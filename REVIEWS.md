# Reviews

## 2027-01-09, of 926a1f1
I ran README.md's example from another project, and the demo. Then I compared the record with the
simulator's own account on:
- flat plate, at every `sample_hz` from 400 to 1,999, with 60 seeds each.
- 6,000 full-size tanks with random tacks, fills, misalignments and mishaps, most of the tacks and
  mishaps being placed near each other or near the start of the seam.
- 6,000 welds with random timings, lifts, sector counts and encoders from 60 to 100,003 steps. These
  recorded no unwelded step, and had a sector exactly where there was good weld.
- the gaps that README.md and NOTES.md name.

I saw no panic in the driver, and nothing wrong with the gas or the lift. Below, whatever isn't named
has its default, and the simulator's seed is 0.

### Bugs
**1. At 448 and 452 samples a second, flat plate is recorded as good weld about once in 23 welds.**
- Input: `Settings { sample_hz: 452 }` and `Tank { groove_depth_mm: 0.0 }`, with seed 8.
- Right answer: no good step, or the rate is refused (rule 4). README.md says that a least rate of 400
  suits the simulator's ripple, and that flat plate passes in about one weld in 15,000.
- What it did: steps 1 to 12 are good, though `is_welded` is false. With `max_bridge_steps: 240` and
  seed 34, steps 1 to 127 are good. These welds do end as incomplete.
- Of seeds 0 to 1,999, 94 had good steps at 448 Hz, and 83 at 452 Hz. So did 1 at 447, 2 at 896 and
  1 at 904, which is three times the ripple's frequency. None did at 400, 440, 450, 460 or 500.

**2. A tack that's within `max_fill_mv` leaves a seam complete with unwelded steps.**
- Input: `Settings { max_bridge_steps: 240 }`, and a tank with `bead_fill_mm: 1.5` and one
  `Tack { first_step: 17_850, length_steps: 172, fill_mm: 2.55 }`. That's the example's length of tack,
  standing 0.05 mm above the plate. It lowers the voltage by 1,800 mV, and README.md allows 2,000.
- Right answer: each good step was welded (rule 4), or the seam is incomplete.
- What it did: complete in one pass, though `is_welded` is false for steps 18,011 to 18,021.
- The miss is narrow, but not rare: it happens with the tack at 37 of the 60 places from 200 to 259.
  I didn't see it with a fill of 2.5 mm or less.

**3. Restarts can undo each other's steering, until none is left.**
- Input: `Settings { max_bridge_steps: 240 }`, and a tank with `misalignment_mm: 0.8`,
  `bead_fill_mm: 2.0` and one `Tack { first_step: 0, length_steps: 120, fill_mm: 1.5 }`. There's no
  mishap, and it keeps to every limit in README.md.
- Right answer: a complete seam. It takes two passes if the tack is 124 steps long, or the bead 1.5 mm.
- What it did: `out_of_restarts(off_center)` after nine overlapping passes, with the good weld ending at
  step 416. Each restart moves the torch about 370 um away from the seam, and then 400 um back.
  With `max_restarts: 40`, it uses up all of those in the same way.
- It happens with 13 of the 55 lengths of tack from 118 to 172.

### For the owner to decide
These follow the rules as they're written, but could hurt a user. The first four aren't in README.md's
limits.
- **An early restart can doom the weld at its very end.** With `max_bridge_steps: 240`, a 1.5 mm bead and
  a 1.5 mm tack of 172 steps at 35,750, the arc goes out at step 30. The restart's good weld begins at
  -91, but `covered` begins at 1, so those steps count as new a turn later. The weld ends with
  `groove_lost` at 99%, and can't be resumed. With no mishap it's complete. README.md's advice on
  `max_bridge_steps` was followed.
- **A short `settle_ms` lets ignition steer** (rule 2), and is accepted. On a perfect tank, 0 moves the
  torch 194 um sideways and 369 um down in the first swing, and 50 moves it 82 um down.
- **With a coarse encoder, a blind sector can go unmarked.** With 360 steps a turn and a tack on steps 90
  and 91, the seam is complete and only sector 90 has `is_bridged`, since a bridge leaves out the step
  that it ends in.
- **A tank that ignores the stop for the burnback goes unnoticed.** The arc travels 9 steps past the end
  of the good weld with no wire, and the seam is complete.
- **A lift can all but vanish, with no sign in the record** (NOTES.md's open question). With `lift_um:
  3000`, `height_travel_um: 3100` and a short circuit of 300 ms at step 4,500, the torch rises 98 um, and
  the tank then backs up.
- **A flow sensor that sticks high in mid-weld** keeps the arc on through a gas cut, until the simulator
  panics.
- **A long overlap strikes into the tank again and again.** With `overlap_steps: 3000` and the arc out at
  9,000, all eight restarts are short circuits at step 5,994.
- **These each give a complete seam with unwelded steps:**
  - `ride_through_ms: 120`, and a short circuit of 100 ms at step 9,000: 3 steps.
  - `max_bridge_steps: 240`, and a tack of 6 steps at 9,000 that fills 3 mm: all 6.
  - `max_bridge_steps: 3600`, a 1.5 mm bead, no ovality, and a 1.5 mm tack of 3,000 steps at 16,500:
    187 steps.
- **A start 2.5 mm off center, on a 1.5 mm tack of 172 steps,** records 13 unwelded steps as good, with
  `max_bridge_steps: 240`.

## 2027-01-09, a second look, of 32cf836
The code hasn't changed since the review above, so its three bugs stand. From another project, I
compared the record with the simulator's own account on:
- other grooves, weaves, tank speeds and wanders, one at a time and on 3,000 random tanks.
  The random welds, here and in the next line, ran at 1,000 samples a second.
- 6,000 welds with several mishaps close together, mostly near the end of the seam. Some
  mishaps were set by the clock, to fall in a restart or the burnback. All were complete and right.
- a lost arc at 120 places, with each of five beads from 1.5 to 2.6 mm. All were complete and right.
- tacks of every length up to 44 steps at each point of a swing, and pairs of tacks close together.
- flat plate with very short swings, a late or frozen voltage, a jittery encoder, a tank that pauses,
  a seized slide, a jammed wire, and a second weld on the same head.

I saw no panic. The benchmark took 15 ns a sample and about 400 MB, as README.md says. Below, whatever
isn't named has its default, and the simulator's seed is 0.

### Bugs
Both break rule 4 while keeping to every limit in README.md. Neither needs a mishap.

**4. A wide weave gives a complete seam, two thirds of which wasn't welded.**
- Input: `Settings { weave_um: 4000 }` and `Tank {}`. The groove is 5 mm to each side.
- Right answer: each good step was welded, or the seam is incomplete, or the weave is refused. No limit
  is given for it but `cross_travel_um`, which is 25,000.
- What it did: complete in one pass, though `is_welded` is false for 24,245 of the 36,000 steps.
- It's right at 3,450. At 3,500, 11,508 steps are wrong, and at 6,000 the seam is still called complete.

**5. With the default settings, a deep groove gives a complete seam with thousands of unwelded steps.**
- Input: `Settings {}` and `Tank { groove_depth_mm: 7.0 }`.
- Right answer: each good step was welded, or the seam is incomplete. README.md says that the defaults
  fit the simulator, and gives no limit for the groove.
- What it did: complete in one pass, though `is_welded` is false for 5,629 steps, all around the tank.
  The sector at 90 degrees looks sound, at 12.02 to 12.04 V.
- It's right at 6.5 mm. Tacks or a wider weave bring it on sooner: README.md's tacked tank has 19 wrong
  steps at 6 mm, and `weave_um: 3000` gives 6,516 at 5 mm.

### For the owner to decide
These follow the rules as they're written, or fall in a gap that README.md names, but could hurt a user.
- **The wait for the torch can turn a gas cut into `no_gas`.** With `lift_um: 3000` and `lower_ms: 10_000`,
  the arc goes out at step 9,000, and the gas is cut for 3.5 s from 325 s, during the wait. The weld ends
  with `no_gas` at 25%. With no lift, or with `lower_ms` at 200, the same cut is restarted and the seam
  is complete. NOTES.md allows this, but the ticket and README.md say that the wait never causes
  `no_gas`. NOTES.md also says that the gas has 4 s to return, though the preflow has to fit in them too.
- **Trying again runs a lifted torch into the tank.** With `lift_um: 3000` and `max_restarts: 0`, a short
  circuit of 300 ms at step 4,500 ends the weld with the height slide at 6,002. A new `Welder` on that
  head sends it to 0 in its first command, and then strikes into a dead short. A caller has to zero the
  slides again between welds, which the simulator can't do.
- **One short tack can use up every restart.** With `max_bridge_steps: 240`, a tack of 17 steps at 503
  that fills 2 mm ends the weld with `out_of_restarts(wrong_height)`, even with 40 restarts. README.md
  only says that such a tack can interrupt it. Of 720 tacks of that fill, 7 did so, all 17 to 20 steps long.
- **Two tacks close together count as one.** With `max_bridge_steps: 240`, 1.5 mm tacks of 172 steps at
  508 and 692 end the weld with `groove_lost`, though README.md's advice about the longest tack was
  followed. I saw it with gaps of up to 12 steps.
- **Ripple can pass for a groove at a high sample rate too,** if the swing is very short. With
  `sample_hz: 20_000`, `swing_ms: 20` and `min_steps_per_swing: 0`, flat plate had one or two good steps
  in 3 welds of 200. They ended as incomplete.
- **These each give a complete seam with unwelded steps:**
  - `target_mv: 13_500`: 9,486 steps. At 10,000: 27,447.
  - `max_bridge_steps: 240`, a voltage reading that freezes at step 35,770, and the arc out at 35,790:
    211 steps, since a reading that never changes passes for a bridge.
  - A wire that jams at step 100: 35,901 steps.
