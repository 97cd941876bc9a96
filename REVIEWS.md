# Reviews

## 2027-01-09, of 926a1f1
I ran README.md's example from another project, and the demo. Then I compared the record with the
simulator's own account on:
- flat plate, at every `sample_hz` from 400 to 1,999, with 60 seeds each.
- 6,000 full-size tanks with random tacks, fills, misalignments and mishaps, most of the tacks and
  mishaps being placed near each other or near the start of the seam.
- 6,000 welds with random timings, lifts, sector counts and encoders from 60 to 100,003 steps. These
  recorded no unwelded step, and had a sector exactly where there was good weld.
- the gaps that README.md and NOTES.md name.

I saw no panic in the driver, and nothing wrong with the gas or the lift. Below, whatever isn't named
has its default, and the simulator's seed is 0.

### Bugs
**1. At 448 and 452 samples a second, flat plate is recorded as good weld about once in 23 welds.**
- Input: `Settings { sample_hz: 452 }` and `Tank { groove_depth_mm: 0.0 }`, with seed 8.
- Right answer: no good step, or the rate is refused (rule 4). README.md says that a least rate of 400
  suits the simulator's ripple, and that flat plate passes in about one weld in 15,000.
- What it did: steps 1 to 12 are good, though `is_welded` is false. With `max_bridge_steps: 240` and
  seed 34, steps 1 to 127 are good. These welds do end as incomplete.
- Of seeds 0 to 1,999, 94 had good steps at 448 Hz, and 83 at 452 Hz. So did 1 at 447, 2 at 896 and
  1 at 904, which is three times the ripple's frequency. None did at 400, 440, 450, 460 or 500.

**2. A tack that's within `max_fill_mv` leaves a seam complete with unwelded steps.**
- Input: `Settings { max_bridge_steps: 240 }`, and a tank with `bead_fill_mm: 1.5` and one
  `Tack { first_step: 17_850, length_steps: 172, fill_mm: 2.55 }`. That's the example's length of tack,
  standing 0.05 mm above the plate. It lowers the voltage by 1,800 mV, and README.md allows 2,000.
- Right answer: each good step was welded (rule 4), or the seam is incomplete.
- What it did: complete in one pass, though `is_welded` is false for steps 18,011 to 18,021.
- The miss is narrow, but not rare: it happens with the tack at 37 of the 60 places from 200 to 259.
  I didn't see it with a fill of 2.5 mm or less.

**3. Restarts can undo each other's steering, until none is left.**
- Input: `Settings { max_bridge_steps: 240 }`, and a tank with `misalignment_mm: 0.8`,
  `bead_fill_mm: 2.0` and one `Tack { first_step: 0, length_steps: 120, fill_mm: 1.5 }`. There's no
  mishap, and it keeps to every limit in README.md.
- Right answer: a complete seam. It takes two passes if the tack is 124 steps long, or the bead 1.5 mm.
- What it did: `out_of_restarts(off_center)` after nine overlapping passes, with the good weld ending at
  step 416. Each restart moves the torch about 370 um away from the seam, and then 400 um back.
  With `max_restarts: 40`, it uses up all of those in the same way.
- It happens with 13 of the 55 lengths of tack from 118 to 172.

### For the owner to decide
These follow the rules as they're written, but could hurt a user. The first four aren't in README.md's
limits.
- **An early restart can doom the weld at its very end.** With `max_bridge_steps: 240`, a 1.5 mm bead and
  a 1.5 mm tack of 172 steps at 35,750, the arc goes out at step 30. The restart's good weld begins at
  -91, but `covered` begins at 1, so those steps count as new a turn later. The weld ends with
  `groove_lost` at 99%, and can't be resumed. With no mishap it's complete. README.md's advice on
  `max_bridge_steps` was followed.
- **A short `settle_ms` lets ignition steer** (rule 2), and is accepted. On a perfect tank, 0 moves the
  torch 194 um sideways and 369 um down in the first swing, and 50 moves it 82 um down.
- **With a coarse encoder, a blind sector can go unmarked.** With 360 steps a turn and a tack on steps 90
  and 91, the seam is complete and only sector 90 has `is_bridged`, since a bridge leaves out the step
  that it ends in.
- **A tank that ignores the stop for the burnback goes unnoticed.** The arc travels 9 steps past the end
  of the good weld with no wire, and the seam is complete.
- **A lift can all but vanish, with no sign in the record** (NOTES.md's open question). With `lift_um:
  3000`, `height_travel_um: 3100` and a short circuit of 300 ms at step 4,500, the torch rises 98 um, and
  the tank then backs up.
- **A flow sensor that sticks high in mid-weld** keeps the arc on through a gas cut, until the simulator
  panics.
- **A long overlap strikes into the tank again and again.** With `overlap_steps: 3000` and the arc out at
  9,000, all eight restarts are short circuits at step 5,994.
- **These each give a complete seam with unwelded steps:**
  - `ride_through_ms: 120`, and a short circuit of 100 ms at step 9,000: 3 steps.
  - `max_bridge_steps: 240`, and a tack of 6 steps at 9,000 that fills 3 mm: all 6.
  - `max_bridge_steps: 3600`, a 1.5 mm bead, no ovality, and a 1.5 mm tack of 3,000 steps at 16,500:
    187 steps.
- **A start 2.5 mm off center, on a 1.5 mm tack of 172 steps,** records 13 unwelded steps as good, with
  `max_bridge_steps: 240`.
