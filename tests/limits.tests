// Whole welds beyond the limits in README.md, which show why it has them.

import random
import seamweld/simulator { Tack, Tank, has_bead }
import ../test/support/trial { Trial }
import ./tanks {
  any_mishaps, any_tacked_tank, gentle_tank, quick_bridging, short_bridging, short_tank,
}

// An off-center start and tall fills

test "beyond README.md's limits, each recorded step of a tacked tank still has a bead" (seed: u64) {
  var rng = random.new(seed)
  tank = any_tacked_tank(edit rng, max_fill_mm: 3.0, max_misalignment_mm: 4.0)
  trial = Trial.run(tank, quick_bridging, any_mishaps(edit rng), seed)
  expect trial.good_steps().all(step => has_bead(trial.head, step))
}

test "a fill's edge can make a torch that started off the seam look centered" {
  tacks = [Tack { first_step: 0, length_steps: 106, fill_mm: 1.5 }]
  trial = Trial.run(Tank { ..gentle_tank, misalignment_mm: 2.0, tacks }, quick_bridging)
  expect not trial.wrongly_good_steps().is_empty()
  expect trial.good_steps().all(step => has_bead(trial.head, step))
}

test "a tack that's too tall goes unnoticed in a small part of a swing" {
  tacks = [Tack { first_step: 569, length_steps: 6, fill_mm: 3.0 }]
  trial = Trial.run(Tank { ..gentle_tank, tacks }, quick_bridging)
  expect trial.wrongly_good_steps() == [569, 570, 571, 572, 573, 574]
  expect trial.good_steps().all(step => has_bead(trial.head, step))
}

test "a tack that stands above the plate can go unwelded in its first steps" {
  tacks = [Tack { first_step: 1555, length_steps: 172, fill_mm: 2.75 }]
  trial = Trial.run(Tank { ..short_tank, tacks }, short_bridging)
  expect trial.wrongly_good_steps() == [1555, 1556, 1557, 1558]
}

test "a short tack level with the plate can go unwelded at the end of a long bridge" {
  tacks = [
    Tack { first_step: 1060, length_steps: 200, fill_mm: 1.0 },
    Tack { first_step: 1257, length_steps: 3, fill_mm: 2.55 },
  ]
  trial = Trial.run(Tank { ..short_tank, tacks }, short_bridging)
  expect trial.wrongly_good_steps() == [1257, 1258, 1259]
}
