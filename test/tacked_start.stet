// Welds a seam that starts off center on a tack, with each of 55 lengths of tack.

import seamweld/simulator { Tack, Tank }
import ./support/sound { is_welded_soundly }

fn main() -> u8 {
  for length_steps in 118..=172 {
    tacks = [Tack { first_step: 0, length_steps, fill_mm: 1.5 }]
    if not is_welded_soundly(Tank { misalignment_mm: 0.8, tacks, bead_fill_mm: 2.0 }) { return 1 }
  }

  0
}
