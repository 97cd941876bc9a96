// Welds a tack about level with the plate, at each of sixty places where the seam rises.

import seamweld/simulator { Tack, Tank }
import ./support/sound { is_welded_soundly }

fn main() -> u8 {
  for first_step in 200..260 {
    tacks = [Tack { first_step, length_steps: 172, fill_mm: 2.55 }]
    if not is_welded_soundly(Tank { tacks, bead_fill_mm: 1.5 }) { return 1 }
  }

  0
}
