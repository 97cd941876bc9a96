// Welds a seam that starts off center on a tack, with each of 55 lengths of tack.

import seamweld { Settings }
import seamweld/simulator { Tack, Tank }
import ./support/trial { Trial }

fn main() -> u8 {
  for length_steps in 118..=172 {
    tacks = [Tack { first_step: 0, length_steps, fill_mm: 1.5 }]
    tank = Tank { misalignment_mm: 0.8, tacks, bead_fill_mm: 2.0 }
    trial = Trial.run(tank, Settings { max_bridge_steps: 240 })
    if not trial.is_sound() {
      Console.print("With a tack of {length_steps} steps, the weld was {trial}.")
      return 1
    }
  }

  0
}
