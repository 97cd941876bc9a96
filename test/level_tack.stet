// Welds a tack about level with the plate, at each of sixty places where the seam rises.

import seamweld { Settings }
import seamweld/simulator { Tack, Tank }
import ./support/trial { Trial }

fn main() -> u8 {
  for first_step in 200..260 {
    tacks = [Tack { first_step, length_steps: 172, fill_mm: 2.55 }]
    tank = Tank { tacks, bead_fill_mm: 1.5 }
    trial = Trial.run(tank, Settings { max_bridge_steps: 240 })
    if not trial.is_sound() {
      Console.print("With the tack at {first_step}, the weld was {trial}.")
      return 1
    }
  }

  0
}
