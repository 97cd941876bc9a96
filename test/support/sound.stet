// What the scripts that weld many full-size tanks share.

import seamweld { Head, Settings }
import seamweld/simulator { SimulatedHead, Tank }

// Welds a tank with bridging on, and returns whether the seam is complete and the simulator agrees
// that every step was welded. If not, it prints why.
pub fn is_welded_soundly(tank: Tank) -> Bool {
  settings = Settings { max_bridge_steps: 240 }
  var head = SimulatedHead.new(tank, settings.sample_hz)
  report = with Head = edit head { seamweld.weld(settings) }

  var unwelded = 0
  for step in 0..tank.steps_per_turn { unwelded += Int(not head.is_welded(step)) }
  if report.outcome == :complete and unwelded == 0 { return true }

  Console.print("{report.outcome} with {unwelded} steps unwelded, on {tank}")
  false
}
