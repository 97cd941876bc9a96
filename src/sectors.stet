// The weld's measurements by tank angle. The turn is cut into equal sectors from the encoder's
// zero.

import ./encoder { Position }
import ./settings { Millivolts, Steps, max_sectors }
import ./steering { Slides }

// The lowest and highest mean voltage of the good swings and the whole bridges in a sector, and the
// center of the first. It's bridged if the torch was blind in any of its recorded weld.
pub data Sector {
  low_mv: Millivolts,
  high_mv: Millivolts,
  center: Slides,
  is_bridged: Bool = false,
}

// Merges a measurement into each sector that holds part of the steps from `from` up to `to`.
pub fn merge(
  edit sectors: [Sector?],
  steps_per_turn: Steps,
  from: Position,
  to: Position,
  measured: Sector,
) {
  require 1 <= sectors.size <= max_sectors

  if to <= from { return }

  count = sectors.size
  for unwrapped in (from * count).floor_div(steps_per_turn)..(to * count).ceil_div(steps_per_turn) {
    at = unwrapped.floor_mod(count)
    sectors[at] = combined(sectors[at], measured)
  }
}

pub fn combined(so_far: Sector?, measured: Sector) -> Sector {
  earlier = so_far else return measured
  Sector {
    low_mv: min(earlier.low_mv, measured.low_mv),
    high_mv: max(earlier.high_mv, measured.high_mv),
    center: earlier.center,
    is_bridged: earlier.is_bridged or measured.is_bridged,
  }
}
