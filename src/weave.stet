// The torch's swing across the groove. It leaves the center to the right, dwells at each end for a
// quarter of the swing, and crosses between them at a steady speed.

import ./settings { Micrometers, SwingSamples }

pub type Zone = left | middle | right

// A whole swing is 2^64, so the angle wraps by itself and no sample needs a division.
pub type Weave { angle: u64, angle_per_sample: u64 }

// An eighth of a swing, in the top 24 bits of the angle.
const eighth = 1 << 21

pub fn Weave.new(samples: SwingSamples) -> Weave {
  Weave { angle: 0, angle_per_sample: u64.max_value() / u64(samples) + 1 }
}

pub spec fn Weave.is_at_start(self) -> Bool { @angle == 0 }

pub spec fn Weave.has_length(self, samples: Int) -> Bool {
  (Int(@angle_per_sample) - 1) * samples < 1 << 64 <= Int(@angle_per_sample) * samples
}

pub fn Weave.advance(edit self) { @angle = @angle +% @angle_per_sample }

pub fn Weave.zone(self) -> Zone {
  match @angle >> 61 {
    1 | 2 => :right
    5 | 6 => :left
    else => :middle
  }
}

// How far right of the center the torch is. The wave is a triangle with its peaks cut off.
pub fn Weave.offset(self, amplitude: Micrometers) -> Int {
  claim -amplitude <= result <= amplitude
  claim every samples: SwingSamples {
    if @has_length(samples) and @angle == @angle_per_sample {
      0 <= result * samples <= 8 * amplitude
    }
  }

  at = Int(@angle >> 40)
  triangle = if at < 2 * eighth { at } else { max(4 * eighth - at, at - 8 * eighth) }
  amplitude * triangle.clamp(-eighth, eighth) / eighth
}
