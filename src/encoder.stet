// Follows the tank's encoder across its zero.

import ./outcome { Fault }
import ./settings { Settings, max_steps_per_turn }

// A weld starts within the first turn and is over by the third, so a tank that gets this far in
// either direction is out of control.
const runaway_turns = 4
const max_position = runaway_turns * max_steps_per_turn

// An encoder step that counts on past a whole turn, and below zero. Its remainder by steps_per_turn
// is what the encoder read there.
pub type Position = Int where -max_position <= it <= max_position

// Whether the tank can be at this position, if its encoder reads `step` a sample after `previous`.
pub spec fn can_be_at(position: Int, step: i32, previous: Position?, settings: Settings) -> Bool {
  if position.floor_mod(settings.steps_per_turn) != step { return false }
  before = previous else return position == step
  (position - before).abs() <= settings.max_steps_per_sample
}

// The position that an encoder reading stands for, given the one at the sample before.
pub fn locate(step: i32, previous: Position?, settings: Settings) -> Position fails Fault {
  proved require settings.error() is none
  claim if succeeds { can_be_at(result, step, previous, settings) }

  // No other position fits, and none that fits is refused unless the tank has run away.
  claim every position: Position {
    if can_be_at(position, step, previous, settings)
        and position.abs() <= runaway_turns * settings.steps_per_turn {
      succeeds and result == position
    }
  }

  turn = settings.steps_per_turn
  if not (0 <= step < turn) { fail :encoder_out_of_range }
  before = previous else return Position(step)

  // The tank is taken to have gone the shorter way around.
  ahead = (Int(step) - before).floor_mod(turn)
  moved = if 2 * ahead > turn { ahead - turn } else { ahead }

  // Nothing is known about the steps that were skipped, so they can't be welded over blindly.
  if moved.abs() > settings.max_steps_per_sample { fail :encoder_jumped }
  if (before + moved).abs() > runaway_turns * turn { fail :tank_ran_away }
  before + moved
}
