fn swing(arc_mv: Millivolts, cross_um: i16 = 0) -> Sector {
  Sector { low_mv: arc_mv, high_mv: arc_mv, center: Slides { cross_um } }
}

fn touched(count: Size, steps_per_turn: Steps, from: Position, to: Position) -> List<Int> {
  var sectors = List<Sector?>.filled(count, none)
  merge(edit sectors, steps_per_turn, from, to, swing(12_000))
  List.filled_by(count, at => at).filter(at => sectors[at] is not none)
}

test touched {
  4, 100, 25, 50   => [1]
  4, 100, 24, 51   => [0, 1, 2]
  4, 100, 30, 30   => []
  4, 100, 99, 101  => [0, 3]
  4, 100, -26, -25 => [2]
  8, 3, 1, 2       => [2, 3, 4, 5]
}

test "a sector keeps the range of its voltages, and the first center" {
  var sectors: List<Sector?> = [none]
  for measured in [swing(11_900, 1), swing(12_200, 2), swing(12_000, 3)] {
    merge(edit sectors, 100, 0, 5, measured)
  }

  expect sectors[0] == Sector { low_mv: 11_900, high_mv: 12_200, center: Slides { cross_um: 1 } }
}

test "a sector that's bridged stays so" {
  blind = Sector { ..swing(11_250), is_bridged: true }
  expect combined(blind, swing(12_000)).is_bridged and combined(swing(12_000), blind).is_bridged
  expect not combined(swing(12_000), swing(12_000)).is_bridged
}
