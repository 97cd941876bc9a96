import ./steering { Slides }

type Nearby = Int where -30 <= it <= 30
type ShortTurn = Int where 1 <= it <= 20

test "the new steps are those that a count of each finds" (
  from: Nearby,
  to: Nearby,
  ends: (Nearby, Nearby)?,
  turn: ShortTurn,
) {
  joined = ends.map(((a, b)) => Interval { from: min(a, b), to: max(a, b) })
  var count = 0
  for step in from..to {
    is_old = joined is some(good) and [step, step - turn].any(at => good.from <= at < good.to)
    count += Int(not is_old)
  }

  measured = Sector { low_mv: 0, high_mv: 0, center: Slides {} }
  expect Bridge { from, to, measured }.new_steps(joined, turn) == count
}
