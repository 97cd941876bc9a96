import random
import ./steering { Slides }

const ten_steps = Settings { steps_per_turn: 10, sector_count: 10, max_restarts: 60 }

fn Record.add_swing(edit self, start: Position, end: Position) -> Bool {
  @add_good_weld(start, end, Sector { low_mv: 0, high_mv: 0, center: Slides {} })
}

fn Record.good_steps(self) -> List<Int> {
  List.filled_by(40, i => i - 20).filter(step => @is_good(step))
}

fn begun() -> Record {
  var record = Record.new(ten_steps)
  record.begin_pass(7)
  record
}

test "only whole steps are good, and they wrap past the encoder's zero" {
  var record = begun()
  expect record.add_swing(7, 7) and record.covered is none
  expect record.add_swing(7, 9) and record.good_steps() == [8]
  expect record.add_swing(9, 12) and record.good_steps() == [0, 1, 8, 9]
}

test "a swing that would leave a gap isn't added" {
  var record = begun()
  _ = record.add_swing(7, 12)
  expect record.would_leave_gap(13) and not record.would_leave_gap(12)
  expect not record.add_swing(13, 15)

  record.begin_pass(10)
  expect record.would_leave_gap(12) and not record.would_leave_gap(11)
  expect not record.add_swing(12, 15) and record.good_steps() == [0, 1, 8, 9]
  expect record.add_swing(11, 15) and record.covered == Interval { from: 8, to: 15 }
}

test "good weld behind the covered stretch is only joined if its own pass reaches that stretch" {
  var record = begun()
  _ = record.add_swing(7, 12)
  record.begin_pass(1)
  _ = record.add_swing(1, 7)
  expect record.joined_weld() == Interval { from: 8, to: 12 }

  record.begin_pass(4)
  _ = record.add_swing(4, 8)
  expect record.joined_weld() == Interval { from: 5, to: 12 }
  expect record.covered == Interval { from: 8, to: 12 }
}

test "the seam closes after a whole turn and the overlap" {
  var record = begun()
  _ = record.add_swing(7, 19)
  expect not record.is_closed(2)
  _ = record.add_swing(19, 20)
  expect record.is_closed(2)
}

test "a position's angle is measured from the encoder's zero" {
  expect [0, 3, 13, -1].map(position => begun().millidegrees(position))
    == [0, 108_000, 108_000, 324_000]
}

type Move = Int where -6 <= it <= 6
type Event = swing(Move) | restart(Move)
type Events = List<Event> where it.size <= 60

test "the record agrees with a mark for each step" (events: Events) {
  var record = Record.new(ten_steps), marks = [false; 10], at = 0, is_joined = false
  record.begin_pass(at)
  for event in events {
    match event {
      :restart(move) => {
        at += move
        record.begin_pass(at)
        is_joined = false
      }
      :swing(move) => {
        end = at + move.abs()
        if not record.add_swing(at, end) { break }
        for position in at + Int(not is_joined)..end { marks[position.floor_mod(10)] = true }
        is_joined = is_joined or end > at
        at = end
      }
    }

    expect record.good_steps() == List.filled_by(10, step => step).filter(step => marks[step])
    expect record.sectors.map(sector => sector is not none) == marks[..]
    if record.is_closed(1) { expect marks.all(mark => mark) }
  }
}

// Each sector is one step. A swing belongs to the steps that it finished, or if there are none, to
// the one that it ended in. The tank may stand still, or roll back.
test "a sector sums up every good swing in its good steps" (seed: u32) {
  var rng = random.new(seed), record = Record.new(ten_steps), at = 0
  var swings = List<List<Sector>>.filled(10, [])
  for _ in 0..3 {
    record.begin_pass(at)
    var in_pass = List<(Int, Sector)>()
    for _ in 0..rng.below(20) {
      start = at
      at += [-2, -1, 0, 0, 0, 1, 1, 3][rng.below(8)]
      arc_mv = rng.below(1000)
      swing = Sector { low_mv: arc_mv, high_mv: arc_mv, center: Slides {} }
      expect record.add_good_weld(start, at, swing)
      if record.latest_pass().good is none { continue }
      if at <= start { in_pass.push((at, swing)) }
      for position in start..at { in_pass.push((position, swing)) }
    }

    // The steps that a pass had only begun aren't its to report.
    if record.latest_pass().good is some(good) {
      for (position, swing) in in_pass {
        if good.from <= position < good.to { swings[position.floor_mod(10)].push(swing) }
      }
    }

    for step, sector in record.sectors {
      expect sector?.low_mv == swings[step].map(swing => swing.low_mv).min()
      expect sector?.high_mv == swings[step].map(swing => swing.high_mv).max()
    }

    at = (record.covered?.to else at) - 1 - rng.below(3)
  }
}
