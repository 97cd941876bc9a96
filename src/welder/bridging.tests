// These feed a welder whole swings, each with an exact voltage in each zone.

import ../record { Pass }

const bridging = Settings { max_bridge_steps: 240 }

// The millivolts in each zone of a swing.
data Shape { left: i32, middle: i32, right: i32 }

fn flat(mv: i32) -> Shape { Shape { left: mv, middle: mv, right: mv } }

const groove = Shape { left: 11_750, middle: 12_250, right: 11_750 }
const tack = flat(11_250)
const lopsided = Shape { left: 11_500, middle: 12_000, right: 12_500 }
const shallow = Shape { left: 10_750, middle: 11_250, right: 10_750 }

// Gives the welder one swing, and checks that the weave, the wire and the tank go on to its end.
fn Welder.swing(edit self, shape: Shape, steps: Int = 15) {
  start = @position else 0
  samples = @pass.filter.samples
  for sample in 1..=samples {
    expect @phase == :welding

    // The median lags by a sample, so the voltage leads by one, and the swing measures as its
    // shape.
    var ahead = copy @pass.weave
    ahead.advance()
    in_zone = match ahead.zone() {
      :left => shape.left
      :middle => shape.middle
      :right => shape.right
    }

    // The median drops a low and a high spike, and they keep this swing out of the next one's mean.
    arc_mv: i32 = match samples - sample {
      1 => 6000
      0 => 29_000
      else => in_zone
    }

    _ = @step(@at(start + steps * sample / samples, Reading { ..burning, arc_mv }))
  }
}

fn Welder.swings(edit self, count: Int, shape: Shape) {
  for _ in 0..count { @swing(shape) }
}

// A welder whose first pass is good from 1 up to 150.
fn under_way(settings: Settings = bridging) -> Welder {
  var welder = Welder.new(settings)
  welder.run_to(:welding)
  welder.swings(10, groove)
  welder
}

fn first_pass(to: Position, interruption: Interruption? = none) -> List<Pass> {
  [Pass { struck_at: 0, good: Interval { from: 1, to }, interruption }]
}

// Lets the tank creep to this position between backing up and the first swing.
fn Welder.creep_to(edit self, end: Int) {
  @run_to(:settling)
  for position in (@position else 0)..=end { _ = @step(@at(position, burning)) }
  @run_to(:welding)
}

fn Welder.bridged_sectors(self) -> List<Int> {
  List
    .filled_by(@record.sectors.size, at => at)
    .filter(at => @record.sectors[at]?.is_bridged == true)
}

// Crossing a fill

test "a bridge holds the torch, and isn't good until a good swing follows" {
  var welder = under_way()
  center = welder.center
  for _ in 0..16 {
    welder.swing(tack)
    expect welder.center == center and welder.record.passes() == first_pass(150)
  }

  welder.swing(groove)
  expect welder.phase == :welding and welder.record.passes() == first_pass(405)
}

test "the good swing that ends a bridge is recorded, and only the next one steers" {
  rightward = Shape { left: 11_550, middle: 12_250, right: 11_950 }
  var welder = under_way()
  center = welder.center
  welder.swing(each(tack, lopsided))
  welder.swing(rightward)
  expect welder.center == center and welder.record.passes() == first_pass(180)

  welder.swing(rightward)
  expect welder.center == Slides { ..center, cross_um: center.cross_um + 200 }
}

test "one new step too many ends the weld, with no restart" {
  var welder = under_way()
  welder.swings(15, tack)
  welder.swing(tack, steps: 16)
  expect welder.phase == :postflow and welder.fault == :groove_lost
  expect welder.record.passes() == first_pass(150)
}

test "each bridge has the whole limit" {
  var welder = under_way()
  for _ in 0..2 {
    welder.swings(16, tack)
    welder.swing(groove)
  }

  expect welder.record.passes() == first_pass(660)
}

test "a bridge ends where its latest swing did, if the tank rolls back" {
  var welder = under_way(Settings { ..bridging, min_steps_per_swing: 0 })
  welder.swing(tack)
  welder.swing(tack, steps: -10)
  welder.swing(groove, steps: -2)
  expect welder.record.passes() == first_pass(155)
}

// Which swings are blind

test "a flat swing is only blind within the limits of its mean" {
  var within = under_way(), beyond = under_way()
  within.swing(flat(each(10_100, 12_800)))
  expect within.phase == :welding and within.record.passes() == first_pass(150)
  beyond.swing(flat(each(10_099, 12_801)))
  expect beyond.record.passes() == first_pass(150, :no_groove)
}

test "a swing at the wrong pace isn't blind, and drops the bridge" {
  cases: [(Int, Interruption)] = [(6, :tank_too_slow), (31, :tank_too_fast)]
  (steps, interruption) = cases[each(0..2)]
  var welder = under_way()
  welder.swings(7, tack)
  center = welder.center
  welder.swing(tack, steps)
  expect welder.record.passes() == first_pass(150, interruption) and welder.center != center
}

test "one swing on an edge doesn't steer, and is recorded with the good one after it" {
  var welder = under_way()
  center = welder.center
  welder.swing(each(lopsided, shallow))
  expect welder.center == center and welder.record.passes() == first_pass(150)
  welder.swing(groove)
  expect welder.record.passes() == first_pass(180)
}

test "a tack may have an edge at each end" {
  var welder = under_way()
  for shape in [lopsided, tack, shallow, groove] { welder.swing(shape) }
  expect welder.record.passes() == first_pass(210)
}

test "a second swing like an edge steers, and interrupts the pass" {
  cases: [(Shape, Interruption)] = [(lopsided, :off_center), (shallow, :wrong_height)]
  (shape, interruption) = cases[each(0..2)]
  var welder = under_way()
  center = welder.center
  welder.swing(each(lopsided, shallow))
  welder.swing(shape)
  expect welder.center != center and welder.record.passes() == first_pass(150, interruption)
}

test "a groove that's too deep steers and interrupts, even where an edge may be" {
  var welder = under_way()
  welder.swings(each(0, 3), tack)
  center = welder.center
  welder.swing(Shape { left: 11_500, middle: 12_401, right: 11_700 })
  expect welder.center != center and welder.record.passes() == first_pass(150, :groove_too_deep)
}

// The start of a pass

test "a pass may begin with a bridge that's longer than its overlap" {
  var welder = Welder.new(bridging)
  welder.run_to(:welding)
  welder.swings(16, tack)
  expect welder.record.covered is none
  welder.swing(groove)
  expect welder.record.passes() == first_pass(255)
}

test "a bad swing at the start of a pass drops the bridge before it, and no edge follows it" {
  var welder = Welder.new(bridging)
  welder.run_to(:welding)
  for shape in [tack, flat(9999), lopsided, groove] { welder.swing(shape) }
  expect welder.record.passes() == [Pass { struck_at: 0, good: Interval { from: 46, to: 60 } }]
}

test "a restart has neither the last pass's bridge nor its last swing" {
  var welder = under_way()
  welder.swings(3, tack)
  _ = welder.put_out()
  welder.run_to(:welding)
  center = welder.center
  welder.swing(lopsided)
  expect welder.center != center

  welder.swing(groove)
  expect welder.record.passes()
    == first_pass(150, :arc_out) + [Pass { struck_at: 30, good: Interval { from: 46, to: 60 } }]
}

test "a restart's steps over the good weld aren't new, and those of a dropped bridge are" {
  var welder = under_way()
  welder.swings(3, tack)
  _ = welder.put_out()
  welder.run_to(:welding)
  welder.swings(8 + 16, tack)
  expect welder.phase == :welding and welder.position == 150 + 240
  welder.swing(tack)
  expect welder.fault == :groove_lost and welder.record.covered == Interval { from: 1, to: 150 }
}

// A welder whose first pass was good up to 301, and whose second is about to swing from `start`.
fn restarted_from(start: Int, settings: Settings = bridging) -> Welder {
  var welder = under_way(Settings { ..settings, lift_um: each(0, 3000) })
  welder.swings(9, groove)
  welder.swing(groove, steps: 16)
  _ = welder.put_out()
  welder.creep_to(start)
  welder
}

test "a restart's bridge may begin in the last step of the good weld" {
  var welder = restarted_from(300)
  welder.swing(tack)
  expect welder.phase == :welding and welder.record.covered?.to == 301
  welder.swing(groove)
  expect welder.record.covered == Interval { from: 1, to: 330 }
  expect welder.record.passes()[1] == Pass { struck_at: 181, good: Interval { from: 301, to: 330 } }
}

test "a bridge that would leave a gap is interrupted at its first swing, which doesn't steer" {
  var welder = restarted_from(each(301, 302, 400))
  center = welder.center
  welder.swing(tack)
  expect welder.phase == :cooling and welder.center == center
  expect welder.record.covered == Interval { from: 1, to: 301 }
  expect welder.record.passes()
    == first_pass(301, :arc_out) + [Pass { struck_at: 181, interruption: :missed_overlap }]

  welder.run_to(:welding)
  expect welder.position == 181
}

test "a swing that would leave a gap is restarted, even if it has too many new steps" {
  var welder = restarted_from(301, Settings { ..bridging, max_bridge_steps: 14 })
  welder.swing(tack)
  expect welder.phase == :cooling and welder.record.latest_pass().interruption == :missed_overlap
}

// Closing the seam

// The seam is closed once the good weld reaches 1,321.
const short_seam = Settings { sample_hz: 400, steps_per_turn: 1200, max_bridge_steps: 120 }

fn welded_to(end: Int, settings: Settings = short_seam) -> Welder {
  var welder = under_way(settings)
  welder.swings((end - 150) / 15, groove)
  expect welder.position == end
  welder
}

test "a bridge closes the seam over its own bead, as soon as it reaches the end of the overlap" {
  var welder = welded_to(1200)
  welder.swings(8, tack)
  expect welder.record.passes() == first_pass(1200)
  welder.swing(tack)
  expect welder.phase == :burning_back and welder.record.passes() == first_pass(1335)
  expect welder.bridged_sectors() == List.filled_by(41, at => at)

  welder.run_to(:finished)
  expect welder.outcome() == :complete
}

test "a bridge that closes the seam may have every new step that's allowed" {
  var welder = welded_to(1065)
  welder.swing(groove, steps: 16)
  welder.swings(16, tack)
  expect welder.phase == :burning_back and welder.record.passes() == first_pass(1321)
}

test "too many new steps end the weld, even on the swing that would close the seam" {
  var welder = under_way(Settings { ..short_seam, max_bridge_steps: 20, overlap_steps: 5 })
  welder.swings(68, groove)
  welder.swing(tack)
  welder.swing(tack, steps: 30)
  expect welder.fault == :groove_lost and welder.record.passes() == first_pass(1170)
}

test "a bridge doesn't close the seam until it's past every crater" {
  var welder = welded_to(1200)
  welder.swings(8, tack)
  for position in 1320..=1335 {
    _ = welder.step(welder.at(position, Reading { ..burning, arc_mv: 11_250 }))
  }

  _ = welder.put_out()
  welder.run_to(:welding)
  welder.swings(17, tack)
  expect welder.position == 1335 and welder.record.covered?.to == 1200
  welder.swing(tack)
  expect welder.phase == :burning_back
  expect welder.record.passes()[1].good == Interval { from: 1081, to: 1350 }
}

test "a bridge that would leave a gap doesn't close the seam" {
  // The tank needs longer than usual to creep so far.
  var welder = welded_to(1200, Settings { ..short_seam, settle_ms: 1000 })
  _ = welder.put_out()
  welder.creep_to(each(1200, 1320))
  welder.swing(tack)
  expect welder.phase == :cooling and welder.record.covered?.to == 1200
}

// Early restarts

// A welder whose first pass was good from 1 up to 30, and whose second has begun to swing from -90.
fn restarted_early() -> Welder {
  var welder = Welder.new(short_seam)
  welder.run_to(:welding)
  welder.swings(2, groove)
  _ = welder.put_out()
  welder.run_to(:welding)
  expect welder.position == -90
  welder
}

// The good weld begins at -89, which is 1,111 a turn later.
test "a turn later, an early restart's good weld isn't new" {
  var welder = restarted_early()
  welder.swings(71, groove)
  extra_steps = each(0, 1)
  welder.swing(groove, steps: 16 - extra_steps)
  expect welder.position == 991 - extra_steps
  while welder.phase == :welding { welder.swing(tack) }

  expect welder.record.covered?.from == 1
  if extra_steps == 0 {
    expect welder.phase == :burning_back and welder.record.covered?.to == 1321
  } else {
    expect welder.fault == :groove_lost
  }
}

test "an early restart's good weld is new unless it meets the stretch that's covered" {
  var welder = restarted_early()
  gap = each(0, 1)
  welder.swings(5, groove)
  welder.swing(groove, steps: 16 - gap)
  _ = welder.put_out()
  welder.run_to(:welding)
  expect welder.record.passes()[1].good == Interval { from: -89, to: 1 - gap }

  // Of the steps from -90 up to 135, either 106 or 196 are new.
  for _ in 0..15 {
    if welder.phase == :welding { welder.swing(tack) }
  }

  expect welder.fault == if gap == 0 { none } else { Fault.groove_lost }
}

// The sectors

// Each sector is 100 steps, and the bridge is from 165 up to 300.
test "each sector of a recorded bridge is marked, and has the whole bridge's range" {
  var welder = under_way()
  first_center = welder.record.sectors[1]?.center else panic("sector 1 should have good weld")
  welder.swing(Shape { left: 12_150, middle: 12_650, right: 12_150 })
  held = welder.center
  expect held != first_center

  welder.swing(flat(10_500))
  welder.swings(7, tack)
  welder.swing(flat(12_700))
  expect welder.bridged_sectors() == [] and welder.record.sectors[2] is none

  welder.swing(groove)
  marked = Sector { low_mv: 10_500, high_mv: 12_700, center: held, is_bridged: true }
  expect welder.bridged_sectors() == [1, 2]
  expect welder.record.sectors[1..3] == [Sector { ..marked, center: first_center }, marked]
}

test "a dropped bridge leaves nothing in the sectors" {
  var welder = under_way()
  before = welder.record.sectors
  welder.swings(8, tack)
  welder.swing(flat(9999))
  expect welder.record.sectors == before
}

test "a bridge within one step is marked once that step is good" {
  coarse = Settings { ..bridging, min_steps_per_swing: 0, stall_ms: 5000, sector_count: 36_000 }
  var welder = under_way(coarse)
  welder.swing(tack, steps: 0)
  welder.swing(groove, steps: 0)
  expect welder.bridged_sectors() == []
  welder.swing(groove)
  expect welder.bridged_sectors() == [150]
}
