const bridging = Settings { max_bridge_steps: 240 }

fn millivolts(left: Int, middle: Int, right: Int) -> Profile {
  Profile { left: left * 256, middle: middle * 256, right: right * 256 }
}

const groove = millivolts(11_750, 12_250, 11_750)
const tack = millivolts(11_250, 11_250, 11_250)
const lopsided = millivolts(11_500, 12_000, 12_500)

test "a swing at the right pace is judged by its voltages" {
  advance = each(7, 30)
  expect judge(:measured(groove), advance, false, bridging) == :good(groove)
  expect judge(:measured(tack), advance, false, bridging) == :on_fill(tack)
  expect judge(:measured(lopsided), advance, true, bridging) == :on_edge(lopsided)
  expect judge(:measured(lopsided), advance, false, bridging) == :bad(lopsided, :off_center)
}

test "a swing at the wrong pace is bad, whatever its voltages" {
  profile = each(groove, tack, lopsided)
  expect judge(:measured(profile), 6, true, bridging) == :bad(profile, :tank_too_slow)
  expect judge(:measured(profile), 31, true, bridging) == :bad(profile, :tank_too_fast)
}

test "an unreadable swing is that, whatever its pace" {
  expect judge(:unreadable, each(6, 15, 31), true, bridging) == :unreadable
}
