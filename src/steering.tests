fn millivolts(left: Int, middle: Int, right: Int) -> Profile {
  Profile { left: left * 256, middle: middle * 256, right: right * 256 }
}

fn move_after(profile: Profile) -> (Int, Int) {
  next = steer(Slides {}, profile, Settings {})
  (next.cross_um, next.height_um)
}

test "the torch moves toward the higher end, and down when the mean is high" {
  expect move_after(millivolts(11_750, 12_250, 11_750)) == (0, 0)
  expect move_after(millivolts(11_650, 12_250, 11_850)) == (100, 0)
  expect move_after(millivolts(11_850, 12_250, 11_650)) == (-100, 0)
  expect move_after(millivolts(12_050, 12_550, 12_050)) == (0, -150)
  expect move_after(millivolts(11_450, 11_950, 11_450)) == (0, 150)
}

test "each slide has its own gain" {
  settings = Settings { cross_um_per_volt: 250, height_um_per_volt: 1000 }
  expect steer(Slides {}, millivolts(11_950, 12_550, 12_150), settings)
    == Slides { cross_um: 50, height_um: -300 }
}

test "one wild swing moves the torch only a little" {
  expect move_after(millivolts(6000, 29_000, 29_000)) == (400, -400)
}

test "the weave has to fit within the slides' travel" {
  rightward = millivolts(11_650, 12_250, 11_850)
  expect steer(Slides { cross_um: 22_900 }, rightward, Settings {}).cross_um == 23_000
  expect steer(Slides { cross_um: 22_901 }, rightward, Settings {}) fails :out_of_travel

  leftward = millivolts(11_850, 12_250, 11_650)
  expect steer(Slides { cross_um: -22_900 }, leftward, Settings {}).cross_um == -23_000
  expect steer(Slides { cross_um: -22_901 }, leftward, Settings {}) fails :out_of_travel

  downward = millivolts(12_050, 12_550, 12_050)
  expect steer(Slides { height_um: -24_850 }, downward, Settings {}).height_um == -25_000
  expect steer(Slides { height_um: -24_851 }, downward, Settings {}) fails :out_of_travel
}

test "a swing is good only if it's centered in a groove, at the right height" {
  expect flaw(millivolts(11_350, 12_250, 12_150), Settings {}) is none
  expect flaw(millivolts(11_349, 12_250, 12_150), Settings {}) == :off_center
  expect flaw(millivolts(12_150, 12_250, 11_349), Settings {}) == :off_center
  expect flaw(millivolts(12_000, 12_000, 12_000), Settings {}) == :no_groove
  expect flaw(millivolts(12_000, 12_149, 12_000), Settings {}) == :no_groove
  expect flaw(millivolts(12_000, 12_150, 12_000), Settings {}) is none
  expect flaw(millivolts(12_550, 13_050, 12_550), Settings {}) is none
  expect flaw(millivolts(12_551, 13_051, 12_551), Settings {}) == :wrong_height
  expect flaw(millivolts(10_949, 11_449, 10_949), Settings {}) == :wrong_height
}

test "a groove is only too deep in a swing that has no other flaw" {
  expect flaw(millivolts(11_600, 12_400, 11_600), Settings {}) is none
  expect flaw(millivolts(11_600, 12_401, 11_600), Settings {}) == :groove_too_deep
  expect flaw(millivolts(11_300, 12_401, 11_900), Settings {}) == :groove_too_deep
  expect flaw(millivolts(10_000, 11_000, 10_000), Settings {}) == :wrong_height
  expect flaw(millivolts(11_000, 12_500, 12_000), Settings {}) == :off_center
}

const bridging = Settings { max_bridge_steps: 240 }

fn looks_blind(profile: Profile, may_be_edge: Bool, settings: Settings = bridging) -> Bool {
  flaw(profile, settings) is some(found) and is_blind(found, profile, may_be_edge, settings)
}

test "a flat swing is blind if it's no lower than a fill, and no higher than a good swing" {
  cases: [(Int, Bool)] = [(10_099, false), (10_100, true), (12_800, true), (12_801, false)]
  (mv, is_expected) = cases[each(0..4)]
  expect looks_blind(millivolts(mv, mv, mv), each(false, true)) == is_expected
}

test "a swing that's off center or too low is only blind where an edge may be" {
  edge = each(millivolts(11_500, 12_000, 12_500), millivolts(10_500, 11_000, 10_500))
  expect looks_blind(edge, true) and not looks_blind(edge, false)
}

test "an edge has the same limits on its mean" {
  expect not looks_blind(millivolts(9599, 10_099, 10_599), true)
  expect not looks_blind(millivolts(12_551, 13_051, 12_551), true)
  expect not looks_blind(millivolts(10_500, 11_000, 10_500), true, Settings {
    ..bridging,
    max_fill_mv: 1249,
  })
}

test "a swing whose groove is too deep is never blind" {
  expect not looks_blind(millivolts(11_600, 12_401, 11_600), each(false, true))
}

test "with bridging off, no swing is blind" {
  profile = each(millivolts(12_000, 12_000, 12_000), millivolts(11_500, 12_000, 12_500))
  expect not looks_blind(profile, true, Settings {})
}
