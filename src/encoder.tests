const coarse = Settings { steps_per_turn: 100, max_steps_per_sample: 2 }

test "the position counts on across zero, in both directions" {
  expect locate(99, none, coarse) == 99
  expect locate(1, 99, coarse) == 101
  expect locate(99, 101, coarse) == 99
  expect locate(98, 0, coarse) == -2
  expect locate(0, -1, coarse) == 0
}

test "a reading that can't be true is a fault" {
  expect locate(each(-1, 100), each(none, some(0)), coarse) fails :encoder_out_of_range
  expect locate(each(3, 50, 97), 0, coarse) fails :encoder_jumped
}

test "a tank that won't stop turning is a fault" {
  expect locate(0, 399, coarse) == 400
  expect locate(1, 400, coarse) fails :tank_ran_away
  expect locate(99, -400, coarse) fails :tank_ran_away
}
