test "a time is rounded up to whole sample periods" {
  expect Settings { sample_hz: 5000 }.periods(3) == 15
  expect Settings { sample_hz: 2500 }.periods(1) == 3
  expect Settings {}.periods(0) == 0
}

test "settings that contradict each other are named" {
  expect Settings {}.error() is none
  expect Settings { short_mv: 30_000 }.error() == :voltages_out_of_order
  expect Settings { target_mv: each(5000, 30_000) }.error() == :voltages_out_of_order
  expect Settings { overlap_steps: 18_001 }.error() == :overlap_too_long
  expect Settings { swing_ms: 3 }.error() == :swing_too_brief
  expect Settings { sample_hz: 398 }.error() == :swing_too_brief
  expect Settings { weave_um: 25_001, max_weave_um: 30_000 }.error() == :weave_too_wide
  expect Settings { weave_um: 2501 }.error() == :weave_too_wide
  expect Settings { weave_um: 0, min_groove_mv: 1 }.error() == :no_weave
  expect Settings { strike_timeout_ms: 3 }.error() == :strike_too_brief
  expect Settings { max_steps_per_sample: 18_000 }.error() == :encoder_too_coarse
  expect Settings { min_steps_per_swing: 31 }.error() == :speeds_out_of_order
  expect Settings { max_bridge_steps: 3601 }.error() == :bridge_too_long
  expect Settings { max_groove_mv: 149 }.error() == :grooves_out_of_order
}

test "settings that only just agree are accepted" {
  expect Settings { target_mv: each(5001, 29_999) }.error() is none
  expect Settings { overlap_steps: 18_000 }.error() is none
  expect Settings { sample_hz: 1000, swing_ms: 200 }.error() is none
  expect Settings { sample_hz: 400 }.error() is none
  expect Settings { weave_um: 25_000, max_weave_um: 30_000 }.error() is none
  expect Settings { weave_um: each(1, 2500) }.error() is none
  expect Settings { weave_um: 0, min_groove_mv: 0 }.error() is none
  expect Settings { strike_timeout_ms: 4 }.error() is none
  expect Settings { max_steps_per_sample: 17_999 }.error() is none
  expect Settings { min_steps_per_swing: 30 }.error() is none
  expect Settings { max_bridge_steps: 3600 }.error() is none
  expect Settings { max_groove_mv: 150 }.error() is none
}

test "a low sample rate is refused, however long the swing" {
  expect Settings { swing_ms: 1000, sample_hz: 400 }.error() is none
  expect Settings { swing_ms: 1000, sample_hz: each(298, 399) }.error() == :sampling_too_slow
  expect Settings { swing_ms: 600_000, sample_hz: 1 }.error() == :sampling_too_slow
}

test "any other reason to refuse comes before a low sample rate" {
  slow = Settings { swing_ms: 1000, sample_hz: 399 }
  expect Settings { ..slow, swing_ms: 400 }.error() == :swing_too_brief
  expect Settings { ..slow, min_steps_per_swing: 31 }.error() == :speeds_out_of_order
  expect Settings { ..slow, max_bridge_steps: 3601 }.error() == :bridge_too_long
  expect Settings { ..slow, max_groove_mv: 149 }.error() == :grooves_out_of_order
  expect Settings { ..slow, weave_um: 0 }.error() == :no_weave
}
