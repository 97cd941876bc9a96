fn states(voltages: [i32]) -> List<ArcState> {
  settings = Settings { sample_hz: 1000, recovery_ms: 1, ride_through_ms: 3 }
  var monitor = ArcMonitor.new(settings)
  for _ in 0..2 { _ = monitor.observe(12_000, settings) }
  voltages.map(arc_mv => monitor.observe(arc_mv, settings))
}

test "the thresholds themselves aren't trusted" {
  expect states([5001, 29_999]) == [:steady(5001), :steady(29_999)]
  expect states([each(-2_147_483_648, 0, 5000, 30_000, 2_147_483_647)]) == [:disturbed]
}

test "the recovery from a short circuit isn't trusted" {
  expect states([0, 18_000, 12_000]) == [:disturbed, :disturbed, :steady(12_000)]
}

test "a long disturbance loses the arc, and says how" {
  expect states([0, 0, 0, 0])[2..] == [:disturbed, :lost(:short_circuit)]
  expect states([5000, 5000, 5000, 5000])[3] == :lost(:short_circuit)
  expect states([0, 70_000, 70_000, 70_000])[2..] == [:disturbed, :lost(:open_circuit)]
}

test "an arc that keeps flickering is lost" {
  expect states([0, 12_000, 0, 12_000])[3] == :lost(:short_circuit)
}
