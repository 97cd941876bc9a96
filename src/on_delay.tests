test "a break starts the delay again" {
  var delay = OnDelay.new(2), passed = List<Bool>()
  for condition in [true, true, false, true, true, true, true, false] {
    passed.push(delay.has_held(condition))
  }

  expect passed == [false, false, false, false, false, true, true, false]
}
