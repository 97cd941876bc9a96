fn swings(samples: SwingSamples, count: Size) -> List<(Zone, Int)> {
  var weave = Weave.new(samples), path = List<(Zone, Int)>()
  for _ in 0..samples * count {
    path.push((weave.zone(), weave.offset(2000)))
    weave.advance()
  }

  path
}

test "the torch dwells at each end" {
  expect swings(256, 1).chunks(16).map(points => points[0].1 / 1000)
    == [0, 1, 2, 2, 2, 2, 2, 1, 0, -1, -2, -2, -2, -2, -2, -1]
}

test "each end gets a quarter of the samples, all at the full amplitude" {
  samples = each(200, 201, 204, 256, 2500)
  for swing in swings(samples, 3).chunks(samples) {
    for (zone, offset) in [(Zone.left, -2000), (Zone.right, 2000)] {
      expect (4 * swing.count(point => point.0 == zone) - samples).abs() <= 4
      expect swing.all(point => point.0 != zone or point.1 == offset)
    }
  }
}
