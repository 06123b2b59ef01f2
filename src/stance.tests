test "each stance and change takes the room that the README's table gives" {
  sofa = Bulk { east_west: 2000, north_south: 900, height: 750 }
  found = Layer.all.map(layer => layer.bulk(sofa))
  expect found.map(bulk => (bulk.east_west, bulk.north_south, bulk.height)) == [
    (2000, 900, 750),
    (2000, 750, 900),
    (750, 900, 2000),
    (2000, 1172, 1172),
    (2137, 900, 2137),
    (2194, 750, 2194),
  ]
}

test "a diagonal is rounded up, unless it's whole" {
  expect diagonal(1, 1) == 2
  expect diagonal(3000, 4000) == 5000
  expect diagonal(100_000, 1) == 100_001
  expect diagonal(100_000, 100_000) == 141_422
}

test "only the change from the back turns the sofa on end" {
  expect Layer.back_and_end.angle_from(:end, 30_000) == 300_000
  expect Layer.back_and_end.angle_from(:back, 30_000) == 30_000
  expect each(Layer.end, Layer.upright_and_end).angle_from(:end, 30_000) == 30_000
}
