import ./rules/cave { Cave }

test "water counts as remembered only while it's both known and real" {
  var habitat = Habitat(Cave())
  for x in 10..30 { habitat.carve(Cell { x, y: 10 }) }
  _ = habitat.release(Cell { x: 10, y: 10 }.middle())
  expect percent_remembered(habitat) == 0

  // The fish feels 5 cells of the 20, and then one of those is filled in.
  _ = habitat.sense(0)
  expect percent_remembered(habitat) == 25
  _ = habitat.fill(Cell { x: 12, y: 10 })
  expect percent_remembered(habitat) == 21
}
