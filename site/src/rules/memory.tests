test "a cell is unknown until it's learned, and can be corrected" {
  var memory = Memory()
  cell = Cell { x: 17, y: 33 }
  expect memory.recall(cell) == :unknown
  memory.learn(cell, true)
  expect memory.recall(cell) == :rock
  expect memory.recall(Cell { x: 18, y: 33 }) == :unknown
  memory.learn(cell, false)
  expect memory.recall(cell) == :water
  expect memory.place_count() == 1
}

test "after a tour of the whole cave, just 144 places are remembered" {
  var memory = Memory()
  for top in 0..grid.rows by 5 {
    for x in 0..grid.columns {
      for y in top..top + 5 { memory.learn(Cell { x, y }, false) }
    }
  }

  var known = 0
  for y in 0..grid.rows {
    for x in 0..grid.columns {
      if memory.recall(Cell { x, y }) != :unknown { known += 1 }
    }
  }

  expect memory.place_count() == 144
  expect known == 144 * 25
}
