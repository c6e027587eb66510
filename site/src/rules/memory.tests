test "a cell is unknown until it's learned, and can be corrected" {
  var memory = Memory(), tally = Tally()
  cell = Cell { x: 17, y: 33 }
  expect memory.recall(cell) == :unknown
  memory.learn(cell, :rock, edit tally)
  expect memory.recall(cell) == :rock
  expect memory.recall(Cell { x: 18, y: 33 }) == :unknown
  memory.learn(cell, :water, edit tally)
  expect memory.recall(cell) == :water
  expect memory.place_count() == 1
  expect memory.tally() == tally
}

test "after a tour of the whole cave, just 144 places are remembered" {
  var memory = Memory(), tally = Tally()
  for top in 0..grid.rows by 5 {
    for x in 0..grid.columns {
      for y in top..top + 5 { memory.learn(Cell { x, y }, :water, edit tally) }
    }
  }

  var known = 0
  for y in 0..grid.rows {
    for x in 0..grid.columns {
      if memory.recall(Cell { x, y }) != :unknown { known += 1 }
    }
  }

  expect memory.place_count() == 144
  expect known == 144 * 25
  expect memory.tally() == tally
}

test "the tally has a vote from each fish, until that fish forgets the place" {
  var first = Memory(), second = Memory(), tally = Tally()
  cell = Cell { x: 2, y: 3 }
  first.learn(cell, :rock, edit tally)
  second.learn(cell, :rock, edit tally)
  second.learn(cell, :rock, edit tally)
  expect (tally.rock_votes(cell), tally.water_votes(cell)) == (2, 0)

  second.learn(cell, :water, edit tally)
  expect (tally.rock_votes(cell), tally.water_votes(cell)) == (1, 1)

  first.learn(Cell { x: 59, y: 0 }, :water, edit tally)
  expect first.recall(cell) == :rock
  first.learn(Cell { x: 60, y: 0 }, :water, edit tally)
  expect first.recall(cell) == :unknown
  expect (tally.rock_votes(cell), tally.water_votes(cell)) == (0, 1)
}
