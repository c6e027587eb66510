// A pool of open water from (10, 10) to (29, 29), with rock in these cells.
fn pool(rocks: [Cell]) -> Cave {
  var cave = Cave()
  for y in 10..30 {
    for x in 10..30 { cave.set_rock(Cell { x, y }, rocks.has(Cell { x, y })) }
  }

  cave
}

const start = Cell { x: 20, y: 20 }
const next_door = Cell { x: 21, y: 20 }

test "a fish senses four cells away, and no further" {
  (near, far) = (Cell { x: 24, y: 20 }, Cell { x: 24, y: 21 })
  var fish = Fish(start.middle()), tally = Tally()
  news = fish.sense(pool([near, far]), edit tally)
  expect fish.memory.recall(near) == :rock
  expect fish.memory.recall(far) == :unknown
  expect news == News { has_new_wall: true }
  expect fish.sense(pool([near, far]), edit tally) == News {}
}

test "a rock that's gone blocks a fish until the fish senses again" {
  var fish = Fish(start.middle()), tally = Tally()
  _ = fish.sense(pool([next_door]), edit tally)
  expect not fish.swim(pool([]), 200, 0)

  expect fish.sense(pool([]), edit tally) == News { changed: [next_door], has_gap: true }
  expect fish.swim(pool([]), 200, 0)
  expect fish.at.cell() == next_door
}

test "a rock that a fish doesn't know of still blocks it" {
  var fish = Fish(start.middle())
  expect not fish.swim(pool([next_door]), 200, 0)
  expect fish.swim(pool([next_door]), -200, 200)
}

test "a fish can't slip between two rocks that touch at a corner" {
  var fish = Fish(start.middle())
  expect not fish.swim(pool([next_door, Cell { x: 20, y: 21 }]), 200, 200)
}
