// The steps all happen in one corner of the cave, so that they run into each other.
type Near = Int where 0 <= it < 5

type Step =
  | release(Near, Near)
  | carve(Near, Near)
  | fill(Near, Near)
  | sense
  | swim(Stride, Stride)

fn open_corner() -> Habitat {
  var habitat = Habitat(Cave())
  for y in 0..5 {
    for x in 0..5 { habitat.carve(Cell { x, y }) }
  }

  habitat
}

test "rock can be put beside a fish, but not on it" {
  var habitat = open_corner()
  expect habitat.release(Cell { x: 2, y: 2 }.middle())
  expect not habitat.fill(Cell { x: 2, y: 2 })
  expect habitat.fill(Cell { x: 3, y: 2 })
  expect not habitat.release(Cell { x: 3, y: 2 }.middle())
}

test "no steps leave a fish in rock, or the tally wrong" (steps: List<Step>) {
  var habitat = open_corner()
  for step in steps {
    match step {
      :release(x, y) => _ = habitat.release(Cell { x, y }.middle())
      :carve(x, y) => habitat.carve(Cell { x, y })
      :fill(x, y) => _ = habitat.fill(Cell { x, y })
      :sense => for index in 0..habitat.fish.size { _ = habitat.sense(index) }
      :swim(dx, dy) => for index in 0..habitat.fish.size { _ = habitat.swim(index, dx, dy) }
    }

    expect habitat.fish.all(one => not habitat.cave.is_rock(one.at.cell()))
  }

  for y in 0..9 {
    for x in 0..9 {
      beliefs = habitat.fish.map(one => one.memory.recall(Cell { x, y }))
      expect habitat.tally.rock_votes(Cell { x, y }) == beliefs.count(belief => belief == :rock)
      expect habitat.tally.water_votes(Cell { x, y }) == beliefs.count(belief => belief == :water)
    }
  }
}
