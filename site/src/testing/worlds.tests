// Lets time pass in a world that has no hand and no unrest, and looks at its cave.
import shading { Vec2 }
import ../life/space
import ../life/world { World }
import ../rules/cave { Cave }
import ../rules/grid { Cell }
import ../rules/habitat { Habitat }

pub fn steps_in(time: Duration) -> Int { time.ms() * 60 / 1000 }

pub fn run(edit world: World, time: Duration) {
  for _ in 0..steps_in(time) { world.step() }
}

pub fn let_sink(edit world: World) {
  while world.boulders.any(stone => stone.is_sinking()) { world.step() }
}

pub fn is_rock(world: World, at: Vec2) -> Bool {
  world.habitat.cave.is_rock(space.nearest_cell(at))
}

pub fn water_in(world: World) -> Int { world.habitat.cave.solid.count(cell => cell == 0) }

pub fn rock_votes(habitat: Habitat, cells: [Cell]) -> Int {
  cells.sum(cell => Int(habitat.tally.rock_votes(cell)))
}

// Fills in all the water that's joined to a cell, and returns how many cells that was.
pub fn fill_in(edit cave: Cave, start: Cell) -> ignorable Int {
  var waiting: List<Cell> = [start], count = 0
  while waiting.pop() is some(cell) {
    if cave.is_rock(cell) { continue }
    cave.set_rock(cell, true)
    count += 1
    for (dx, dy) in [(1, 0), (-1, 0), (0, 1), (0, -1)] {
      if cell.offset(dx, dy) is some(next) { waiting.push(next) }
    }
  }

  count
}

// The size of the smallest body of water that has a fish in it. This checks life/escape.stet, so
// it shares no code with that.
pub fn least_room(habitat: Habitat) -> Int {
  var cave = copy habitat.cave, least = grid.cell_count
  for fish in habitat.fish {
    if not cave.is_rock(fish.at.cell()) { least = min(least, fill_in(edit cave, fish.at.cell())) }
  }

  least
}

pub fn fish_within(habitat: Habitat, distance: F32, at: Vec2) -> Int {
  habitat.fish.count(one => (space.position(one.at) - at).length() < distance)
}
