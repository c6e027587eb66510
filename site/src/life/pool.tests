// A small round pool, for other tests to put fish in.
import shading { Vec2, vec2 }
import ../rules/cave { Cave }
import ../rules/grid { Cell }
import ../rules/habitat { Habitat }
import ./space

pub const middle: Vec2 = vec2(100, 100)
pub const radius: F32 = 24

pub fn dig() -> Habitat {
  var habitat = Habitat(Cave())
  for cell in space.cells_within(radius, middle) { habitat.carve(cell) }
  habitat
}

pub fn fish_within(habitat: Habitat, distance: F32, at: Vec2) -> Int {
  habitat.fish.count(one => (space.position(one.at) - at).length() < distance)
}

// How many cells of water are joined to a cell. It fills them in, so that each is counted once.
fn drain(edit cave: Cave, start: Cell) -> Int {
  var waiting: List<Cell> = [start], count = 0
  while waiting.pop() is some(cell) {
    if cave.is_rock(cell) { continue }
    cave.set_rock(cell, true)
    count += 1
    for (dx, dy) in [(1, 0), (-1, 0), (0, 1), (0, -1)] {
      if cell.offset(dx, dy) is some(next) { waiting.push(next) }
    }
  }

  count
}

// The size of the smallest body of water that has a fish in it.
pub fn least_room(habitat: Habitat) -> Int {
  var cave = copy habitat.cave, least = grid.cell_count
  for fish in habitat.fish {
    if not cave.is_rock(fish.at.cell()) { least = min(least, drain(edit cave, fish.at.cell())) }
  }

  least
}
