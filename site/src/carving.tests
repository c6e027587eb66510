// What's carved out of a boulder stays out, whatever is done with it afterward.
import shading { Vec2, vec2 }
import ./hand { Hand, Tool }
import ./life/space
import ./life/world { World }
import ./rules/grid { Cell }

fn run(edit world: World, seconds: Int) {
  for _ in 0..seconds * 60 { world.step() }
}

fn drag(edit world: World, tool: Tool, from: Vec2, to: Vec2) {
  var hand = Hand()
  hand.apply(:press(tool, from), edit world)
  hand.apply(:move(to), edit world)
  hand.apply(:release, edit world)
}

// The cells of the boulder that a press here would take, row by row.
fn cells_of(world: World, at: Vec2) -> List<Cell> {
  stone = world.boulders[world.find_stone(at) else panic("there's no boulder here")]
  space.cells_within(30, at).filter(cell => stone.has_cell(cell))
}

fn shifted(cells: [Cell], by: Vec2) -> List<Cell> {
  cells.map(cell => space.nearest_cell(space.center(cell) + by))
}

fn is_water(world: World, cells: [Cell]) -> Bool {
  cells.all(cell => not world.habitat.cave.is_rock(cell))
}

test "a boulder with a slot cut through it stays so when it's pressed, and moves as one" {
  set_time_limit(5m)
  var world = World(1)
  (grip, way) = (vec2(129, 98), vec2(25, 0))
  run(edit world, 20)
  whole = cells_of(world, grip)
  drag(edit world, :carve, vec2(136, 92), vec2(136, 118))
  pieces = cells_of(world, grip)
  expect whole.size == 256 and pieces.size == 76
  expect pieces.any(cell => cell.x < 136) and pieces.any(cell => cell.x > 136)

  drag(edit world, :stone, grip, grip)
  run(edit world, 5)
  expect cells_of(world, grip) == pieces

  drag(edit world, :stone, grip, grip + way)
  run(edit world, 5)
  expect cells_of(world, grip + way) == shifted(pieces, way) and is_water(world, whole)
  expect is_water(world, shifted(whole.filter(cell => not pieces.has(cell)), way))
}

test "a ring that's dropped on a crowd keeps its hollow, and has no fish in it" {
  set_time_limit(5m)
  var world = World(1)
  (grip, way) = (vec2(129, 98), vec2(-14, -74))
  run(edit world, 20)
  whole = cells_of(world, grip)
  drag(edit world, :carve, vec2(136, 105), vec2(136, 105))
  ring = cells_of(world, grip)
  hollow = shifted(whole.filter(cell => not ring.has(cell)), way)
  expect ring.size == 176 and hollow.size == 80
  expect world.habitat.fish.count(fish => hollow.has(fish.at.cell())) >= 5

  drag(edit world, :stone, grip, grip + way)
  run(edit world, 6)
  expect cells_of(world, grip + way) == shifted(ring, way) and is_water(world, hollow)
  expect not world.habitat.fish.any(fish => hollow.has(fish.at.cell()))
}
