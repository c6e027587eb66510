// What's carved out of a boulder stays out, whatever is done with it afterward.
import random { Rng }
import shading { Vec2, vec2 }
import ./hand { Hand }
import ./life/space
import ./life/unrest { Unrest }
import ./life/world { World }
import ./rules/grid { Cell }
import ./testing/games { apply, drag }
import ./testing/worlds { least_room, let_sink, run }

// The cells of the boulder that a press here would take, row by row.
fn cells_of(world: World, at: Vec2) -> List<Cell> {
  stone = world.boulders[world.find_stone(at) else panic("there's no boulder here")]
  space.cells_within(30, at).filter(cell => stone.has_cell(cell))
}

fn shifted(cells: [Cell], by: Vec2) -> List<Cell> {
  cells.map(cell => space.nearest_cell(space.center(cell) + by))
}

fn are_water(world: World, cells: [Cell]) -> Bool {
  cells.all(cell => not world.habitat.cave.is_rock(cell))
}

test "a boulder with a slot cut through it stays so when it's pressed, and moves as one" {
  set_time_limit(5m)
  var world = World(1)
  (grip, way) = (vec2(129, 98), vec2(25, 0))
  run(edit world, 20s)
  whole = cells_of(world, grip)
  apply(edit world, drag(:carve, vec2(136, 92), vec2(136, 118)))
  pieces = cells_of(world, grip)
  expect whole.size == 256 and pieces.size == 76
  expect pieces.any(cell => cell.x < 136) and pieces.any(cell => cell.x > 136)

  apply(edit world, drag(:stone, grip, grip))
  run(edit world, 5s)
  expect cells_of(world, grip) == pieces

  apply(edit world, drag(:stone, grip, grip + way))
  run(edit world, 5s)
  expect cells_of(world, grip + way) == shifted(pieces, way) and are_water(world, whole)
  expect are_water(world, shifted(whole.filter(cell => not pieces.has(cell)), way))
}

test "a ring that's dropped on a crowd keeps its hollow, and has no fish in it" {
  set_time_limit(5m)
  var world = World(1)
  (grip, way) = (vec2(129, 98), vec2(-14, -74))
  run(edit world, 20s)
  whole = cells_of(world, grip)
  apply(edit world, drag(:carve, vec2(136, 105), vec2(136, 105)))
  ring = cells_of(world, grip)
  hollow = shifted(whole.filter(cell => not ring.has(cell)), way)
  expect ring.size == 176 and hollow.size == 80
  expect world.habitat.fish.count(fish => hollow.has(fish.at.cell())) >= 5

  apply(edit world, drag(:stone, grip, grip + way))
  run(edit world, 6s)
  expect cells_of(world, grip + way) == shifted(ring, way) and are_water(world, hollow)
  expect not world.habitat.fish.any(fish => hollow.has(fish.at.cell()))
}

test "a press well inside a cut adds a new stone, and leaves the boulder alone" {
  var world = World(1)
  (grip, hollow) = (vec2(129, 98), vec2(136, 105))
  apply(edit world, drag(:carve, hollow, hollow))
  ring = cells_of(world, grip)
  apply(edit world, drag(:stone, hollow, hollow))
  run(edit world, 2s)
  expect world.boulders.size == 13 and cells_of(world, grip) == ring
  expect world.find_stone(hollow) == 12
}

test "a tremor rolls a notched boulder, and the notch stays" {
  var world = World(1), unrest = Unrest(1)
  for stone in copy world.boulders[1..] { _ = world.lift_stone(stone.shape.outline.center) }
  from = world.boulders[0].shape.outline.center
  apply(edit world, drag(:carve, vec2(129, 98), vec2(129, 98)))
  notched = cells_of(world, from)
  while not unrest.advance(edit world, 60) {}
  run(edit world, 2s)
  to = world.boulders[0].shape.outline.center
  expect to != from and notched.size < 230 and cells_of(world, to) == shifted(notched, to - from)
}

type Move = press | drag | put_back | tremor

// Moves the world's only boulder. A drag takes it onto a fish, which is often near a wall.
fn make_move(edit world: World, move: Move, grip: Vec2, edit rng: Rng) {
  to = world.fish_position(rng.below(world.habitat.fish.size))
  match move {
    :press => apply(edit world, drag(:stone, grip, grip))
    :drag => {
      goal = world.boulders[0].shape.outline.center + (to - grip)
      apply(edit world, drag(:stone, grip, to))
      expect (world.boulders[0].shape.outline.center - goal).max_abs_component() < 0.501
    }
    :put_back => {
      var hand = Hand()
      hand.apply(:press(:stone, grip), edit world)
      hand.apply(:move(to), edit world)
      run(edit world, 1s)
      hand.apply(:interrupt, edit world)
    }
    :tremor => {
      var unrest = Unrest(u16(rng.below(65536)))
      for _ in 0..100 {
        if unrest.advance(edit world, 60) { break }
      }
    }
  }
}

test "a boulder is just its uncut cells, however it's carved and moved, and shuts in no fish" {
  set_time_limit(20m)
  seed = u16(each(0..6))
  var start = World(seed), rng = random.new(seed), moves = 0
  run(edit start, 10s)
  for _ in 0..8 {
    // One cave has just one large boulder. The other has none, but is carved in the same places.
    var world = copy start, bare = copy start
    kept = world.boulders[rng.below(6) * 2].shape.outline
    for stone in start.boulders {
      _ = bare.lift_stone(stone.shape.outline.center)
      if stone.shape.outline != kept { _ = world.lift_stone(stone.shape.outline.center) }
    }

    // The middles of its cells, whether they lie in water or over other rock.
    var body = space.cells_within(kept.radius * 2, kept.center).map(space.center)
    body.retain(at => kept.reach(at) <= 1)
    for turn in 0..5 {
      from = world.boulders[0].shape.outline.center
      if turn == 0 or rng.chance(0.5) {
        cut = space.somewhere_within(edit rng, kept.radius, from)
        apply(edit world, drag(:carve, cut, cut))
        bare.carve(cut, cut)
        body.retain(at => (at - cut).length() >= 5)
      }

      // That cut may have come while it was sinking.
      let_sink(edit world)
      cells = body.map(space.nearest_cell).filter(cell => not bare.habitat.cave.is_rock(cell))
      grip = space.center(cells.first() else break)
      expect cells_of(world, grip) == cells
      expect least_room(world.habitat) >= 100

      make_move(edit world, Move.all[rng.below(4)], grip, edit rng)
      way = (world.boulders[0].shape.outline.center - from).map(shading.round)
      for edit at in body { at += way }
      for _ in 0..rng.below(20) { world.step() }
      expect world.boulders.size == 1
      moves += 1
    }
  }

  expect moves >= 30
}
