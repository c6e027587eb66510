// What a dropped stone does to the cave, and to the fish that are in its way.
import random
import ../testing/landmarks { hall }
import ../testing/pool { middle }
import ../testing/worlds { fish_within, least_room, run, steps_in }
import ./food { Food }
import ./layout
import ./shape { Outline }
import ./world { World }

// A cave with rock in all of an outline.
fn with_stone(cave: Cave, outline: Outline) -> Cave {
  var filled = copy cave
  for cell in space.cells_within(outline.radius * 2, outline.center) {
    if outline.reach(space.center(cell)) <= 1 { filled.set_rock(cell, true) }
  }

  filled
}

fn dropped(center: Vec2, radius: F32, habitat: Habitat) -> Boulder {
  Boulder(Shape(Outline { center, radius, lumps: 0 }), habitat.cave, [])
}

fn sink_among_fish(
  edit stone: Boulder,
  edit habitat: Habitat,
  edit school: School,
  time: Duration,
) {
  var no_food = Food()
  for _ in 0..steps_in(time) {
    school.step(edit habitat, edit no_food)
    if stone.is_sinking() { stone.sink(edit habitat, edit school) }
  }
}

test "a stone that's dropped over a blind tunnel drives the fish out, and fills its outline" {
  // The tunnel ends well inside the stone's outline, or else just beyond it.
  var habitat = pool.dig(), school = School(u16(each(0..6)))
  length = each(3, 12)
  mouth = middle + vec2(pool.radius, 0.5)
  for x in 0..length { habitat.carve(space.nearest_cell(mouth + vec2(F32(x), 0))) }
  school.release(edit habitat, 1, mouth + vec2(F32(length) - 1.5, 0), 0)
  before = copy habitat.cave

  var stone = dropped(mouth - vec2(2, 0), 9, habitat)
  sink_among_fish(edit stone, edit habitat, edit school, 3s)
  expect fish_within(habitat, pool.radius, middle) == 1
  expect not stone.is_sinking() and habitat.cave == with_stone(before, stone.shape.outline)

  stone.lift(edit habitat)
  expect habitat.cave == before
}

test "a boulder isn't lost by being dropped on a fish at the end of a passage" {
  var habitat = pool.dig(), school = School(u16(each(0..6)))
  mouth = middle + vec2(pool.radius, 0.5)
  for x in 0..12 { habitat.carve(space.nearest_cell(mouth + vec2(F32(x), 0))) }
  school.release(edit habitat, 1, mouth + vec2(11, 0), 0)

  var stone = dropped(mouth + vec2(11, 0), 6, habitat)
  sink_among_fish(edit stone, edit habitat, edit school, 3s)
  expect not stone.is_sinking() and not stone.is_gone()
}

test "a stone fills its whole outline against a wall, if there's no fish in the way" {
  var habitat = pool.dig(), school = School(1)
  before = copy habitat.cave
  var stone = dropped(middle + vec2(pool.radius - 2, 0), 9, habitat)
  sink_among_fish(edit stone, edit habitat, edit school, 1s)
  expect not stone.is_sinking() and habitat.cave == with_stone(before, stone.shape.outline)
}

// Steps the world until its newest stone has sunk, and returns the longest move of any fish.
fn longest_move_as_it_sinks(edit world: World) -> F32 {
  var longest: F32 = 0
  for _ in 0..5 * 60 {
    starts = world.habitat.fish.map(fish => space.position(fish.at))
    world.step()
    for index, start in starts {
      longest = max(longest, (world.fish_position(index) - start).length())
    }

    if not world.boulders.any(stone => stone.is_sinking()) { break }
  }

  longest
}

test "wherever a boulder is dropped, it fills its outline and shuts no fish into a crevice" {
  set_time_limit(10m)
  seed: u16 = each(1, 7, 300)
  var start = World(seed), rng = random.new(seed), in_open_water = 0, beside_rock = 0
  run(edit start, 20s)
  lifted = start.lift_stone(hall) else panic("the hall has no boulder")
  before = start.habitat.cave
  for drop in 0..30 {
    // They land in turn right on a fish, anywhere in a chamber, and in the hall's open middle.
    room = layout.chambers[rng.below(layout.chambers.size)]
    spot = match drop % 3 {
      0 => start.fish_position(rng.below(start.habitat.fish.size))
      1 => space.somewhere_within(edit rng, room.radius, room.center)
      else => space.somewhere_within(edit rng, 14, lifted.outline.center)
    }

    if before.is_rock(space.nearest_cell(spot)) { continue }
    var world = copy start
    world.drop_stone(lifted.moved_to(spot))
    expect longest_move_as_it_sinks(edit world) < 0.65
    stone = world.boulders[start.boulders.size]
    expect not stone.is_sinking() and least_room(world.habitat) >= 100
    expect world.habitat.cave == with_stone(before, stone.shape.outline)

    if space.cells_within(lifted.outline.radius * 1.3 + 2, spot).any(cell => before.is_rock(cell)) {
      beside_rock += 1
    } else {
      in_open_water += 1
    }

    expect world.lift_stone(spot) is not none and world.habitat.cave == before
  }

  expect in_open_water >= 3 and beside_rock >= 10
}

test "stones that sink together shut no fish into the gaps between them" {
  set_time_limit(5m)
  seed = u16(each(0, 1, 2, 3, 4, 5, 6, 7, 8, 9, 10, 11, 144))
  var habitat = pool.dig(), school = School(seed), rng = random.new(seed), no_food = Food()
  school.release(edit habitat, 150, middle, pool.radius)
  var stones = List<Boulder>()
  for _ in 0..5 {
    center = space.somewhere_within(edit rng, pool.radius, middle)
    outline = Outline { center, radius: space.between(edit rng, 4, 9), lumps: center.x }
    stones.push(Boulder(Shape(outline), habitat.cave, stones))
  }

  var expected = copy habitat.cave
  for stone in stones { expected = with_stone(expected, stone.shape.outline) }
  while stones.any(stone => stone.is_sinking()) {
    school.step(edit habitat, edit no_food)
    for edit stone in stones {
      if stone.is_sinking() { stone.sink(edit habitat, edit school) }
    }
  }

  expect least_room(habitat) >= 100

  // With the last seed, two stones dam some fish in, and filling the rest would leave too little.
  expect (habitat.cave == expected) == (seed != 144)
}

test "a stone leaves a small sealed pool to the fish that's in it, and fills it if there's none" {
  has_fish = each(false, true)
  var habitat = pool.dig(), school = School(1)
  pocket = space.cells_within(2, middle + vec2(pool.radius + 4, 0))
  for cell in pocket { habitat.carve(cell) }
  if has_fish { school.release(edit habitat, 1, space.center(pocket[0]), 0) }

  var stone = dropped(middle + vec2(pool.radius + 2, 0), 9, habitat)
  var expected = with_stone(habitat.cave, stone.shape.outline)
  for cell in pocket { expected.set_rock(cell, not has_fish) }
  sink_among_fish(edit stone, edit habitat, edit school, 6s)
  expect not stone.is_sinking() and habitat.cave == expected
}

test "a stone that plugs a long crevice waits for the fish to leave, and isn't lost" {
  var habitat = pool.dig(), school = School(u16(each(0..4)))
  mouth = middle + vec2(pool.radius + 0.5, 0.5)

  // It's a cell wide, winds up and down, and is nearly too long to be a crevice.
  var end = copy mouth
  for k in 0..96 {
    way = [vec2(1, 0), vec2(0, 1), vec2(1, 0), vec2(0, -1)][k / 2 % 4]
    habitat.carve(space.nearest_cell(end))
    end += way
  }

  habitat.carve(space.nearest_cell(end))
  school.release(edit habitat, 30, end, 0)
  var stone = dropped(mouth + vec2(4, 0), 4, habitat)
  sink_among_fish(edit stone, edit habitat, edit school, 6s)
  expect not stone.is_sinking() and not stone.is_gone() and least_room(habitat) >= 100
}

test "a thin ring isn't lost while a stone that's sinking in its hollow drives fish under it" {
  set_time_limit(5m)
  var habitat = pool.dig(), school = School(u16(each(0..3))), no_food = Food()
  school.release(edit habitat, 150, middle, 12)
  var ring = Shape(Outline { center: middle, radius: 9, lumps: 0 })
  ring.cut(each(F32(5), 6, 7, 8, 9), middle)
  var stones: List<Boulder> = [Boulder(ring, habitat.cave, [])]
  inner = Shape(Outline { center: middle, radius: each(F32(4.5), 6, 8), lumps: 0 })
  stones.push(Boulder(inner, habitat.cave, stones))
  for _ in 0..12 * 60 {
    school.step(edit habitat, edit no_food)
    for edit stone in stones {
      if stone.is_sinking() { stone.sink(edit habitat, edit school) }
    }
  }

  expect least_room(habitat) >= 100 and not stones[0].is_sinking()
  expect Set.of(stones[0].cells).same_as(Set.of(ring.cells()))
}
