// What a dropped stone does to the cave, and to the fish that are in its way.
import random
import ../rules/cave { Cave }
import ./food { Food }
import ./layout
import ./pool { middle }
import ./world { World }

// Whether a cave is as it was, but for rock in all of a stone's outline that's within its spread.
fn has_gained(stone: Boulder, before: Cave, after: Cave) -> Bool {
  var expected = copy before
  for cell in space.cells_within(stone.outline.radius * 2, stone.outline.center) {
    if stone.outline.reach(space.center(cell)) <= stone.spread { expected.set_rock(cell, true) }
  }

  after == expected
}

// A cave with rock in all of an outline.
fn with_stone(cave: Cave, outline: Outline) -> Cave {
  var filled = copy cave
  for cell in space.cells_within(outline.radius * 2, outline.center) {
    if outline.reach(space.center(cell)) <= 1 { filled.set_rock(cell, true) }
  }

  filled
}

// How far the innermost fish is beyond the stone's edge, in cells.
fn clearance(stone: Boulder, habitat: Habitat) -> F32 {
  var least: F32 = 99
  for fish in habitat.fish {
    least = min(least, stone.outline.reach(space.position(fish.at)))
  }

  (least - stone.spread) * stone.outline.radius
}

fn run(edit stone: Boulder, edit habitat: Habitat, edit school: School, seconds: Int) {
  var no_food = Food()
  for _ in 0..seconds * 60 {
    school.step(edit habitat, edit no_food)
    if stone.is_sinking() { stone.sink(edit habitat, edit school) }
  }
}

test "a stone that's dropped over a blind tunnel drives the fish out, and fills its outline" {
  // The tunnel ends well inside the stone's outline, or else just beyond it.
  var habitat = pool.dig(), school = School(u16(each(0..6)))
  length = each(3, 12)
  mouth = middle + vec2(pool.radius, 0.5)
  for x in 0..length { habitat.carve(space.nearest_cell(mouth + vec2(F32(x), 0))) }
  school.release(edit habitat, 1, mouth + vec2(F32(length) - 1.5, 0), 0)
  before = copy habitat.cave

  var stone = Boulder(Outline { center: mouth - vec2(2, 0), radius: 9, lumps: 0 })
  run(edit stone, edit habitat, edit school, 3)
  expect pool.fish_within(habitat, pool.radius, middle) == 1
  expect not stone.is_sinking() and habitat.cave == with_stone(before, stone.outline)

  stone.lift(edit habitat)
  expect habitat.cave == before
}

test "a boulder isn't lost by being dropped on a fish at the end of a passage" {
  var habitat = pool.dig(), school = School(u16(each(0..6)))
  mouth = middle + vec2(pool.radius, 0.5)
  for x in 0..12 { habitat.carve(space.nearest_cell(mouth + vec2(F32(x), 0))) }
  school.release(edit habitat, 1, mouth + vec2(11, 0), 0)

  var stone = Boulder(Outline { center: mouth + vec2(11, 0), radius: 6, lumps: 0 })
  run(edit stone, edit habitat, edit school, 3)
  expect not stone.is_sinking() and not stone.is_gone()
}

test "a stone fills its whole outline against a wall, if there's no fish in the way" {
  var habitat = pool.dig(), school = School(1)
  before = copy habitat.cave
  var stone = Boulder(Outline { center: middle + vec2(pool.radius - 2, 0), radius: 9, lumps: 0 })
  run(edit stone, edit habitat, edit school, 1)
  expect stone.spread == 1 and has_gained(stone, before, habitat.cave)
}

// Steps the world until its newest stone has sunk, and returns the longest move of any fish.
fn let_sink(edit world: World) -> F32 {
  var longest: F32 = 0
  for _ in 0..152 {
    starts = world.habitat.fish.map(fish => space.position(fish.at))
    world.step()
    for index, start in starts {
      longest = max(longest, (world.fish_position(index) - start).length())
    }

    if not world.boulders.any(stone => stone.is_sinking()) { break }
  }

  longest
}

test "wherever a boulder is dropped, it fills its outline unless a fish is cornered at its edge" {
  set_time_limit(10m)
  seed: u16 = each(1, 7, 300)
  var start = World(seed), rng = random.new(seed), in_open_water = 0, stopped_short = 0
  for _ in 0..20 * 60 { start.step() }
  lifted = start.lift_stone(vec2(136, 102)) else panic("the hall has no boulder")
  before = start.habitat.cave
  for drop in 0..30 {
    // They land in turn right on a fish, anywhere in a chamber, and in the hall's open middle.
    room = layout.chambers[rng.below(layout.chambers.size)]
    spot = match drop % 3 {
      0 => start.fish_position(rng.below(start.habitat.fish.size))
      1 => space.somewhere_within(edit rng, room.radius, room.center)
      else => space.somewhere_within(edit rng, 14, lifted.center)
    }

    if before.is_rock(space.nearest_cell(spot)) { continue }
    var world = copy start
    world.drop_stone(Outline { ..lifted, center: spot })
    expect let_sink(edit world) < 0.65
    stone = world.boulders[start.boulders.size]
    expect not stone.is_sinking() and has_gained(stone, before, world.habitat.cave)

    if not space.cells_within(lifted.radius * 1.3 + 2, spot).any(cell => before.is_rock(cell)) {
      in_open_water += 1
      expect stone.spread == 1
    } else if stone.spread < 1 {
      stopped_short += 1
      expect 0 < clearance(stone, world.habitat) < 2
    }

    expect world.lift_stone(spot) is not none and world.habitat.cave == before
  }

  expect in_open_water >= 3 and stopped_short >= 1
}
