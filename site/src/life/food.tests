import random
import shading { vec2 }
import ../testing/pool { middle }

test "scent spreads through water and not through rock, and goes with the last bite" {
  var habitat = pool.dig(), food = Food()
  (crumb, pocket) = (middle + vec2(20, 0), space.nearest_cell(middle + vec2(28, 0)))
  habitat.carve(pocket)
  food.add_crumb(crumb, habitat.cave)
  food.step(habitat.cave, 1)
  expect food.smelled_from(space.nearest_cell(middle)) == 0
  expect food.smelled_from(space.nearest_cell(middle - vec2(12, 0))) is none
  expect food.smelled_from(pocket) is none

  for _ in 0..bites_per_crumb { food.bite(0) }
  expect food.smelled_from(space.nearest_cell(middle)) is none
  food.step(habitat.cave, 1)
  expect food.crumbs.is_empty() and food.smelled_from(space.nearest_cell(middle)) is none
}

test "food can't be put in rock or piled up without limit, and it rots" {
  cave = pool.dig().cave
  var food = Food()
  food.add_crumb(vec2(5, 5), cave)
  expect food.crumbs.is_empty()
  for _ in 0..1000 { food.add_crumb(middle, cave) }
  expect food.crumbs.size == 400
  food.step(cave, 91)
  expect food.crumbs.is_empty()
}

fn uneaten(food: Food) -> List<Vec2> {
  food.crumbs.filter(crumb => crumb.bites > 0).map(crumb => crumb.at)
}

// Where the scent in each of these cells leads.
fn trails(food: Food, cells: [Cell]) -> List<Vec2?> {
  cells.map(cell => food.smelled_from(cell).map(index => food.crumbs[index].at))
}

test "the newest 400 uneaten crumbs are kept, and each scent leads to the crumb that gave it" {
  set_time_limit(5m)
  var rng = random.new(u16(each(0..3))), food = Food(), model = List<Vec2>()
  (cave, cells) = (pool.dig().cave, space.cells_within(pool.radius, middle))
  for turn in 0..900 {
    if turn % 40 == 0 { food.step(cave, 0.5) }
    before = trails(food, cells)
    if rng.chance(0.1) and food.smelled_from(cells[rng.below(cells.size)]) is some(index) {
      model.retain(at => at != food.crumbs[index].at)
      for _ in 0..bites_per_crumb { food.bite(index) }
    } else {
      // A fifth of these land on rock.
      at = space.somewhere_within(edit rng, pool.radius + 3, middle)
      food.add_crumb(at, cave)
      if not cave.is_rock(space.nearest_cell(at)) { model.push(at) }
      if model.size > 400 { model.remove(0) }
    }

    expect uneaten(food) == model and food.crumbs.size <= 400
    for index, trail in trails(food, cells) {
      expect trail == (if before[index] is some(at) and model.has(at) { at } else { none })
    }
  }

  expect model.size > 390
}
