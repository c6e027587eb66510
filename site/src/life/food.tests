import shading { vec2 }
import ./pool { middle }

test "scent spreads through water and not through rock, and goes with the last bite" {
  var habitat = pool.dig(), food = Food()
  (crumb, pocket) = (middle + vec2(20, 0), space.nearest_cell(middle + vec2(28, 0)))
  habitat.carve(pocket)
  food.add_crumb(crumb, habitat.cave)
  food.step(habitat.cave, 1)
  expect food.smelled_from(space.nearest_cell(middle)) == 0
  expect food.smelled_from(space.nearest_cell(middle - vec2(12, 0))) is none
  expect food.smelled_from(pocket) is none

  for _ in 0..bites_per_crumb { food.bite(0) }
  expect food.smelled_from(space.nearest_cell(middle)) is none
  food.step(habitat.cave, 1)
  expect food.crumbs.is_empty() and food.smelled_from(space.nearest_cell(middle)) is none
}

test "food can't be put in rock or piled up without limit, and it rots" {
  cave = pool.dig().cave
  var food = Food()
  food.add_crumb(vec2(5, 5), cave)
  expect food.crumbs.is_empty()
  for _ in 0..1000 { food.add_crumb(middle, cave) }
  expect food.crumbs.size == 400
  food.step(cave, 91)
  expect food.crumbs.is_empty()
}
