import ../testing/pool { middle, swim }
import ../testing/worlds { fish_within, rock_votes }

const pillar_radius: F32 = 7

// 150 fish that have had a minute to learn their pool.
fn settled(has_pillar: Bool, seed: u16 = 1) -> (School, Habitat) {
  var habitat = pool.dig(), school = School(seed)
  if has_pillar {
    for cell in space.cells_within(pillar_radius, middle) { _ = habitat.fill(cell) }
  }

  school.release(edit habitat, 150, middle, pool.radius)
  swim(edit school, edit habitat, 60s)
  (school, habitat)
}

// Of the first 60 seeds, 26 has the ghost that goes soonest, and 47 and 50 those that last longest.
test "the memory of a pillar lingers after it has gone, and dissolves within five minutes" {
  set_time_limit(10m)
  var (school, habitat) = settled(true, seed: each(0, 1, 2, 3, 4, 5, 26, 47, 50))
  pillar = space.cells_within(pillar_radius, middle)
  believed = rock_votes(habitat, pillar)
  for cell in pillar { habitat.carve(cell) }

  swim(edit school, edit habitat, 8s)
  expect rock_votes(habitat, pillar) > believed * 9 / 10

  swim(edit school, edit habitat, 22s)
  expect rock_votes(habitat, pillar) > believed * 2 / 3

  swim(edit school, edit habitat, 150s)
  expect believed / 10 < rock_votes(habitat, pillar) < believed / 3

  swim(edit school, edit habitat, 120s)
  expect rock_votes(habitat, pillar) < believed / 7
}

test "fish cruise faster once they know the water" {
  var habitat = pool.dig(), newcomers = School(1)
  newcomers.release(edit habitat, 150, middle, pool.radius)
  swim(edit newcomers, edit habitat, 2s)
  (residents, _) = settled(false)
  expect residents.minds.sum(mind => mind.speed) > newcomers.minds.sum(mind => mind.speed) * 1.3
}

test "a fish stops to inspect a change that it senses, and nothing else makes it curious" {
  var (school, habitat) = settled(false)
  expect school.minds.all(mind => mind.curiosity == 0)

  for cell in space.cells_within(3, middle + 9) { _ = habitat.fill(cell) }
  swim(edit school, edit habitat, 1s)
  inspectors = school.minds.filter(mind => mind.curiosity > 0.8)
  expect not inspectors.is_empty()
  expect inspectors.all(mind => mind.wanted_speed < 3 and (mind.interest - middle - 9).length() < 3)
}

test "a fish swims just as if a pillar still stood, until it senses for itself that it has gone" {
  var habitat = pool.dig(), school = School(u16(each(0..8))), no_food = Food()
  pillar = space.cells_within(pillar_radius, middle)
  for cell in pillar { _ = habitat.fill(cell) }
  school.release(edit habitat, 1, middle + 12, 1)
  swim(edit school, edit habitat, 60s)

  var changed = copy habitat, twin = copy school
  for cell in pillar { changed.carve(cell) }
  while changed.fish[0].memory == habitat.fish[0].memory {
    expect changed.fish[0].at == habitat.fish[0].at and twin.minds == school.minds
    school.step(edit habitat, edit no_food)
    twin.step(edit changed, edit no_food)
  }

  expect fish_within(changed, pillar_radius + 5, middle) == 1
}
