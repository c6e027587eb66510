// A fish that plans a way which it can't swim stays where it is, beating its tail.
import random
import ../rules/grid { Cell }
import ../rules/habitat { Habitat }
import ../testing/pool { middle }
import ./food { Food }
import ./school { School }

// Lets the fish swim, and counts those that never get two cells from where they began.
fn count_pinned(edit school: School, edit habitat: Habitat, seconds: Int) -> Int {
  starts = habitat.fish.map(fish => space.position(fish.at))
  var no_food = Food(), has_left = List.filled(starts.size, false)
  for _ in 0..seconds * 60 {
    school.step(edit habitat, edit no_food)
    for index, start in starts {
      if (space.position(habitat.fish[index].at) - start).length() > 2 { has_left[index] = true }
    }
  }

  has_left.count(is_free => not is_free)
}

test "no fish is pinned against a wall whose rocks touch only at their corners" {
  var habitat = pool.dig(), school = School(1)
  for k in 90..110 { _ = habitat.fill(Cell { x: k, y: k }) }
  school.release(edit habitat, 150, middle, pool.radius)
  for _ in 0..4 { expect count_pinned(edit school, edit habitat, 15) == 0 }
}

// Every kind of nook, notch and thin wall turns up among the loose rocks and the scratches.
test "every fish that has a way out keeps swimming, whatever the shape of the rock" {
  set_time_limit(5m)
  seed = u16(each(0..8))
  var habitat = pool.dig(), school = School(seed), rng = random.new(seed)
  school.release(edit habitat, 150, middle, 5)
  for _ in 0..25 {
    from = space.somewhere_within(edit rng, pool.radius, middle)
    to = space.somewhere_within(edit rng, F32(rng.below(12)), from)
    for k in 0..=12 {
      at = from.mix(to, F32(k) / 12)
      if (at - middle).length() > 7 { _ = habitat.fill(space.nearest_cell(at)) }
    }
  }

  for _ in 0..4 { expect count_pinned(edit school, edit habitat, 30) == 0 }
}
