// A fish that plans a way which it can't swim stays where it is, beating its tail.
import random
import shading { vec2 }
import ../rules/grid { Cell }
import ../rules/habitat { Habitat }
import ./food { Food }
import ./pool { middle }
import ./school { School }

// Lets the fish swim, and counts those that never get two cells from where they began.
fn count_pinned(edit school: School, edit habitat: Habitat, seconds: Int) -> Int {
  starts = habitat.fish.map(fish => space.position(fish.at))
  var no_food = Food(), has_left = List.filled(starts.size, false)
  for _ in 0..seconds * 60 {
    school.step(edit habitat, edit no_food)
    for index, start in starts {
      if (space.position(habitat.fish[index].at) - start).length() > 2 { has_left[index] = true }
    }
  }

  has_left.count(is_free => not is_free)
}

test "no fish is pinned against a wall whose rocks touch only at their corners" {
  var habitat = pool.dig(), school = School(1)
  for k in 90..110 { _ = habitat.fill(Cell { x: k, y: k }) }
  school.release(edit habitat, 150, middle, pool.radius)
  for _ in 0..4 { expect count_pinned(edit school, edit habitat, 15) == 0 }
}
