// A small round pool, for tests that need fish but no whole world.
import shading { Vec2, vec2 }
import ../life/food { Food }
import ../life/school { School }
import ../life/space
import ../rules/cave { Cave }
import ../rules/habitat { Habitat }
import ./worlds { steps_in }

pub const middle: Vec2 = vec2(100, 100)
pub const radius: F32 = 24

pub fn dig() -> Habitat {
  var habitat = Habitat(Cave())
  for cell in space.cells_within(radius, middle) { habitat.carve(cell) }
  habitat
}

pub fn swim(edit school: School, edit habitat: Habitat, time: Duration) {
  var no_food = Food()
  for _ in 0..steps_in(time) { school.step(edit habitat, edit no_food) }
}
