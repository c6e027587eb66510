// A small round pool, for other tests to put fish in.
import shading { Vec2, vec2 }
import ../rules/cave { Cave }
import ../rules/habitat { Habitat }
import ./space

pub const middle: Vec2 = vec2(100, 100)
pub const radius: F32 = 24

pub fn dig() -> Habitat {
  var habitat = Habitat(Cave())
  for cell in space.cells_within(radius, middle) { habitat.carve(cell) }
  habitat
}

pub fn fish_within(habitat: Habitat, distance: F32, at: Vec2) -> Int {
  habitat.fish.count(one => (space.position(one.at) - at).length() < distance)
}
