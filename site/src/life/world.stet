// The whole simulation. It has no pictures and no page, so a test can run it quickly.
import ../rules/habitat { Habitat }
import ./layout
import ./school { School }

// How many fish a chamber starts with, for each square of its radius.
const crowding: F32 = 0.33

pub type World {
  pub readonly habitat: Habitat,
  pub readonly school: School,
  pub readonly seconds: F64 = 0.0,
}

// The fish start huddled in the middle of each chamber, knowing nothing.
pub fn World.new(seed: u16) -> World {
  var world = World { habitat: Habitat(layout.dig(seed)), school: School(seed) }
  for room in layout.chambers {
    count = (room.radius * room.radius * crowding).to_int_clamped()
    world.school.release(edit world.habitat, count, room.center, room.radius * 0.7)
  }

  world
}

pub fn World.step(edit self) {
  @seconds += school.step_seconds
  @school.step(edit @habitat)
}
