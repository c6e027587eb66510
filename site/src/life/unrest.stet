// What the cave does when it's left alone. Food drips from the roof, and tremors shift the
// boulders.
import random { Rng }
import shading { Vec2 }
import ./boulder { Outline }
import ./layout
import ./space
import ./world { World, leaves_fish_alone }

const seconds_per_drip: F32 = 19
const seconds_per_tremor: F32 = 50

pub type Unrest { rng: Rng, until_drip: F32 = 14, until_tremor: F32 = 30 }

pub fn Unrest.new(seed: u16) -> Unrest { Unrest { rng: random.stream(seed, 2) } }

// The cave keeps still while the viewer is at work in it.
pub fn Unrest.postpone(edit self) {
  (@until_drip, @until_tremor) = (seconds_per_drip, seconds_per_tremor)
}

// Returns true if a tremor has moved a boulder.
pub fn Unrest.advance(edit self, edit world: World, seconds: F32) -> Bool {
  claim leaves_fish_alone(old world, world)

  @until_drip -= seconds
  if @until_drip <= 0 {
    room = layout.chambers[@rng.below(layout.chambers.size)]
    world.drop_food(space.somewhere_within(edit @rng, room.radius, room.center), 3)
    @until_drip = seconds_per_drip
  }

  @until_tremor -= seconds
  if @until_tremor > 0 or not @roll_a_boulder(edit world) { return false }
  @until_tremor = seconds_per_tremor
  true
}

// Tries one boulder and one spot, and returns false if there's no room for it there.
fn Unrest.roll_a_boulder(edit self, edit world: World) -> Bool {
  if world.boulders.is_empty() { return false }
  from = world.boulders[@rng.below(world.boulders.size)].outline
  to = space.somewhere_within(edit @rng, 45, from.center)
  if not is_open_water(world, to, from.radius + 3) { return false }
  stone = world.lift_stone(from.center) else return false
  world.drop_stone(Outline { ..stone, center: to })
  true
}

fn is_open_water(world: World, center: Vec2, radius: F32) -> Bool {
  cells = space.cells_within(radius, center)
  not cells.is_empty() and cells.all(cell => not world.habitat.cave.is_rock(cell))
}
