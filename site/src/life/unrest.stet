// What the cave does when it's left alone. Food drips from the roof, and tremors shift the
// boulders.
import bytes { Bytes }
import random { Rng }
import shading { Vec2 }
import ./boulder { Boulder }
import ./layout
import ./space
import ./world { World, leaves_fish_alone }

const seconds_per_drip: F32 = 19
const seconds_per_tremor: F32 = 50

// How many cells a tremor can move a boulder.
const longest_roll = 45

pub type Unrest { rng: Rng, until_drip: F32 = 14, until_tremor: F32 = 30 }

pub Unrest is Bytes

pub fn Unrest.new(seed: u16) -> Unrest { Unrest { rng: random.stream(seed, 2) } }

// A tremor is overdue for as long as no boulder can roll.
pub fn Unrest.is_sound(self) -> Bool {
  0 < @until_drip <= seconds_per_drip and -F32.infinity() < @until_tremor <= seconds_per_tremor
}

// The cave keeps still while the viewer is at work in it.
pub fn Unrest.postpone(edit self) {
  (@until_drip, @until_tremor) = (seconds_per_drip, seconds_per_tremor)
}

// Returns true if a tremor has moved a boulder.
pub fn Unrest.advance(edit self, edit world: World, seconds: F32) -> Bool {
  claim leaves_fish_alone(old world, world)
  claim identical(world.mend.cells, old world.mend.cells)

  @until_drip -= seconds
  if @until_drip <= 0 {
    room = layout.chambers[@rng.below(layout.chambers.size)]
    world.drop_food(space.somewhere_within(edit @rng, room.radius, room.center), 3)
    @until_drip = seconds_per_drip
  }

  @until_tremor -= seconds
  if @until_tremor > 0 or not @roll_a_boulder(edit world) { return false }
  @until_tremor = seconds_per_tremor
  true
}

// Tries one boulder and one spot, and returns false if there's no room for it there.
fn Unrest.roll_a_boulder(edit self, edit world: World) -> Bool {
  if world.boulders.is_empty() { return false }
  stone = world.boulders[@rng.below(world.boulders.size)]
  from = stone.shape.outline

  // It's lifted by its center, so that mustn't be another stone's, or have been carved away.
  if not stone.has_cell(space.nearest_cell(from.center)) { return false }
  rolled = stone.shape.moved_to(space.somewhere_within(edit @rng, longest_roll, from.center))
  to = rolled.outline.center
  if not is_open_water(world, to, from.radius + 3) or not can_roll(stone, to, world) {
    return false
  }

  _ = world.lift_stone(from.center) else panic("the boulder has rock at its center")
  world.drop_stone(rolled)
  true
}

// Whether there's no rock but the boulder's own on a line from its center.
fn can_roll(stone: Boulder, to: Vec2, world: World) -> Bool {
  for k in 0..=longest_roll {
    near = space.cells_within(1.5, stone.shape.outline.center.mix(to, F32(k) / F32(longest_roll)))
    if near.any(cell => world.habitat.cave.is_rock(cell) and not stone.has_cell(cell)) {
      return false
    }
  }

  true
}

fn is_open_water(world: World, center: Vec2, radius: F32) -> Bool {
  cells = space.cells_within(radius, center)
  not cells.is_empty() and cells.all(cell => not world.habitat.cave.is_rock(cell))
}
