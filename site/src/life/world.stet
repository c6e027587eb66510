// The whole simulation, and all that the viewer can do to it. It has no pictures and no page, so a
// test can run it quickly.
import math { tau }
import random { Rng }
import shading { Vec2, direction }
import ../rules/grid { Cell }
import ../rules/habitat { Habitat }
import ./boulder { Boulder, Outline }
import ./food { Food }
import ./layout { Chamber }
import ./school { School, step_seconds }
import ./space

// How many fish a chamber starts with, for each square of its radius.
const crowding: F32 = 0.42

pub const chisel_radius: F32 = 5

pub const splash_seconds: F32 = 2

// `reach` is how far its rings will spread.
pub data Splash { at: Vec2, reach: F32, age: F32 = 0 }

// `grotto_waters` is in the same order as the layout's grottoes.
pub type World {
  pub readonly habitat: Habitat,
  pub readonly school: School,
  pub readonly grotto_waters: List<List<Cell>>,
  pub readonly boulders: List<Boulder> = [],
  pub readonly food: Food = Food(),
  pub readonly splashes: List<Splash> = [],
  pub readonly seconds: F64 = 0.0,
  rng: Rng,
}
  // Each fish has a mind.
  claim @school.minds.size == @habitat.fish.size

// The fish start huddled in the middle of each chamber, knowing nothing.
pub fn World.new(seed: u16) -> World {
  var world = World {
    habitat: Habitat(layout.dig(seed)),
    school: School(seed),
    grotto_waters: layout.grottoes.map(room => layout.water_of(room, seed)),
    rng: random.stream(seed, 1),
  }

  for room in layout.chambers { world.furnish(room) }
  for room in layout.chambers {
    count = (room.radius * room.radius * crowding).to_int_clamped()
    world.school.release(edit world.habitat, count, room.center, room.radius * 0.55)
  }

  world
}

// A large chamber has a big boulder near its middle, and a smaller one off to the other side.
fn World.furnish(edit self, room: Chamber) {
  if room.radius < 25 { return }
  side = direction(space.between(edit @rng, 0, tau)) * room.radius
  for (offset, size) in [(F32(0.08), F32(0.25)), (-0.62, 0.13)] {
    var stone =
      Boulder(Outline { ..@pick_stone(room.center + side * offset), radius: room.radius * size })
    stone.spread_to(1, edit @habitat)
    @boulders.push(stone)
  }
}

pub fn World.step(edit self) {
  @seconds += step_seconds
  @food.step(@habitat.cave, step_seconds)
  @school.step(edit @habitat, edit @food)
  for edit stone in @boulders {
    if stone.is_sinking() { stone.sink(edit @habitat, edit @school) }
  }

  @boulders.retain(stone => not stone.is_gone())
  for edit splash in @splashes { splash.age += step_seconds }
  @splashes.retain(splash => splash.age < splash_seconds)
}

// Cuts a passage along a line, through walls and boulders alike.
pub fn World.carve(edit self, from: Vec2, to: Vec2) {
  strokes = ((to - from).length() / 2).to_int_clamped(1, 1000)
  for k in 0..=strokes {
    for cell in space.cells_within(chisel_radius, from.mix(to, F32(k) / F32(strokes))) {
      if layout.can_dig(cell) { @habitat.carve(cell) }
    }
  }

  for edit stone in @boulders { stone.shed_carved(@habitat) }
}

// A new stone, which isn't in the water yet.
pub fn World.pick_stone(edit self, center: Vec2) -> Outline {
  Outline {
    center,
    radius: space.between(edit @rng, 4.5, 8),
    lumps: space.between(edit @rng, 0, tau),
  }
}

// Takes the boulder that's here out of the water, if there is one.
pub fn World.lift_stone(edit self, at: Vec2) -> Outline? {
  stone = @boulders.remove(try @boulders.find_where(one => one.is_under(at)))
  stone.lift(edit @habitat)
  stone.outline
}

pub fn World.drop_stone(edit self, outline: Outline) {
  @boulders.push(Boulder(outline))
  @splash(outline.center, outline.radius * 5)
}

pub fn World.drop_food(edit self, at: Vec2, crumbs: Int) {
  @splash(at, 6 + F32(crumbs))
  for _ in 0..crumbs {
    @food.add_crumb(space.somewhere_within(edit @rng, 4, at), @habitat.cave)
  }
}

fn World.splash(edit self, at: Vec2, reach: F32) {
  if not @habitat.cave.is_rock(space.nearest_cell(at)) { @splashes.push(Splash { at, reach }) }
}

pub fn World.fish_position(self, index: Int) -> Vec2 { space.position(@habitat.fish[index].at) }

pub fn World.nearest_fish(self, at: Vec2) -> Int? {
  List
    .filled_by(@habitat.fish.size, index => Int(index))
    .min_by(index => (@fish_position(index) - at).length())
}
