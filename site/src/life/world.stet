// The whole simulation, and all that the viewer can do to it. It has no pictures and no page, so a
// test can run it quickly.
import bytes { Bytes }
import math { tau }
import random { Rng }
import shading { Vec2, direction }
import ../rules/cave { Cave }
import ../rules/fish { can_swim, has_come_from, has_only_swum, is_clear_stride }
import ../rules/grid { Cell }
import ../rules/habitat { Habitat }
import ./boulder { Boulder }
import ./food { Food }
import ./layout { Chamber }
import ./mend { Mend, has_only_closed }
import ./school { School, heeds_rightly, remembers_rightly, step_seconds }
import ./shape { Outline, Shape }
import ./space

part proofs/world

// How many fish a chamber starts with, for each square of its radius.
const crowding: F32 = 0.42

fn head_count(room: Chamber) -> Int { (room.radius * room.radius * crowding).to_int_clamped() }

pub const chisel_radius: F32 = 5

pub const splash_seconds: F32 = 2

// `reach` is how far its rings will spread.
pub data Splash { at: Vec2, reach: F32, age: F32 = 0 }

fn Splash.is_sound(self) -> Bool {
  space.is_near_cave(@at) and 0 <= @reach < space.cave_size.y and 0 <= @age < splash_seconds
}

// `grotto_waters` is in the same order as the layout's grottoes.
pub type World {
  pub readonly habitat: Habitat,
  pub readonly school: School,
  pub readonly grotto_waters: List<List<Cell>>,
  pub readonly boulders: List<Boulder> = [],
  pub readonly mend: Mend = Mend(),
  pub readonly food: Food = Food(),
  pub readonly splashes: List<Splash> = [],
  pub readonly seconds: F64 = 0.0,
  rng: Rng,
}
  // Each fish has a mind.
  claim @school.minds.size == @habitat.fish.size

pub World is Bytes

// The fish start huddled in the middle of each chamber, knowing nothing.
pub fn World.new(seed: u16) -> World {
  var world = World {
    habitat: Habitat(layout.dig(seed)),
    school: School(seed),
    grotto_waters: layout.grottoes.map(room => layout.water_of(room, seed)),
    rng: random.stream(seed, 1),
  }

  for room in layout.chambers { world.furnish(room) }
  for room in layout.chambers {
    world.school.release(edit world.habitat, head_count(room), room.center, room.radius * 0.55)
  }

  world
}

// A world that's read from a file meets the claims on its types, or it isn't read at all. This is
// the rest of what the code takes for granted, which is true of any world that was played into
// being.
pub fn World.is_sound(self) -> Bool {
  layout.is_sound(@habitat.cave)
    and layout.are_grotto_waters(@grotto_waters)
    and @habitat.carved.all(mark => mark <= 1)
    and @habitat.fish.size <= layout.chambers.sum(head_count)
    and @habitat.fish.all(one => one.memory.recall(one.at.cell()) != :rock)
    and @school.is_sound()
    and boulder.are_sound(@boulders, @habitat.cave)
    and @mend.is_sound(@habitat.cave)
    and @food.is_sound()
    and @splashes.all(splash => splash.is_sound())
    and 0 <= @seconds <= 1e15
}

// Whether so much is falling at once that a step or a frame would take far too long. Each limit is
// well beyond what a hand can do, and it's over within five seconds.
pub fn World.is_overrun(self) -> Bool {
  @boulders.count(stone => stone.is_sinking()) > 50
    or @boulders.sum(stone => if stone.is_sinking() { stone.fish_near(@habitat) } else { 0 })
      > 10_000
    or @splashes.size > 2000
}

// A large chamber has a big boulder near its middle, and a smaller one off to the other side.
fn World.furnish(edit self, room: Chamber) {
  if room.radius < 25 { return }
  side = direction(space.between(edit @rng, 0, tau)) * room.radius
  for (offset, size) in [(F32(0.08), F32(0.25)), (-0.62, 0.13)] {
    picked = @pick_stone(room.center + side * offset).outline
    var stone =
      Boulder(Shape(Outline { ..picked, radius: room.radius * size }), @habitat.cave, @boulders)
    stone.place(edit @habitat)
    @boulders.push(stone)
  }
}

spec fn sinking_count(stones: [Boulder]) -> Int { stones.count(stone => stone.is_sinking()) }

// How many things may startle a fish in a step: each sinking stone, or else a closing wall.
spec fn sweep_count(world: World) -> Int {
  max(sinking_count(world.boulders), Int(world.mend.is_closing()))
}

// Each fish is joined to where it was by this many strides, which cross nothing that was rock or
// that it now remembers as rock.
spec fn have_swum(strides: Int, before: Habitat, after: Habitat) -> Bool {
  after.fish.size == before.fish.size and every index, was in before.fish {
    can_swim(strides, was.at, after.fish[index].at, after.fish[index].memory, before.cave)
  }
}

spec fn have_only_sunk(stones: [Boulder], before: Cave, after: Cave) -> Bool {
  every cell: Cell {
    if after.is_rock(cell) and not before.is_rock(cell) {
      any stone in stones { stone.is_sinking() and stone.shape.cells().has(cell) }
    }
  }
}

pub fn World.step(edit self) {
  // The fish are the same ones. Each swims a stride at most, and one more for each thing that may
  // startle it.
  claim have_swum(1 + sweep_count(old self), old @habitat, @habitat)

  // They take turns to sense, and nothing else reaches a memory or tells a mind of a change.
  claim @school.turn == (old @school.turn + 1) % 8
  claim every index, was in old @habitat.fish {
    (has_turn, cave) = (@school.has_turn(index), old @habitat.cave)
    remembers_rightly(has_turn, was, @habitat.fish[index], cave)
      and heeds_rightly(has_turn, was, cave, old @school.minds[index], @school.minds[index])
  }

  // Only a sinking stone or a closing wall changes the cave, and it only adds rock.
  claim @habitat.cave.has_all_rock_of(old @habitat.cave)
  claim sweep_count(old self) > 0 or identical(@habitat.cave, old @habitat.cave)

  // New rock is in the shape of a sinking stone, or else where a wall was to close.
  claim if sinking_count(old @boulders) > 0 {
    have_only_sunk(old @boulders, old @habitat.cave, @habitat.cave)
  } else {
    has_only_closed(old @mend, @mend, old @habitat.cave, @habitat.cave)
  }

  claim every cell in @mend.cells { old @mend.cells.has(cell) }

  @seconds += step_seconds
  @food.step(@habitat.cave, step_seconds)
  @school.step(edit @habitat, edit @food)
  proof first_stride(old @habitat, @habitat)
  is_any_sinking = @boulders.any(stone => stone.is_sinking())
  for position, edit stone in @boulders {
    // Each stone that sinks may add a stride to a fish's path.
    invariant have_swum(1 + sinking_count((old @boulders)[..position]), old @habitat, @habitat)

    // This stone is counted if it's sinking.
    prove sinking_count((old @boulders)[..position + 1])
      == sinking_count((old @boulders)[..position]) + Int(stone.is_sinking())
    if not stone.is_sinking() { continue }
    spec before = @habitat
    stone.sink(edit @habitat, edit @school)
    proof next_stride(
      1 + sinking_count((old @boulders)[..position]),
      old @habitat,
      before,
      @habitat,
    )
  }

  // With none sinking, the loop has done nothing.
  prove is_any_sinking == (sinking_count(old @boulders) > 0)

  // The wall waits for the stones, or each could drive fish into the other.
  if is_any_sinking {
    @mend.give_way_to_stones(@habitat.cave)
  } else if @mend.is_closing() {
    // No stone has changed the cave, so all of its new rock is the wall's.
    prove sinking_count(old @boulders) == 0 and identical(@habitat.cave, old @habitat.cave)
    spec before = @habitat
    @mend.close(edit @habitat, edit @school)
    proof next_stride(1, old @habitat, before, @habitat)
  }

  @boulders.retain(stone => not stone.is_gone())
  for edit splash in @splashes { splash.age += step_seconds }
  @splashes.retain(splash => splash.age < splash_seconds)
}

// The rule for a tool or a tremor. No fish is added, lost, moved or told of it.
pub spec fn leaves_fish_alone(before: World, after: World) -> Bool {
  identical(after.habitat.fish, before.habitat.fish) and identical(after.school, before.school)
}

// The cave's own wall is the rock that's no boulder's, and what an undo has yet to close.
pub spec fn World.is_wall(self, cell: Cell) -> Bool {
  (@habitat.cave.is_rock(cell) or @mend.cells.has(cell))
    and every stone in @boulders { not stone.cells.has(cell) }
}

// Cuts a passage along a line, through walls and boulders alike. Returns the cells that it took
// from the cave's own wall, which include any that had yet to close.
pub fn World.carve(edit self, from: Vec2, to: Vec2) -> ignorable List<Cell> {
  claim leaves_fish_alone(old self, self)
  claim every cell: Cell {
    result.has(cell) == ((old self).is_wall(cell) and not @is_wall(cell))
  }

  claim every cell in @mend.cells { old @mend.cells.has(cell) }

  strokes = ((to - from).length() / 2).to_int_clamped(1, 1000)
  path = List.filled_by(strokes + 1, k => from.mix(to, F32(k) / F32(strokes)))
  var taken = Set<Cell>()
  for at in path {
    invariant has_taken(taken, old self, self)

    for cell in space.cells_within(chisel_radius, at) {
      invariant has_taken(taken, old self, self)

      if not layout.can_dig(cell) { continue }
      if @mend.give_up(cell) or @habitat.cave.is_rock(cell) { taken.add(cell) }
      @habitat.carve(cell)
    }
  }

  spec opened = taken
  for position, stone in @boulders {
    invariant every cell: Cell {
      taken.has(cell)
        == (opened.has(cell) and every k in 0..position { not @boulders[k].cells.has(cell) })
    }

    stone.remove_cells_from(edit taken)
  }

  for edit stone in @boulders { stone.shed_carved(path, chisel_radius, @habitat) }
  @mend.try_again()
  taken.keys()
}

// Has the wall come back where `carve` took it from.
pub fn World.restore_wall(edit self, cut: [Cell]) { @mend.add(cut, @habitat.cave) }

// A new stone, which isn't in the water yet.
pub fn World.pick_stone(edit self, center: Vec2) -> Shape {
  radius = space.between(edit @rng, 4.5, 8)
  Shape(Outline { center, radius, lumps: space.between(edit @rng, 0, tau) })
}

// The position in `boulders` of the one that's at this point, or else of one that's just beside it.
pub fn World.find_stone(self, at: Vec2) -> Size? {
  @boulders.find_where(one => one.has_cell(space.nearest_cell(at)))
    else @boulders.find_where(one => one.is_under(at))
}

// Takes the boulder that's here out of the water, if there is one.
pub fn World.lift_stone(edit self, at: Vec2) -> Shape? {
  stone = @boulders.remove(try @find_stone(at))
  stone.lift(edit @habitat)
  @mend.wait_for_boulder()
  stone.shape
}

pub fn World.has_room_for(self, shape: Shape) -> Bool {
  Boulder(shape, @habitat.cave, @boulders).has_room()
}

pub fn World.drop_stone(edit self, shape: Shape) {
  @boulders.push(Boulder(shape, @habitat.cave, @boulders))
  @mend.try_again()
  @splash(shape.outline.center, shape.outline.radius * 5)
}

pub fn World.drop_food(edit self, at: Vec2, crumbs: Int) {
  @splash(at, 6 + F32(crumbs))
  for _ in 0..crumbs {
    @food.add_crumb(space.somewhere_within(edit @rng, 4, at), @habitat.cave)
  }
}

fn World.splash(edit self, at: Vec2, reach: F32) {
  if not @habitat.cave.is_rock(space.nearest_cell(at)) { @splashes.push(Splash { at, reach }) }
}

pub fn World.fish_position(self, index: Int) -> Vec2 { space.position(@habitat.fish[index].at) }

pub fn World.nearest_fish(self, at: Vec2) -> Int? {
  claim if result is some(index) {
    0 <= index < @habitat.fish.size
  } else {
    @habitat.fish.is_empty()
  }

  List
    .filled_by(@habitat.fish.size, index => Int(index))
    .min_by(index => (@fish_position(index) - at).length())
}
