// A boulder, which can be dropped into the water and lifted out again.
import bytes { Bytes }
import shading { Vec2, vec2 }
import ../rules/cave { Cave }
import ../rules/fish { has_only_swum }
import ../rules/grid { Cell, Point }
import ../rules/habitat { Habitat, have_swum_up_to }
import ./escape { Escape }
import ./layout
import ./school { School, keeps_interests, step_seconds }
import ./shape { Shape }
import ./space

// A boulder takes at least this long to sink, and waits at most that long for fish to get clear.
const quickest_seconds: F32 = 0.4
const longest_seconds: F32 = 5

fn water_under(shape: Shape, cave: Cave) -> List<Cell> {
  claim every cell in result { shape.cells().has(cell) }

  shape.cells().filter(cell => not cave.is_rock(cell))
}

fn is_near(shape: Shape, at: Vec2) -> Bool {
  (at - shape.outline.center).length() <= shape.outline.extent() + 3
}

// Which way a sinking stone sweeps a fish, if it does. Those that are safe but near are kept off.
fn current_at(point: Point, shape: Shape, middles: [Vec2], escape: Escape, cave: Cave) -> Vec2? {
  at = space.position(point)
  offset = at - shape.outline.center
  outward = offset.normalize() else vec2(1, 0)
  if escape.way_out(point.cell(), outward, cave) is some(way) { return way }
  if not is_near(shape, at) { return none }
  if not shape.is_carved { return outward }

  // From inside a cut, outward may lead straight back under the stone.
  away = at - try middles.min_by(middle => (at - middle).length())
  if away.length() <= 3 { away.normalize() } else { none }
}

// `bed` has the cells that it may turn to rock, and `cells` those that it has.
pub type Boulder {
  pub readonly shape: Shape,
  bed: Set<Cell>,
  pub readonly cells: List<Cell> = [],
  age: F32 = 0,
  has_settled: Bool = false,
}

pub Boulder is Bytes

// Its bed is the water that it's dropped on, less what others are still sinking into. So it never
// takes another's place, even if that one is lifted and has to be put back.
pub fn Boulder.new(take shape: Shape, cave: Cave, others: [Boulder]) -> Boulder {
  var bed = Set.of(water_under(shape, cave))
  for other in others {
    if other.is_sinking() { bed.remove_all(other.bed) }
  }

  Boulder { shape, bed }
}

// Each boulder is sound, and no two have filled the same cell, or are sinking into the same one.
pub fn are_sound(boulders: [Boulder], cave: Cave) -> Bool {
  if not boulders.all(stone => stone.is_sound(cave)) { return false }
  filled = boulders.flat_map(stone => copy stone.cells)
  awaited = boulders.flat_map(stone => if stone.is_sinking() { stone.bed.keys() } else { [] })
  Set.of(filled).size == filled.size and Set.of(awaited).size == awaited.size
}

// Its bed still has the cells that have been cut out of its shape.
fn Boulder.is_sound(self, cave: Cave) -> Bool {
  if not @shape.is_sound() or not (0 <= @age < F32.infinity()) { return false }
  (covered, outline) = (Set.of(@shape.cells()), @shape.outline)
  @cells.all(cell => covered.has(cell) and @bed.has(cell) and cave.is_rock(cell))
    and @bed.keys().all(
      cell => layout.can_dig(cell)
        and (space.center(cell) - outline.center).max_abs_component() < outline.extent() + 2
    )
}

pub fn Boulder.has_room(self) -> Bool { not @bed.is_empty() }

pub fn Boulder.is_sinking(self) -> Bool { not @has_settled }

// It's gone if it has all been carved away, or if it was dropped where it had no room.
pub fn Boulder.is_gone(self) -> Bool { @cells.is_empty() and not @is_sinking() }

pub fn Boulder.fish_near(self, habitat: Habitat) -> Int {
  habitat.fish.count(one => is_near(@shape, space.position(one.at)))
}

pub fn Boulder.has_cell(self, cell: Cell) -> Bool { @cells.has(cell) }

pub fn Boulder.remove_cells_from(self, edit cells: Set<Cell>) {
  claim every cell: Cell {
    cells.has(cell) == (old cells.has(cell) and not @cells.has(cell))
  }

  for own in @cells { cells.swap_remove(own) }
}

pub fn Boulder.is_under(self, at: Vec2) -> Bool {
  @shape.outline.reach(at) < 1.5 and @cells.any(cell => (space.center(cell) - at).length() < 1.5)
}

spec fn adds_rock_only_in(cells: [Cell], before: Habitat, after: Habitat) -> Bool {
  every cell: Cell {
    if after.cave.is_rock(cell) { before.cave.is_rock(cell) or cells.has(cell) }
  }
}

// A sinking boulder drives the fish out, and spreads behind them. So it never shuts one into a
// crevice. Where they have no way out, it leaves their water alone.
pub fn Boulder.sink(edit self, edit habitat: Habitat, edit school: School) {
  claim habitat.fish.size == old habitat.fish.size and keeps_interests(old school, school)
  claim every index, one in old habitat.fish {
    has_only_swum(one, habitat.fish[index], old habitat.cave)
  }

  claim habitat.cave.has_all_rock_of(old habitat.cave)

  // It fills nothing that has been cut out of it.
  claim identical(@shape, old @shape) and adds_rock_only_in(@shape.cells(), old habitat, habitat)

  @age += step_seconds
  covered = water_under(@shape, habitat.cave)
  (escape, middles) = (Escape(covered, habitat.cave), @shape.middles())
  for index in 0..habitat.fish.size {
    invariant have_swum_up_to(index, old habitat, habitat)

    away = current_at(habitat.fish[index].at, @shape, middles, escape, habitat.cave) else continue
    school.startle(edit habitat, index, away)
  }

  unfilled = covered.filter(cell => @bed.has(cell))
  reached =
    unfilled.filter(cell => @shape.outline.reach(space.center(cell)) <= @age / quickest_seconds)
  clear = escape.left_behind(reached, habitat.fish.map(one => one.at.cell()))
  prove every cell in reached { covered.has(cell) }
  prove every cell in clear { covered.has(cell) }
  @fill(clear, edit habitat)
  @has_settled = clear.size == unfilled.size or @age >= longest_seconds
}

// Sets a boulder down at once, in water that has no fish yet.
pub fn Boulder.place(edit self, edit habitat: Habitat) {
  claim identical(habitat.fish, old habitat.fish)

  @fill(@bed.keys(), edit habitat)
  @has_settled = true
}

fn Boulder.fill(edit self, cells: [Cell], edit habitat: Habitat) {
  claim identical(habitat.fish, old habitat.fish)
  claim habitat.cave.has_all_rock_of(old habitat.cave)
  claim adds_rock_only_in(cells, old habitat, habitat)

  for cell in cells {
    if habitat.fill(cell) { @cells.push(cell) }
  }
}

pub fn Boulder.lift(self, edit habitat: Habitat) {
  for cell in @cells { habitat.carve(cell) }
}

// What the chisel has passed over is gone for good, even where it lay over other rock or had yet to
// sink. `path` has the middle of each cut.
pub fn Boulder.shed_carved(edit self, path: [Vec2], radius: F32, habitat: Habitat) {
  claim every cell: Cell {
    @cells.has(cell) == (old @cells.has(cell) and habitat.cave.is_rock(cell))
  }

  for at in path { @shape.cut(radius, at) }

  // Another boulder may come to fill these.
  @cells.retain(cell => habitat.cave.is_rock(cell))
}
