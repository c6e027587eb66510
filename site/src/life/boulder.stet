// A boulder, which can be dropped into the water and lifted out again.
import shading { Vec2, sin, vec2 }
import ../rules/cave { Cave }
import ../rules/fish { has_only_swum }
import ../rules/grid { Cell, Point }
import ../rules/habitat { Habitat, have_swum_up_to }
import ./escape { Escape }
import ./school { School, keeps_interests, step_seconds }
import ./space

// A boulder takes at least this long to sink, and waits at most that long for fish to get clear.
const quickest_seconds: F32 = 0.4
const longest_seconds: F32 = 5

// A lumpy circle. `lumps` is any number, and chooses the shape.
pub data Outline { center: Vec2, radius: F32, lumps: F32 }

// This is 0 at the center and 1 on the outline.
pub fn Outline.reach(self, at: Vec2) -> F32 {
  offset = at - @center
  angle = offset.y.atan2(offset.x + 0.0001)
  bulge = sin(angle * 2 + @lumps) * 0.14 + sin(angle * 3 + @lumps * 7) * 0.08
  offset.length() / (@radius * (1 + bulge))
}

fn Outline.water_within(self, cave: Cave) -> List<Cell> {
  space.cells_within(@radius * 1.3, @center)
    .filter(cell => not cave.is_rock(cell) and @reach(space.center(cell)) <= 1)
}

// Which way a sinking stone sweeps a fish, if it does. Those that are safe but near are kept off.
fn Outline.current_at(self, point: Point, escape: Escape, cave: Cave) -> Vec2? {
  offset = space.position(point) - @center
  outward = offset.normalize() else vec2(1, 0)
  if escape.way_out(point.cell(), outward, cave) is some(way) { return way }
  if offset.length() <= @radius * 1.3 + 3 { outward } else { none }
}

// `bed` has the cells that it may turn to rock, and `cells` those that it has.
pub type Boulder {
  pub readonly outline: Outline,
  bed: Set<Cell>,
  cells: List<Cell> = [],
  age: F32 = 0,
  has_settled: Bool = false,
}

// Its bed is the water that it's dropped on, less what others are still sinking into. So it never
// takes another's place, even if that one is lifted and has to be put back.
pub fn Boulder.new(outline: Outline, cave: Cave, others: [Boulder]) -> Boulder {
  var bed = Set.of(outline.water_within(cave))
  for other in others {
    if other.is_sinking() { bed.remove_all(other.bed) }
  }

  Boulder { outline, bed }
}

pub fn Boulder.has_room(self) -> Bool { not @bed.is_empty() }

pub fn Boulder.is_sinking(self) -> Bool { not @has_settled }

// It's gone if it has all been carved away, or if it was dropped where it had no room.
pub fn Boulder.is_gone(self) -> Bool { @cells.is_empty() and not @is_sinking() }

pub fn Boulder.has_cell(self, cell: Cell) -> Bool { @cells.has(cell) }

pub fn Boulder.is_under(self, at: Vec2) -> Bool {
  @outline.reach(at) < 1.5 and @cells.any(cell => (space.center(cell) - at).length() < 1.5)
}

// A sinking boulder drives the fish out, and spreads behind them. So it never shuts one into a
// crevice. Where they have no way out, it leaves their water alone.
pub fn Boulder.sink(edit self, edit habitat: Habitat, edit school: School) {
  claim habitat.fish.size == old habitat.fish.size and keeps_interests(old school, school)
  claim every index, one in old habitat.fish {
    has_only_swum(one, habitat.fish[index], old habitat.cave)
  }

  claim habitat.cave.has_all_rock_of(old habitat.cave)

  @age += step_seconds
  covered = @outline.water_within(habitat.cave)
  escape = Escape(covered, habitat.cave)
  for index in 0..habitat.fish.size {
    invariant have_swum_up_to(index, old habitat, habitat)

    away = @outline.current_at(habitat.fish[index].at, escape, habitat.cave) else continue
    school.startle(edit habitat, index, away)
  }

  unfilled = covered.filter(cell => @bed.has(cell))
  reached = unfilled.filter(cell => @outline.reach(space.center(cell)) <= @age / quickest_seconds)
  clear = escape.left_behind(reached, habitat.fish.map(one => one.at.cell()))
  @fill(clear, edit habitat)
  @has_settled = clear.size == unfilled.size or @age >= longest_seconds
}

// Sets a boulder down at once, in water that has no fish yet.
pub fn Boulder.place(edit self, edit habitat: Habitat) {
  claim identical(habitat.fish, old habitat.fish)

  @fill(@bed.keys(), edit habitat)
  @has_settled = true
}

fn Boulder.fill(edit self, cells: [Cell], edit habitat: Habitat) {
  claim identical(habitat.fish, old habitat.fish)
  claim habitat.cave.has_all_rock_of(old habitat.cave)

  for cell in cells {
    if habitat.fill(cell) { @cells.push(cell) }
  }
}

pub fn Boulder.lift(self, edit habitat: Habitat) {
  for cell in @cells { habitat.carve(cell) }
}

// Lets go of any cells that have been carved away, since another boulder may come to fill them.
pub fn Boulder.shed_carved(edit self, habitat: Habitat) {
  @cells.retain(cell => habitat.cave.is_rock(cell))
}
