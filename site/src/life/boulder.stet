// A boulder, which can be dropped into the water and lifted out again.
import shading { Vec2, sin, vec2 }
import ../rules/fish { has_only_swum }
import ../rules/grid { Cell }
import ../rules/habitat { Habitat, have_swum_up_to }
import ./school { School, keeps_interests, step_seconds }
import ./space

// A boulder takes at least this long to sink, and waits at most that long for fish to get clear.
const quickest_seconds: F32 = 0.4
const longest_seconds: F32 = 2.5

// A lumpy circle. `lumps` is any number, and chooses the shape.
pub data Outline { center: Vec2, radius: F32, lumps: F32 }

// This is 0 at the center and 1 on the outline.
pub fn Outline.reach(self, at: Vec2) -> F32 {
  offset = at - @center
  angle = offset.y.atan2(offset.x + 0.0001)
  bulge = sin(angle * 2 + @lumps) * 0.14 + sin(angle * 3 + @lumps * 7) * 0.08
  offset.length() / (@radius * (1 + bulge))
}

// `cells` are those that it has turned to rock, and `spread` is the reach that it has filled.
pub type Boulder {
  pub readonly outline: Outline,
  cells: List<Cell> = [],
  pub readonly spread: F32 = 0,
  age: F32 = 0,
}

pub fn Boulder.new(outline: Outline) -> Boulder { Boulder { outline } }

pub fn Boulder.is_sinking(self) -> Bool { @spread < 1 and @age < longest_seconds }

// It's gone if it has all been carved away, or if it was dropped where there was already rock.
pub fn Boulder.is_gone(self) -> Bool { @cells.is_empty() and not @is_sinking() }

pub fn Boulder.has_cell(self, cell: Cell) -> Bool { @cells.has(cell) }

pub fn Boulder.is_under(self, at: Vec2) -> Bool {
  @outline.reach(at) < 1.5 and @cells.any(cell => (space.center(cell) - at).length() < 1.5)
}

// A sinking boulder drives the fish outward, and spreads from its center only as far as the nearest
// of them. One that's cornered against other rock stops it short for good, and may be walled in
// until it's lifted.
pub fn Boulder.sink(edit self, edit habitat: Habitat, edit school: School) {
  claim habitat.fish.size == old habitat.fish.size and keeps_interests(old school, school)
  claim every index, one in old habitat.fish {
    has_only_swum(one, habitat.fish[index], old habitat.cave)
  }

  claim habitat.cave.has_all_rock_of(old habitat.cave)

  @age += step_seconds
  var room = min(@age / quickest_seconds, 1)
  for index in 0..habitat.fish.size {
    invariant have_swum_up_to(index, old habitat, habitat)

    at = space.position(habitat.fish[index].at)
    if (at - @outline.center).length() > @outline.radius * 1.3 + 3 { continue }
    room = min(room, @outline.reach(at) - 1.2 / @outline.radius)
    school.startle(edit habitat, index, (at - @outline.center).normalize() else vec2(1, 0))
  }

  if room > @spread { @spread_to(room, edit habitat) }
}

pub fn Boulder.spread_to(edit self, reach: F32, edit habitat: Habitat) {
  claim identical(habitat.fish, old habitat.fish)
  claim habitat.cave.has_all_rock_of(old habitat.cave)

  @spread = reach
  for cell in space.cells_within(@outline.radius * 1.3, @outline.center) {
    if habitat.cave.is_rock(cell) or @outline.reach(space.center(cell)) > reach { continue }
    if habitat.fill(cell) { @cells.push(cell) }
  }
}

pub fn Boulder.lift(self, edit habitat: Habitat) {
  for cell in @cells { habitat.carve(cell) }
}

// Lets go of any cells that have been carved away, since another boulder may come to fill them.
pub fn Boulder.shed_carved(edit self, habitat: Habitat) {
  @cells.retain(cell => habitat.cave.is_rock(cell))
}
