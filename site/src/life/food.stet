// Crumbs of food, and their scent. The scent spreads through the real water, so it can lure fish
// down a passage that they don't know, or up to a wall that's no longer there.
import bytes { Bytes }
import shading { Vec2 }
import ../rules/cave { Cave }
import ../rules/grid { Cell }
import ./space

pub const bites_per_crumb = 14
const most_crumbs = 400
const seconds_to_rot: F32 = 90
const scent_reach: F32 = 28
const seconds_per_spread: F32 = 0.5

pub data Crumb { at: Vec2, bites: i32 = bites_per_crumb, age: F32 = 0 }

fn Crumb.is_sound(self) -> Bool {
  space.is_near_cave(@at) and 0 <= @bites <= bites_per_crumb and 0 <= @age < F32.infinity()
}

fn Crumb.is_finished(self, cave: Cave) -> Bool {
  @bites <= 0 or @age >= seconds_to_rot or cave.is_rock(space.nearest_cell(@at))
}

// `crumbs` has the oldest first. For each cell, `scent` has the position of the one that it smells
// of, or `no_scent`. Finished crumbs stay until the scent is spread again, or their room is needed.
pub type Food { pub readonly crumbs: List<Crumb> = [], scent: List<i32>, until_spread: F32 = 0 }
  claim @crumbs.size <= 400

pub Food is Bytes

const no_scent: i32 = -1

pub fn Food.new() -> Food { Food { scent: List.filled(grid.cell_count, no_scent) } }

pub fn Food.is_sound(self) -> Bool {
  @crumbs.all(crumb => crumb.is_sound())
    and @scent.size == grid.cell_count
    and @scent.all(source => no_scent <= source < @crumbs.size)
    and 0 <= @until_spread <= seconds_per_spread
}

// Past the limit, a new crumb replaces the oldest.
pub fn Food.add_crumb(edit self, at: Vec2, cave: Cave) {
  // A crumb that lands on water is always added, and one that lands on rock replaces nothing.
  claim if cave.is_rock(space.nearest_cell(at)) {
    identical(self, old self)
  } else {
    @crumbs.size == min(old @crumbs.size + 1, 400) and identical(@crumbs[@crumbs.size - 1].at, at)
  }

  if cave.is_rock(space.nearest_cell(at)) { return }
  if @crumbs.size == most_crumbs {
    @remove_crumb(@crumbs.find_where(crumb => crumb.is_finished(cave)) else 0)
  }

  @crumbs.push(Crumb { at })
}

// Its scent goes with it, and every other scent stays with its own crumb.
fn Food.remove_crumb(edit self, index: Size) {
  _ = @crumbs.remove(index)
  for edit source in @scent {
    if source == index { source = no_scent } else if source > index { source -= 1 }
  }
}

pub fn Food.step(edit self, cave: Cave, seconds: F32) {
  if @crumbs.is_empty() { return }
  for edit crumb in @crumbs { crumb.age += seconds }
  @until_spread -= seconds
  if @until_spread > 0 { return }

  @until_spread = seconds_per_spread
  @crumbs.retain(crumb => not crumb.is_finished(cave))
  @spread_scent(cave)
}

// Floods outward from all of the crumbs at once, so each cell smells of the nearest.
fn Food.spread_scent(edit self, cave: Cave) {
  @scent.fill(no_scent)
  var frontier = Deque<(Cell, i32)>()
  for index, crumb in @crumbs {
    frontier.push_back((space.nearest_cell(crumb.at), i32(index)))
  }

  while frontier.pop_front() is some((cell, source)) {
    for (dx, dy) in [(1, 0), (-1, 0), (0, 1), (0, -1)] {
      next = cell.offset(dx, dy) else continue
      if @scent[next.index()] != no_scent or cave.is_rock(next) { continue }
      if (space.center(next) - @crumbs[source].at).length() > scent_reach { continue }
      @scent[next.index()] = source
      frontier.push_back((next, source))
    }
  }
}

// The position in `crumbs` of the one that can be smelled from a cell.
pub fn Food.smelled_from(self, cell: Cell) -> Int? {
  source = @scent[cell.index()]
  if source != no_scent and @crumbs[source].bites > 0 { source } else { none }
}

pub fn Food.bite(edit self, index: Int) { @crumbs[index].bites -= 1 }
