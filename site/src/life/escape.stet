// The ways out from under a sinking stone or a closing wall, and from any crevice that it would
// close off.
import shading { Vec2 }
import ../rules/cave { Cave }
import ../rules/grid { Cell }
import ./space

// Water that's left with fewer cells than this is a crevice, and no fish may be shut into it.
const least_room = 100

// `depths` has the number of cells that a fish would have to swim to be safe. Cells that have no
// way out are `dead_ends`, and those that are in neither are safe already.
pub type Escape { depths: Map<Cell, Int>, dead_ends: Set<Cell> }

// `covered` is the water that's still to be turned to rock.
pub fn Escape.new(covered: [Cell], cave: Cave) -> Escape {
  new_rock = Set.of(covered)
  var doomed = copy new_rock, safe = Set<Cell>(), frontier = Deque<(Cell, Int)>()
  for cell in covered {
    for next in space.water_beside(cell, cave) {
      if not doomed.has(next) and not safe.has(next) {
        room = room_at(next, new_rock, cave)
        edit kind = if room.size < least_room { doomed } else { safe }
        for one in room { kind.add(one) }
      }

      if safe.has(next) { frontier.push_back((cell, 1)) }
    }
  }

  var depths = Map<Cell, Int>()
  while frontier.pop_front() is some((cell, depth)) {
    if not doomed.has(cell) { continue }
    _ = doomed.swap_remove(cell)
    depths[cell] = depth
    for next in space.water_beside(cell, cave) { frontier.push_back((next, depth + 1)) }
  }

  Escape { depths, dead_ends: doomed }
}

// The water that's joined to a cell once the new rock is there, or enough not to be a crevice.
fn room_at(start: Cell, new_rock: Set<Cell>, cave: Cave) -> Set<Cell> {
  var room = Set<Cell>(), frontier = Deque<Cell>()
  frontier.push_back(start)
  while room.size < least_room and frontier.pop_front() is some(cell) {
    if new_rock.has(cell) or room.has(cell) { continue }
    room.add(cell)
    for next in space.water_beside(cell, cave) { frontier.push_back(next) }
  }

  room
}

fn Escape.depth(self, cell: Cell) -> Int { @depths.get(cell) else 0 }

// Whether a fish in this cell has yet to get out, and can.
pub fn Escape.leads_out(self, cell: Cell) -> Bool { @depths.has(cell) }

// Whether a fish in this cell has yet to get out, and can't.
pub fn Escape.traps(self, cell: Cell) -> Bool { @dead_ends.has(cell) }

// Which way leads out from a cell, or none if it's safe or has no way out. Of equally short ways,
// it leans toward `outward`.
pub fn Escape.way_out(self, cell: Cell, outward: Vec2, cave: Cave) -> Vec2? {
  depth = try @depths.get(cell)
  var way = Vec2.zero()
  for next in space.water_beside(cell, cave) {
    step = space.center(next) - space.center(cell)
    if @depth(next) < depth { way += step * (1.1 + step.dot(outward)) }
  }

  way.normalize()
}

// Those of the cells that can be filled without cutting off a fish, given the cells that have one.
// They're deeper than any fish, whose way out only leads through shallower ones.
pub fn Escape.left_behind(self, cells: [Cell], occupied: [Cell]) -> List<Cell> {
  deepest = occupied.map(cell => @depth(cell)).max() else 0
  is_any_trapped = occupied.any(cell => @traps(cell))
  cells.filter(cell => if @traps(cell) { not is_any_trapped } else { @depth(cell) > deepest })
}

// The water that has to stay open, given the cells that have a fish. That's each fish's shortest
// ways out, or all of its water if it has none.
pub fn Escape.needed_by(self, occupied: [Cell], cave: Cave) -> Set<Cell> {
  var needed = Set<Cell>()
  var waiting = occupied.filter(cell => @leads_out(cell) or @traps(cell))
  while waiting.pop() is some(cell) {
    if not needed.add(cell) { continue }
    for next in space.water_beside(cell, cave) {
      if @traps(next) or 0 < @depth(next) < @depth(cell) { waiting.push(next) }
    }
  }

  needed
}
