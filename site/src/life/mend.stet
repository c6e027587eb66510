// The wall that's coming back where cuts have been undone.
import bytes { Bytes }
import ../rules/cave { Cave }
import ../rules/fish { has_only_swum }
import ../rules/grid { Cell }
import ../rules/habitat { Habitat, have_swum_up_to }
import ./escape { Escape }
import ./school { School, keeps_interests }

// A wall is `stuck` once it has closed all that it can, so any of it that's left has fish trapped
// in it.
type Stage = closing | stuck | waiting_for_boulder

// A file only says whether the wall is paused. That's enough, since a boulder that was in the hand
// is put back as the file opens, which sets the wall closing again.
Stage is StandIn {
  fn stand_in(self) -> Bool { self != :closing }

  fn from_stand_in(take is_paused: Bool) -> Stage? {
    if is_paused { :stuck } else { :closing }
  }
}

// `cells` has the water that's still to be turned to wall. Cuts that are undone in quick succession
// close as one, so a fish can leave one of them through another.
pub type Mend { pub readonly cells: Set<Cell> = Set(), stage: Stage = :closing }

pub Mend is Bytes { stage as "is_paused" }

pub fn Mend.new() -> Mend { Mend {} }

pub fn Mend.is_sound(self, cave: Cave) -> Bool { not @cells.any(cell => cave.is_rock(cell)) }

pub fn Mend.is_closing(self) -> Bool { not @cells.is_empty() and @stage == :closing }

pub fn Mend.has_trapped_fish(self, habitat: Habitat) -> Bool {
  if @cells.is_empty() { return false }

  // This saves a search of all their water.
  if @stage == :stuck { return true }
  escape = Escape(@cells.keys(), habitat.cave)
  habitat.fish.any(one => escape.traps(one.at.cell()))
}

// A closing wall could shut fish into a lifted boulder's place, and then it couldn't be put back.
pub fn Mend.wait_for_boulder(edit self) { @stage = :waiting_for_boulder }

// A cut, an undo or a dropped stone may have ended whatever stopped the wall.
pub fn Mend.try_again(edit self) { @stage = :closing }

pub fn Mend.add(edit self, cut: [Cell], cave: Cave) {
  @cells.extend(cut)
  @give_way_to_stones(cave)
  @try_again()
}

// A cell that a stone has filled is the stone's, and is water once that's lifted.
pub fn Mend.give_way_to_stones(edit self, cave: Cave) {
  @cells.retain(cell => not cave.is_rock(cell))
}

// Leaves a cell open after all. Returns true if it was to be closed.
pub fn Mend.give_up(edit self, cell: Cell) -> Bool { @cells.swap_remove(cell) }

// There's new rock only where the wall was to close, and no more of it is to close than before.
pub spec fn has_only_closed(before: Mend, after: Mend, was: Cave, cave: Cave) -> Bool {
  every cell: Cell {
    before.cells.has(cell)
      or (not after.cells.has(cell) and cave.is_rock(cell) == was.is_rock(cell))
  }
}

// Sweeps the fish toward open water, and fills every cell that none of them needs to get there. A
// stone only fills behind the last fish, but a long wall would always have one at its edge.
pub fn Mend.close(edit self, edit habitat: Habitat, edit school: School) {
  claim habitat.fish.size == old habitat.fish.size and keeps_interests(old school, school)
  claim every index, one in old habitat.fish {
    has_only_swum(one, habitat.fish[index], old habitat.cave)
  }

  claim habitat.cave.has_all_rock_of(old habitat.cave)
  claim has_only_closed(old self, self, old habitat.cave, habitat.cave)

  escape = Escape(@cells.keys(), habitat.cave)
  for index in 0..habitat.fish.size {
    invariant have_swum_up_to(index, old habitat, habitat)

    (cell, heading) = (habitat.fish[index].at.cell(), school.minds[index].heading)
    away = escape.way_out(cell, heading, habitat.cave) else continue
    school.startle(edit habitat, index, away)
  }

  occupied = habitat.fish.map(one => one.at.cell())
  needed = escape.needed_by(occupied, habitat.cave)
  for cell in @cells {
    if not needed.has(cell) { _ = habitat.fill(cell) }
  }

  @cells.retain(cell => needed.has(cell))

  // Any fish that are left are trapped, until something else changes the cave.
  if not occupied.any(cell => escape.leads_out(cell)) { @stage = :stuck }
}
