// The cave, its fish and their combined memory. Other modules can only change a Habitat through
// these methods, so its rules hold however the fish are steered, and whatever the viewer does.
import ./cave { Cave }
import ./fish { Fish, News, has_come_from, has_only_swum, has_sensed, has_swum, is_true_news }
import ./grid { Cell, Point, Stride }
import ./tally { Tally }

// `carved` has 1 for each cell that has ever been turned from rock to water. Only the picture uses
// it.
pub type Habitat {
  pub readonly cave: Cave,
  pub readonly fish: List<Fish>,
  pub readonly tally: Tally,
  pub readonly carved: List<u32> = List.filled(grid.cell_count, u32(0)),
}
  claim @carved.size == grid.cell_count
  // No fish is ever inside real rock.
  claim every one in @fish { not @cave.is_rock(one.at.cell()) }
  // The tally is exactly what the fish remember.
  claim every cell: Cell {
    @tally.rock_votes(cell) == @fish.count(one => one.memory.recall(cell) == :rock)
      and @tally.water_votes(cell) == @fish.count(one => one.memory.recall(cell) == :water)
  }

pub fn Habitat.new(take cave: Cave) -> Habitat {
  claim identical(result.cave, old cave) and result.fish.is_empty()

  Habitat { cave, fish: [], tally: Tally() }
}

// A file has no tally, so it can't have a wrong one. The votes are counted again.
pub data SavedHabitat { cave: Cave, fish: List<Fish>, carved: List<u32> }

pub Habitat is StandIn {
  fn stand_in(self) -> SavedHabitat { SavedHabitat { cave: @cave, fish: @fish, carved: @carved } }

  fn from_stand_in(take saved: SavedHabitat) -> Habitat? { Habitat.restore(saved) }
}

fn Habitat.restore(take saved: SavedHabitat) -> Habitat? {
  // Any habitat's own parts are accepted, and no fish learns or forgets anything.
  claim (result is not none)
    == (old saved.carved.size == grid.cell_count
      and every one in old saved.fish { not (old saved.cave).is_rock(one.at.cell()) })
  claim if result is some(back) {
    identical(back.fish, old saved.fish)
      and identical(back.cave, old saved.cave)
      and identical(back.carved, old saved.carved)
  }

  SavedHabitat { cave, fish, carved } = take saved
  if carved.size != grid.cell_count or fish.any(one => cave.is_rock(one.at.cell())) { return none }
  var tally = Tally()
  for one in fish { one.memory.add_votes(edit tally) }
  Habitat { cave, fish, tally, carved }
}

// Adds a fish that knows nothing, unless there's rock at that point.
pub fn Habitat.release(edit self, at: Point) -> Bool {
  claim result == not @cave.is_rock(at.cell())
  claim @fish.size == old @fish.size + (if result { 1 } else { 0 })
  claim every index, one in old @fish { identical(@fish[index], one) }
  claim if result { is_newborn(@fish[@fish.size - 1], at) }
  claim identical(@cave, old @cave)

  if @cave.is_rock(at.cell()) { return false }
  @fish.push(Fish(at))
  true
}

spec fn is_newborn(fish: Fish, at: Point) -> Bool {
  fish.at == at and every cell: Cell { fish.memory.recall(cell) == :unknown }
}

spec fn differ_only_at(cell: Cell, before: Cave, after: Cave) -> Bool {
  every other: Cell {
    other == cell or after.is_rock(other) == before.is_rock(other)
  }
}

// Turns a cell to water. No fish is told.
pub fn Habitat.carve(edit self, cell: Cell) {
  claim not @cave.is_rock(cell)
  claim differ_only_at(cell, old @cave, @cave)
  claim identical(@fish, old @fish)

  if @cave.is_rock(cell) { @carved[cell.index()] = 1 }
  @cave.set_rock(cell, false)
}

// Turns a cell to rock, unless there's a fish in it. No fish is told.
pub fn Habitat.fill(edit self, cell: Cell) -> Bool {
  claim result == every one in @fish { one.at.cell() != cell }
  claim @cave.is_rock(cell) == result
  claim differ_only_at(cell, old @cave, @cave)
  claim identical(@fish, old @fish)

  if @fish.any(one => one.at.cell() == cell) { return false }
  @cave.set_rock(cell, true)
  true
}

pub spec fn changes_only(index: Int, before: Habitat, after: Habitat) -> Bool {
  identical(after.cave, before.cave)
    and after.fish.size == before.fish.size
    and every other, one in before.fish { other == index or identical(after.fish[other], one) }
}

pub fn Habitat.sense(edit self, index: Size) -> News {
  require index < @fish.size
  claim changes_only(index, old self, self)
  claim has_sensed(old @fish[index], @fish[index], @cave)
  claim is_true_news(result, old @fish[index], @cave)

  @fish[index].sense(@cave, edit @tally)
}

pub fn Habitat.swim(edit self, index: Size, dx: Stride, dy: Stride) -> Bool {
  require index < @fish.size
  claim changes_only(index, old self, self)
  claim has_swum(old @fish[index], @fish[index], @cave, dx, dy)
  claim has_come_from(old @fish[index].at, @fish[index], @cave)
  claim result or identical(@fish[index], old @fish[index])

  @fish[index].swim(@cave, dx, dy)
}

// The fish before `next` have swum a stride at most, and nothing else has changed.
pub spec fn have_swum_up_to(next: Int, before: Habitat, after: Habitat) -> Bool {
  identical(after.cave, before.cave)
    and after.fish.size == before.fish.size
    and every index, one in before.fish {
      if index < next {
        has_only_swum(one, after.fish[index], after.cave)
      } else {
        identical(after.fish[index], one)
      }
    }
}
