// What a fish can do: sense the cells around it, and swim. Where it wants to go is decided
// elsewhere, but these two methods are the only way to change it.
import bytes { Bytes }
import ./cave { Cave }
import ./grid { Cell, Point, Stride }
import ./memory { Memory, are_further_than, are_rivals, votes_of_others }
import ./tally { Belief, Tally }

part proofs/fish

// How far a fish can feel the water that it pushes, in cells. That's about twice its own length.
pub const sensing_range = 4

// A fish forgets nothing that's within this many cells of it, both across and down.
const retained_range = 50

pub type Fish { pub readonly at: Point, pub readonly memory: Memory }

pub Fish is Bytes

pub fn Fish.new(at: Point) -> Fish { Fish { at, memory: Memory() } }

// What a fish noticed: the cells that weren't as it remembered, whether any of those is a gap where
// it remembered rock, and whether any wall was new to it.
pub data News { changed: List<Cell> = [], has_gap: Bool = false, has_new_wall: Bool = false }

// The 4 is written out, so that a slip in `sensing_range` breaks a proof.
pub spec fn is_in_range(a: Cell, b: Cell) -> Bool {
  claim if result { not are_further_than(sensing_range, a, b) }

  (a.x - b.x) * (a.x - b.x) + (a.y - b.y) * (a.y - b.y) <= 4 * 4
}

pub spec fn knows(memory: Memory, cave: Cave, cell: Cell) -> Bool {
  memory.recall(cell) == (if cave.is_rock(cell) { Belief.rock } else { Belief.water })
}

// Whether a fish that senses from here needs the room that a cell's place would take up.
pub spec fn is_crowded_out(here: Cell, cell: Cell) -> Bool {
  claim if result { are_further_than(retained_range, here, cell) }

  any sensed: Cell { is_in_range(here, sensed) and are_rivals(sensed, cell) }
}

// The rule for sensing. The fish learns the truth about each cell in its range. Beyond that it
// believes what it did, except for the places that have to make room.
pub spec fn has_learned(before: Fish, after: Memory, cave: Cave) -> Bool {
  here = before.at.cell()
  every cell: Cell {
    if is_in_range(here, cell) {
      knows(after, cave, cell)
    } else if is_crowded_out(here, cell) {
      after.recall(cell) == :unknown
    } else {
      after.recall(cell) == before.memory.recall(cell)
    }
  }
}

pub spec fn has_sensed(before: Fish, after: Fish, cave: Cave) -> Bool {
  after.at == before.at and has_learned(before, after.memory, cave)
}

// Whether a fish is about to find a cell to be other than it remembers.
pub spec fn is_surprise(fish: Fish, cave: Cave, cell: Cell) -> Bool {
  is_in_range(fish.at.cell(), cell)
    and fish.memory.recall(cell) == (if cave.is_rock(cell) { Belief.water } else { Belief.rock })
}

pub spec fn is_gap(fish: Fish, cave: Cave, cell: Cell) -> Bool {
  is_surprise(fish, cave, cell) and not cave.is_rock(cell)
}

spec fn is_new_wall(fish: Fish, cave: Cave, cell: Cell) -> Bool {
  is_in_range(fish.at.cell(), cell) and cave.is_rock(cell) and fish.memory.recall(cell) == :unknown
}

// The rule for news. It lists each cell that's corrected, once, and no others.
pub spec fn is_true_news(news: News, before: Fish, cave: Cave) -> Bool {
  news.changed.all_distinct(cell => cell)
    and (every cell: Cell { news.changed.has(cell) == is_surprise(before, cave, cell) })
    and news.has_gap == (any cell: Cell { is_gap(before, cave, cell) })
    and news.has_new_wall == (any cell: Cell { is_new_wall(before, cave, cell) })
}

pub fn Fish.sense(edit self, cave: Cave, edit tally: Tally) -> News {
  claim has_sensed(old self, self, cave)
  claim is_true_news(result, old self, cave)

  // Sensing never leaves a fish with fewer places, and costs it nothing where it has been before.
  claim @memory.place_count() >= (old @memory).place_count()
  claim if every cell: Cell {
    if is_in_range(@at.cell(), cell) { (old @memory).recall(cell) != :unknown }
  } {
    every cell: Cell {
      is_in_range(@at.cell(), cell) or @memory.recall(cell) == (old @memory).recall(cell)
    }
  }

  claim every cell: Cell {
    votes_of_others(@memory, tally, cell) == votes_of_others(old @memory, old tally, cell)
  }

  here = @at.cell()
  var news = News {}
  spec var felt: List<Cell> = []
  for dy in -sensing_range..=sensing_range {
    invariant has_felt(felt, old self, @memory, cave) and is_news_of(felt, news, old self, cave)
    invariant are_cells_before(-sensing_range, dy, here, felt)

    for dx in -sensing_range..=sensing_range {
      invariant has_felt(felt, old self, @memory, cave)
      invariant is_news_of(felt, news, old self, cave)
      invariant are_cells_before(dx, dy, here, felt)

      if dx * dx + dy * dy > sensing_range * sensing_range { continue }
      cell = here.offset(dx, dy) else continue
      truth = if cave.is_rock(cell) { Belief.rock } else { Belief.water }
      belief = @memory.recall(cell)
      proof is_yet_to_be_felt(cell, felt, old self, @memory, cave)
      spec felt = felt + [cell]
      if belief == truth { continue }

      @memory.learn(cell, truth, edit tally)
      if belief != :unknown {
        news.changed.push(cell)
        if belief == :rock { news.has_gap = true }
      } else if truth == :rock {
        news.has_new_wall = true
      }
    }
  }

  proof all_are_felt(felt, news, old self, @memory, cave)
  news
}

// Whether the whole rectangle that a move spans is free of rock, both real and remembered. So a
// fish can't even cut a corner.
spec fn is_way_clear(from: Cell, to: Cell, memory: Memory, cave: Cave) -> Bool {
  to == from or every cell: Cell {
    is_crossed = min(from.x, to.x) <= cell.x <= max(from.x, to.x)
      and min(from.y, to.y) <= cell.y <= max(from.y, to.y)
    if is_crossed { not cave.is_rock(cell) and memory.recall(cell) != :rock }
  }
}

// The rule for swimming. A fish makes the move if the way is clear, and otherwise stays where it
// is. Either way it learns nothing.
pub spec fn has_swum(before: Fish, after: Fish, cave: Cave, dx: Stride, dy: Stride) -> Bool {
  goal = before.at.moved(dx, dy) else before.at
  identical(after.memory, before.memory)
    and after.at
      == (if is_way_clear(before.at.cell(), goal.cell(), before.memory, cave) {
        goal
      } else {
        before.at
      })
}

// Whether two points are no further apart than this many strides, both across and down.
spec fn is_within_strides(count: Int, a: Point, b: Point) -> Bool {
  (a.x - b.x).abs() <= count * 255 and (a.y - b.y).abs() <= count * 255
}

pub spec fn is_clear_stride(from: Point, to: Point, memory: Memory, cave: Cave) -> Bool {
  is_within_strides(1, from, to) and is_way_clear(from.cell(), to.cell(), memory, cave)
}

// Whether a fish has come from a point by one stride at most, through nothing that's rock or that
// it now remembers as rock.
pub spec fn has_come_from(start: Point, fish: Fish, cave: Cave) -> Bool {
  is_clear_stride(start, fish.at, fish.memory, cave)
}

pub spec fn has_only_swum(before: Fish, after: Fish, cave: Cave) -> Bool {
  identical(after.memory, before.memory) and has_come_from(before.at, after, cave)
}

// Whether two points are joined by at most this many clear strides.
pub spec fn can_swim(strides: Int, from: Point, to: Point, memory: Memory, cave: Cave) -> Bool {
  claim if result and strides >= 0 { is_within_strides(strides, from, to) }

  if strides <= 0 { return from == to }
  any last: Point {
    can_swim(strides - 1, from, last, memory, cave) and is_clear_stride(last, to, memory, cave)
  }
}

// Returns false if the way is blocked.
pub fn Fish.swim(edit self, cave: Cave, dx: Stride, dy: Stride) -> Bool {
  claim has_swum(old self, self, cave, dx, dy)
  claim if result { @at.x == old @at.x + dx and @at.y == old @at.y + dy } else { @at == old @at }

  goal = @at.moved(dx, dy) else return false
  (from, to) = (@at.cell(), goal.cell())
  is_clear = to == from
    or (@can_enter(cave, from)
      and @can_enter(cave, to)
      and @can_enter(cave, Cell { x: from.x, y: to.y })
      and @can_enter(cave, Cell { x: to.x, y: from.y }))
  if is_clear { @at = goal }
  is_clear
}

fn Fish.can_enter(self, cave: Cave, cell: Cell) -> Bool {
  not cave.is_rock(cell) and @memory.recall(cell) != :rock
}
