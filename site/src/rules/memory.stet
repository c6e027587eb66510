// What one fish remembers: a patchwork of places, each of which is a small square of cells.
//
// The patchwork wraps around the cave like a repeating tile, so each place has just one slot that
// it can go in. Recalling a cell needs no search, and a new place only ever displaces a distant
// one.
import bytes { Bytes }
import ./grid { Cell }
import ./tally { Belief, Tally }

pub const place_side = 5
const cells_per_place = place_side * place_side
const patchwork_side = 12

// How many places a fish can remember.
pub const capacity = patchwork_side * patchwork_side

const places_across = grid.columns / place_side
const places_in_cave = places_across * grid.rows / place_side

type PlaceId = u16 where it < places_in_cave
type Slot = Int where 0 <= it < capacity

// Which of its place's cells a cell is.
type Spot = Int where 0 <= it < cells_per_place

// For each slot, `places` says which place is in it. Each of that place's cells has a bit in
// `known`, and another in `rock`. In a browser, arrays of numbers are quicker than an array of
// records.
pub type Memory { places: [PlaceId; capacity], known: [u32; capacity], rock: [u32; capacity] }
  // A slot that's in use holds a place that belongs there, and has no bits but its cells'.
  claim every slot in 0..capacity {
    @known[slot] == 0 or (slot_for(@places[slot]) == slot and @known[slot] < 1 << cells_per_place)
  }

pub Memory is Bytes

pub fn Memory.new() -> Memory {
  claim every cell: Cell { result.recall(cell) == :unknown }

  Memory { places: [0; capacity], known: [0; capacity], rock: [0; capacity] }
}

fn place_of(cell: Cell) -> PlaceId {
  u16(cell.y / place_side * places_across + cell.x / place_side)
}

fn slot_of(cell: Cell) -> Slot {
  cell.y / place_side % patchwork_side * patchwork_side + cell.x / place_side % patchwork_side
}

spec fn slot_for(id: Int) -> Int {
  id / places_across % patchwork_side * patchwork_side + id % places_across % patchwork_side
}

fn spot_of(cell: Cell) -> Spot { cell.y % place_side * place_side + cell.x % place_side }

fn bit_of(cell: Cell) -> u32 { u32(1) <<% spot_of(cell) }

fn cell_at(id: PlaceId, spot: Spot) -> Cell {
  Cell {
    x: id % places_across * place_side + spot % place_side,
    y: id / places_across * place_side + spot / place_side,
  }
}

pub fn Memory.recall(self, cell: Cell) -> Belief {
  slot = slot_of(cell)
  if @places[slot] != place_of(cell) or @known[slot] & bit_of(cell) == 0 { return :unknown }
  if @rock[slot] & bit_of(cell) == 0 { :water } else { :rock }
}

// Whether there's an answer for any cell of a place. The cave's places are numbered row by row.
spec fn knows_place(memory: Memory, number: Int) -> Bool {
  any cell: Cell {
    cell.y / 5 * 64 + cell.x / 5 == number and memory.recall(cell) != :unknown
  }
}

// How many of the cave's places a memory can answer for, however it stores them.
pub spec fn places_known(memory: Memory) -> Int {
  range_list(0, places_in_cave).count(number => knows_place(memory, number))
}

pub fn Memory.place_count(self) -> Int {
  claim result == places_known(self)
  claim result <= 144

  proof slots_count_places(self, capacity)
  @known.count(bits => bits != 0)
}

// A tally of this memory alone.
pub fn Memory.tally(self) -> Tally {
  claim every cell: Cell { votes_of_others(self, result, cell) == (0, 0) }

  var votes = Tally()
  @add_votes(edit votes)
  votes
}

// Adds this memory to a tally that doesn't have it yet.
pub fn Memory.add_votes(self, edit votes: Tally) {
  claim every cell: Cell {
    votes_of_others(self, votes, cell) == votes_at(old votes, cell)
  }

  for slot, id in @places {
    invariant is_counted_up_to(slot, 0, self, old votes, votes)

    if @known[slot] == 0 { continue }
    for spot in 0..cells_per_place {
      invariant is_counted_up_to(slot, spot, self, old votes, votes)

      votes.move_vote(cell_at(id, spot), :unknown, @recall(cell_at(id, spot)))
    }
  }
}

spec fn votes_at(tally: Tally, cell: Cell) -> (Int, Int) {
  (tally.rock_votes(cell), tally.water_votes(cell))
}

spec fn is_counted_up_to(slot: Int, spot: Int, memory: Memory, start: Tally, votes: Tally) -> Bool {
  every cell: Cell {
    if slot_of(cell) < slot or (slot_of(cell) == slot and spot_of(cell) < spot) {
      votes_of_others(memory, votes, cell) == votes_at(start, cell)
    } else {
      votes_at(votes, cell) == votes_at(start, cell)
    }
  }
}

pub spec fn are_further_than(distance: Int, a: Cell, b: Cell) -> Bool {
  (a.x - b.x).abs() > distance or (a.y - b.y).abs() > distance
}

pub spec fn are_in_one_place(a: Cell, b: Cell) -> Bool {
  a.x / place_side == b.x / place_side and a.y / place_side == b.y / place_side
}

// Two places compete for one slot if they're a whole number of patchworks apart, both across and
// down.
pub spec fn are_rivals(a: Cell, b: Cell) -> Bool {
  claim if result { are_further_than(55, a, b) }

  not are_in_one_place(a, b)
    and a.x / place_side % patchwork_side == b.x / place_side % patchwork_side
    and a.y / place_side % patchwork_side == b.y / place_side % patchwork_side
}

// A cell's votes for rock and for water, leaving out this memory's own. If those stay the same
// while the memory changes, then the tally has followed it exactly.
pub spec fn votes_of_others(memory: Memory, tally: Tally, cell: Cell) -> (Int, Int) {
  belief = memory.recall(cell)
  (
    tally.rock_votes(cell) - (if belief == :rock { 1 } else { 0 }),
    tally.water_votes(cell) - (if belief == :water { 1 } else { 0 }),
  )
}

// Remembers what's in one cell. If that takes a new place, whatever was in its slot is forgotten.
pub fn Memory.learn(edit self, cell: Cell, belief: Belief, edit tally: Tally) {
  claim @recall(cell) == belief
  claim every other: Cell {
    other == cell
      or @recall(other)
        == (if are_rivals(cell, other) { Belief.unknown } else { (old self).recall(other) })
  }

  claim every other: Cell {
    votes_of_others(self, tally, other) == votes_of_others(old self, old tally, other)
  }

  claim if belief != :unknown { @place_count() >= (old self).place_count() }

  slot = slot_of(cell)
  if @places[slot] != place_of(cell) {
    @forget(slot, edit tally)
    (@places[slot], @known[slot]) = (place_of(cell), 0)
  }

  @revise(cell, belief, edit tally)
}

fn Memory.forget(edit self, slot: Slot, edit tally: Tally) {
  claim @known == (old @known).with_item_at(slot, @known[slot])
  claim every cell: Cell {
    @recall(cell) == (if slot_of(cell) == slot { Belief.unknown } else { (old self).recall(cell) })
  }

  claim every cell: Cell {
    votes_of_others(self, tally, cell) == votes_of_others(old self, old tally, cell)
  }

  for spot in 0..cells_per_place {
    invariant every cell: Cell {
      is_forgotten = slot_of(cell) == slot and spot_of(cell) < spot
      @recall(cell) == (if is_forgotten { Belief.unknown } else { (old self).recall(cell) })
    }

    cell = cell_at(@places[slot], spot)

    // A slot that has never been used has the id of a place that belongs in another.
    if slot_of(cell) == slot { @revise(cell, :unknown, edit tally) }
  }
}

// Changes one cell of a place that's already in the patchwork.
fn Memory.revise(edit self, cell: Cell, belief: Belief, edit tally: Tally) {
  proved require @places[slot_of(cell)] == place_of(cell)
  claim @places == old @places
  claim every other: Cell {
    @recall(other) == (if other == cell { belief } else { (old self).recall(other) })
  }

  claim every other: Cell {
    votes_of_others(self, tally, other) == votes_of_others(old self, old tally, other)
  }

  tally.move_vote(cell, @recall(cell), belief)
  bit = bit_of(cell)
  slot = slot_of(cell)
  @known[slot] = if belief == :unknown { @known[slot] & ~bit } else { @known[slot] | bit }
  @rock[slot] = if belief == :rock { @rock[slot] | bit } else { @rock[slot] & ~bit }
}

// A place is known just if it's in its slot, and that slot is in use.
proof fn known_places_have_slots(memory: Memory, id: PlaceId) {
  claim knows_place(memory, id)
    == (memory.places[slot_for(id)] == id and memory.known[slot_for(id)] != 0)

  bits = memory.known[slot_for(id)]
  if memory.places[slot_for(id)] == id and bits != 0 {
    cell = cell_at(id, bits.trailing_zeros())
    prove memory.recall(cell) != :unknown
  }
}

// Each slot that's in use accounts for one known place.
proof fn slots_count_places(memory: Memory, slots: Int) {
  require 0 <= slots <= capacity
  claim memory.known[..slots].count(bits => bits != 0)
    == range_list(0, places_in_cave).count(id => knows_place(memory, id) and slot_for(id) < slots)

  if slots == 0 { return }
  slots_count_places(memory, slots - 1)
  prove every id: PlaceId {
    knows_place(memory, id)
      == (memory.places[slot_for(id)] == id and memory.known[slot_for(id)] != 0)
  } by {
    known_places_have_slots(memory, id)
  }

  count_differs_at(
    range_list(0, places_in_cave),
    memory.places[slots - 1],
    id => knows_place(memory, id) and slot_for(id) < slots,
    id => knows_place(memory, id) and slot_for(id) < slots - 1,
  )
}
