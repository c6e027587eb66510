// What one fish remembers: a patchwork of places, each of which is a small square of cells.
//
// The patchwork wraps around the cave like a repeating tile, so each place has just one slot that
// it can go in. Recalling a cell needs no search, and a new place only ever displaces a distant
// one.
import ./grid { Cell }

pub const place_side = 5
const patchwork_side = 12

// How many places a fish can remember.
pub const capacity = patchwork_side * patchwork_side

// To make room, a fish only forgets cells that are further than this from the one that it learns.
pub const forgetting_distance = 55

const places_across = grid.columns / place_side

pub type Belief = unknown | water | rock

type PlaceId = Int where 0 <= it < places_across * grid.rows / place_side
type Slot = Int where 0 <= it < capacity

// Each of the place's cells has a bit in `known`, and another in `rock`.
type Place { id: PlaceId = 0, known: u32 = 0, rock: u32 = 0 }

pub type Memory { places: [Place; capacity] }

pub fn Memory.new() -> Memory {
  claim every cell: Cell { result.recall(cell) == :unknown }

  Memory { places: [Place {}; capacity] }
}

fn place_of(cell: Cell) -> PlaceId { cell.y / place_side * places_across + cell.x / place_side }

fn slot_of(cell: Cell) -> Slot {
  cell.y / place_side % patchwork_side * patchwork_side + cell.x / place_side % patchwork_side
}

fn bit_of(cell: Cell) -> u32 {
  u32(1) << (cell.y % place_side * place_side + cell.x % place_side)
}

pub fn Memory.recall(self, cell: Cell) -> Belief {
  place = @places[slot_of(cell)]
  if place.id != place_of(cell) or place.known & bit_of(cell) == 0 { return :unknown }
  if place.rock & bit_of(cell) == 0 { :water } else { :rock }
}

pub fn Memory.place_count(self) -> Int {
  claim result <= capacity

  @places.count(place => place.known != 0)
}

pub spec fn are_further_than(distance: Int, a: Cell, b: Cell) -> Bool {
  (a.x - b.x).abs() > distance or (a.y - b.y).abs() > distance
}

// Remembers what's in one cell. If that takes a new place, whatever was in its slot is forgotten.
pub fn Memory.learn(edit self, cell: Cell, is_rock: Bool) {
  claim @recall(cell) == (if is_rock { Belief.rock } else { Belief.water })
  claim every other: Cell {
    other == cell
      or @recall(other) == (old self).recall(other)
      or (@recall(other) == :unknown and are_further_than(forgetting_distance, cell, other))
  }

  edit place = @places[slot_of(cell)]
  if place.id != place_of(cell) { place = Place { id: place_of(cell) } }
  place.known |= bit_of(cell)
  place.rock = if is_rock { place.rock | bit_of(cell) } else { place.rock & ~bit_of(cell) }
}
