// The shape of a new cave. It always has the same plan of chambers and passages, which the seed
// bends and roughens.
import shading { Vec2, noise, saturate, vec2 }
import ../rules/cave { Cave }
import ../rules/grid { Cell }
import ./space

pub data Chamber { center: Vec2, radius: F32 }

fn chamber(x: F32, y: F32, radius: F32) -> Chamber { Chamber { center: vec2(x, y), radius } }

pub const chambers: [Chamber; _] = [
  chamber(136, 102, 36),
  chamber(192, 86, 31),
  chamber(50, 54, 32),
  chamber(58, 146, 32),
  chamber(270, 46, 28),
  chamber(256, 148, 34),
  chamber(142, 170, 17),
  chamber(122, 31, 18),
]

// These are sealed, so no fish finds one until the viewer carves a way in.
pub const grottoes: [Chamber; _] = [
  chamber(190, 23, 12),
  chamber(191, 168, 12),
  chamber(297, 99, 10),
]

// Each passage joins two chambers.
const passages: [(Int, Int); _] = [
  (0, 1), (0, 2), (0, 3), (2, 3), (1, 4), (1, 5), (4, 5), (2, 7), (7, 1), (3, 6), (6, 0),
]

// Each cave is bent by a different part of the noise.
fn shift_of(seed: u16) -> Vec2 { vec2(F32(seed % 256), F32(seed / 256)) * 3.7 }

pub fn dig(seed: u16) -> Cave {
  shift = shift_of(seed)
  var cave = Cave()
  for y in 0..grid.rows {
    for x in 0..grid.columns {
      cell = Cell { x, y }
      if can_dig(cell) and depth_in_rock(space.center(cell), shift) < 0 {
        cave.set_rock(cell, false)
      }
    }
  }

  cave
}

// The cells that are dug for a grotto, without any other water that's near it.
pub fn water_of(grotto: Chamber, seed: u16) -> List<Cell> {
  shift = shift_of(seed)
  space.cells_within(grotto.radius * 2, grotto.center).filter(cell => {
    at = space.center(cell)
    grotto_depth(grotto, at, bend(at, shift)) + roughness(at, shift) < 0
  })
}

// A rim of rock always stays, so that the fish have a wall to feel at the cave's edge.
pub fn can_dig(cell: Cell) -> Bool {
  rim = 4
  rim <= cell.x < grid.columns - rim and rim <= cell.y < grid.rows - rim
}

// Whether a cave has nothing but rock and water, and still has its rim.
pub fn is_sound(cave: Cave) -> Bool {
  for y in 0..grid.rows {
    for x in 0..grid.columns {
      cell = Cell { x, y }
      is_water = cave.solid[cell.index()] == 0 and can_dig(cell)
      if not is_water and not cave.is_rock(cell) { return false }
    }
  }

  true
}

// Whether these could be the cells that were dug for each grotto.
pub fn are_grotto_waters(waters: [List<Cell>]) -> Bool {
  if waters.size != grottoes.size { return false }
  for k, grotto in grottoes {
    is_near =
      waters[k].all(cell => (space.center(cell) - grotto.center).length() < grotto.radius * 2)
    if not is_near or Set.of(waters[k]).size < waters[k].size { return false }
  }

  true
}

// Roughly how far it is to the nearest water. It's negative in the water.
fn depth_in_rock(at: Vec2, shift: Vec2) -> F32 {
  bent = bend(at, shift)
  passage_radius = 5.5 + noise(at / 25 + shift + 40) * 4
  var depth: F32 = 99
  for room in chambers {
    depth = blend(depth, (bent - room.center).length() - room.radius)
  }

  for (from, to) in passages {
    to_middle = distance_to_line(bent, chambers[from].center, chambers[to].center)
    depth = blend(depth, to_middle - passage_radius)
  }

  for room in grottoes { depth = min(depth, grotto_depth(room, at, bent)) }
  depth + roughness(at, shift)
}

// Grottoes are bent less, so that they stay clear of the cave's edge.
fn grotto_depth(grotto: Chamber, at: Vec2, bent: Vec2) -> F32 {
  (at.mix(bent, 0.4) - grotto.center).length() - grotto.radius
}

fn bend(at: Vec2, shift: Vec2) -> Vec2 {
  at + wobble(at / 34 + shift) * 19 + wobble(at / 13 - shift) * 7
}

fn roughness(at: Vec2, shift: Vec2) -> F32 { (noise(at / 5 + shift) - 0.5) * 2.5 }

fn wobble(at: Vec2) -> Vec2 { vec2(noise(at), noise(at + 17.3)) - 0.5 }

// The smaller of two depths, with the corner between them rounded off.
fn blend(a: F32, b: F32) -> F32 { min(a, b) - saturate(1 - (a - b).abs() / 8).powi(2) * 2 }

fn distance_to_line(at: Vec2, from: Vec2, to: Vec2) -> F32 {
  along = saturate((at - from).dot(to - from) / (to - from).length_squared())
  (at - from.mix(to, along)).length()
}
