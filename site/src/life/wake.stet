// The water that the fish have stirred. They feel each other only through this, and by falling in
// with it they form streams, which part around whatever they remember.
import bytes { Bytes }
import shading { Vec2, vec2 }
import ../rules/grid

// The wake is kept on a coarse grid, whose squares are this many cells across.
const spacing = 4
const across = grid.columns / spacing
const down = grid.rows / spacing

// `push` is the sum of the courses of fish that were here lately, and `crowd` is their number.
data Square { push: Vec2 = Vec2.zero(), crowd: F32 = 0 }

pub type Wake { squares: List<Square> } where squares.size == across * down

pub Wake is Bytes

pub fn Wake.new() -> Wake { Wake { squares: List.filled(across * down, Square {}) } }

pub fn Wake.is_sound(self) -> Bool {
  @squares.all(
    one => one.push.x.is_finite() and one.push.y.is_finite() and 0 <= one.crowd < F32.infinity()
  )
}

fn index_of(at: Vec2) -> Int {
  (at.y / spacing).to_int_clamped(0, down - 1) * across
    + (at.x / spacing).to_int_clamped(0, across - 1)
}

// `course` is the way that the fish is moving, which isn't the way it faces if it's backing off.
pub fn Wake.stir(edit self, at: Vec2, course: Vec2) {
  edit square = @squares[index_of(at)]
  square.push += course
  square.crowd += 1
}

// Call this once each time that all of the fish have stirred the water.
pub fn Wake.fade(edit self) {
  for edit square in @squares {
    square.push *= 0.7
    square.crowd *= 0.7
  }
}

// A fish goes along with its neighbors, and edges toward whichever side is less crowded.
pub fn Wake.urge(self, at: Vec2, heading: Vec2) -> Vec2 {
  ahead = @squares[index_of(at + heading * 2)]
  side = heading.perpendicular()
  (left, right) = (@squares[index_of(at - side * 3)].crowd, @squares[index_of(at + side * 3)].crowd)
  ahead.push * (1.8 / (ahead.crowd + 2)) + side * ((left - right) / (left + right + 20) * 1.5)
}
