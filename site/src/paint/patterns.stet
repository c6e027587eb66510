// Textures that the shaders work out as they go.
import shading { Vec2, floor, fract, noise, vec2, vec3 }

// Two numbers from 0 to 1 that look random, and depend only on the point.
pub fn scatter(at: Vec2) -> Vec2 {
  seed = vec3(at.x * 0.1031, at.y * 0.103, at.x * 0.0973).map(fract)
  mixed = seed + seed.dot(vec3(seed.y, seed.z, seed.x) + 33.33)
  vec2((mixed.x + mixed.y) * mixed.z, (mixed.x + mixed.z) * mixed.y).map(fract)
}

// Noise at two scales. The finer one is turned, which hides the grid that they're built on.
pub fn clouds(at: Vec2) -> F32 { noise(at) * 0.65 + noise(at.rotate(vec2(1.9, 1.4))) * 0.35 }

const shard_size: F32 = 2.7

// One stone of a crazy paving. `inset` is how far a point is from the stone's edge, and `luck` is
// the stone's own pair of random numbers.
pub data Shard { center: Vec2, inset: F32, luck: Vec2 }

// The shard that a point is on.
pub fn shard_at(at: Vec2) -> Shard {
  point = at / shard_size
  var nearest = point + 9, second = point + 9
  for k in 0..9 {
    square = point.map(floor) + vec2(F32(k % 3 - 1), F32(k / 3 - 1))
    site = square + scatter(square) * 0.8 + 0.1
    distance = (site - point).length_squared()
    if distance < (nearest - point).length_squared() {
      (nearest, second) = (site, nearest)
    } else if distance < (second - point).length_squared() {
      second = site
    }
  }

  gap = (second - point).length() - (nearest - point).length()
  Shard {
    center: nearest * shard_size,
    inset: gap * shard_size / 2,
    luck: scatter(nearest.map(floor) + 71),
  }
}
