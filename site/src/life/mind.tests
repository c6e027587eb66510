import shading { direction, vec2 }
import ../rules/habitat { Habitat }
import ./pool { middle }
import ./school { glide, step_seconds }

// Leads the fish to a goal, sensing as it goes.
fn lead(edit habitat: Habitat, goal: Vec2) {
  for _ in 0..30 {
    glide(edit habitat, 0, (goal - space.position(habitat.fish[0].at)).normalize_or_zero() * 0.5)
    _ = habitat.sense(0)
  }
}

// Shows one fish around the pool, removes the pillar if there was one, and then sends the fish
// straight across. Returns how near it came to the middle.
fn closest_approach(had_pillar: Bool) -> F32 {
  pillar = space.cells_within(if had_pillar { 5 } else { 0 }, middle)
  var habitat = pool.dig(), rng = random.new(1), closest: F32 = 99
  for cell in pillar { _ = habitat.fill(cell) }
  _ = habitat.release(space.nearest_cell(middle - vec2(7, 0)).middle())
  for ring in 0..5 {
    for k in 0..=24 {
      lead(edit habitat, middle - direction(F32(k) / 24 * tau) * F32(ring * 4 + 2))
    }
  }

  for cell in pillar { habitat.carve(cell) }
  var mind = Mind { ..Mind(edit rng, middle, vec2(1, 0)), character: 0.5 }
  for _ in 0..240 {
    at = space.position(habitat.fish[0].at)
    closest = min(closest, (at - middle).length())
    mind.notice(habitat.sense(0))
    mind.decide(habitat.fish[0], vec2(1, 0))
    mind.advance(at, step_seconds)
    glide(edit habitat, 0, mind.velocity() * step_seconds)
  }

  closest
}

test "a fish swerves around a pillar that it remembers, though the water is open" {
  expect closest_approach(false) < 1
  expect 5 < closest_approach(true) < 15
}
