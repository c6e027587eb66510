import shading { direction, vec2 }
import ../rules/grid { Cell }
import ../rules/habitat { Habitat }
import ../testing/pool { middle }
import ./school { glide, step_seconds }

// Leads the fish to a goal, sensing as it goes.
fn lead(edit habitat: Habitat, goal: Vec2) {
  for _ in 0..30 {
    glide(edit habitat, 0, (goal - space.position(habitat.fish[0].at)).normalize_or_zero() * 0.5)
    _ = habitat.sense(0)
  }
}

// Shows one fish around the pool, removes the pillar if there was one, and then sends the fish
// straight across. Returns how near it came to the middle.
fn closest_approach(had_pillar: Bool) -> F32 {
  pillar = space.cells_within(if had_pillar { 5 } else { 0 }, middle)
  var habitat = pool.dig(), rng = random.new(1), closest: F32 = 99
  for cell in pillar { _ = habitat.fill(cell) }
  _ = habitat.release(space.nearest_cell(middle - vec2(7, 0)).middle())
  for ring in 0..5 {
    for k in 0..=24 {
      lead(edit habitat, middle - direction(F32(k) / 24 * tau) * F32(ring * 4 + 2))
    }
  }

  for cell in pillar { habitat.carve(cell) }
  var mind = Mind { ..Mind(edit rng, middle, vec2(1, 0)), character: 0.5 }
  for _ in 0..240 {
    at = space.position(habitat.fish[0].at)
    closest = min(closest, (at - middle).length())
    mind.notice(habitat.sense(0))
    mind.decide(habitat.fish[0], vec2(1, 0))
    mind.advance(at, step_seconds)
    glide(edit habitat, 0, mind.velocity() * step_seconds)
  }

  closest
}

test "a fish swerves around a pillar that it remembers, though the water is open" {
  expect closest_approach(false) < 1
  expect 5 < closest_approach(true) < 15
}

const felt = [Cell { x: 103, y: 99 }, Cell { x: 103, y: 101 }]

// A mind that has just had news of those cells.
fn told(has_gap: Bool, character: F32) -> Mind {
  var rng = random.new(1)
  var mind = Mind { ..Mind(edit rng, middle, vec2(1, 0)), character }
  mind.notice(News { changed: felt, has_gap })
  mind
}

// Lets time pass until the fish no longer keeps clear of anything, and returns the whole seconds.
fn seconds_kept_clear(edit mind: Mind) -> Int {
  var steps = 0
  while mind.aversion(middle).x < 0 {
    mind.advance(middle, step_seconds)
    steps += 1
  }

  (steps + 30) / 60
}

test "a fish backs off from a gap, keeps clear for 12 to 35 seconds, and then goes back to it" {
  (character, seconds): (F32, Int) = each((0, 12), (1, 35))
  var mind = told(true, character)
  expect mind.interest == vec2(103.5, 100.5) and mind.speed < 0
  expect seconds_kept_clear(edit mind) == seconds
  expect mind.errand == mind.interest and mind.manner() == :checking

  // More of the same gap is no fresh alarm, but another gap is.
  var further = copy mind
  mind.notice(News { changed: [Cell { x: 110, y: 100 }], has_gap: true })
  expect mind.curiosity == 1 and seconds_kept_clear(edit mind) == 0
  further.notice(News { changed: [Cell { x: 130, y: 100 }], has_gap: true })
  expect further.is_shy()
}

test "a fish noses up to a new stone, and then keeps clear for 50 seconds" {
  var mind = told(false, each(0, 1))
  mind.decide(Fish(space.nearest_cell(middle).middle()), Vec2.zero())
  expect mind.wanted_heading == vec2(1, 0) and 0 < mind.wanted_speed < 2
  expect seconds_kept_clear(edit mind) == 50 and mind.errand is none
}

test "the smell of food overcomes a fish's wariness" {
  mind = Mind { ..told(each(false, true), 0.5), craving: middle }
  expect mind.aversion(middle) == Vec2.zero() and not mind.is_shy()
}
