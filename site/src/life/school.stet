// All of the fish. Each mind proposes a move, and the habitat decides whether it can be made.
import random { Rng }
import shading { Vec2, vec2 }
import ../rules/habitat { Habitat }
import ./food { Food }
import ./mind { Mind }
import ./space
import ./wake { Wake }

pub const step_seconds: F32 = 1.0 / 60.0

// A fish senses and decides at one step in eight, and the fish take turns.
const steps_per_thought = 8

// `minds` is in the same order as the habitat's fish.
pub type School {
  pub readonly minds: List<Mind> = [],
  wake: Wake = Wake(),
  rng: Rng,
  turn: Int = 0,
}

pub fn School.new(seed: u16) -> School { School { rng: random.new(seed) } }

// Sets fish milling around a center, leaving out any that would land in rock.
pub fn School.release(edit self, edit habitat: Habitat, count: Int, center: Vec2, radius: F32) {
  spin: F32 = if @rng.chance(0.5) { 1 } else { -1 }
  for _ in 0..count {
    at = space.somewhere_within(edit @rng, radius, center)
    heading = (at - center).perpendicular().normalize() else vec2(1, 0)
    if habitat.release(space.nearest_cell(at).middle()) {
      @minds.push(Mind(edit @rng, at.mix(center, 0.6), heading * spin))
    }
  }
}

pub fn School.step(edit self, edit habitat: Habitat, edit food: Food) {
  @turn = (@turn + 1) % steps_per_thought
  if @turn == 0 { @wake.fade() }
  for index in @turn..@minds.size by steps_per_thought {
    @forage(edit food, index, space.position(habitat.fish[index].at))
    @think(edit habitat, index)
  }

  for index, edit mind in @minds {
    mind.advance(space.position(habitat.fish[index].at), step_seconds)
    glide(edit habitat, index, mind.velocity() * step_seconds)
  }
}

// A blind fish misses most of its snaps, so it has to circle a crumb for a while.
fn School.forage(edit self, edit food: Food, index: Size, at: Vec2) {
  edit mind = @minds[index]
  mind.craving = none
  if mind.fullness > 0 { return }
  crumb = food.smelled_from(space.nearest_cell(at)) else return
  mind.craving = food.crumbs[crumb].at
  if (food.crumbs[crumb].at - at).length() < 1.5 and @rng.chance(0.12) {
    food.bite(crumb)
    mind.eat(at)
  }
}

fn School.think(edit self, edit habitat: Habitat, index: Size) {
  edit mind = @minds[index]
  at = space.position(habitat.fish[index].at)
  mind.notice(habitat.sense(index))
  mind.wonder(habitat.fish[index], edit @rng)
  whim = mind.heading.perpendicular() * space.between(edit @rng, -0.3, 0.3)
  mind.decide(habitat.fish[index], whim + @wake.urge(at, mind.heading))
  @wake.stir(at, mind.velocity().normalize_or_zero())
}

// Sweeps a fish away from a falling stone. It darts from side to side, which frees it from a
// corner.
pub fn School.startle(edit self, edit habitat: Habitat, index: Size, away: Vec2) {
  dart = away + away.perpendicular() * space.between(edit @rng, -0.6, 0.6)
  glide(edit habitat, index, dart * (16 * step_seconds))
  @minds[index].flee(away)
}

// Moves a fish, or slides it along whatever is in its way.
pub fn glide(edit habitat: Habitat, index: Size, by: Vec2) {
  (dx, dy) = (space.stride(by.x), space.stride(by.y))
  _ = habitat.swim(index, dx, dy) or habitat.swim(index, dx, 0) or habitat.swim(index, 0, dy)
}
