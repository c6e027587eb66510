// All of the fish. Each mind proposes a move, and the habitat decides whether it can be made.
import bytes { Bytes }
import random { Rng }
import shading { Vec2, vec2 }
import ../rules/cave { Cave }
import ../rules/fish {
  Fish, has_come_from, has_learned, has_only_swum, has_sensed, is_gap, is_surprise,
}
import ../rules/grid { Cell }
import ../rules/habitat { Habitat, changes_only, have_swum_up_to }
import ./food { Food }
import ./mind { Mind, keeps_interest }
import ./space
import ./wake { Wake }

part proofs/school

pub const step_seconds: F32 = 1.0 / 60.0

// A fish senses and decides at one step in eight, and the fish take turns.
const steps_per_thought = 8

type Turn = Int where 0 <= it < steps_per_thought

// `minds` is in the same order as the habitat's fish.
pub type School {
  pub readonly minds: List<Mind> = [],
  wake: Wake = Wake(),
  rng: Rng,
  pub readonly turn: Turn = 0,
}

pub School is Bytes

pub fn School.new(seed: u16) -> School { School { rng: random.new(seed) } }

pub fn School.is_sound(self) -> Bool { @minds.all(mind => mind.is_sound()) and @wake.is_sound() }

// Sets fish milling around a center, leaving out any that would land in rock.
pub fn School.release(edit self, edit habitat: Habitat, count: Int, center: Vec2, radius: F32) {
  claim @minds.size - old @minds.size == habitat.fish.size - old habitat.fish.size
  claim every index, one in old @minds { identical(@minds[index], one) }
  claim every index, one in old habitat.fish { identical(habitat.fish[index], one) }

  spin: F32 = if @rng.chance(0.5) { 1 } else { -1 }
  for _ in 0..count {
    at = space.somewhere_within(edit @rng, radius, center)
    heading = (at - center).perpendicular().normalize() else vec2(1, 0)
    if habitat.release(space.nearest_cell(at).middle()) {
      @minds.push(Mind(edit @rng, at.mix(center, 0.6), heading * spin))
    }
  }
}

pub spec fn School.has_turn(self, index: Int) -> Bool { index % 8 == @turn }

// What a step does to a fish's memory. On its turn it senses from where it was, and otherwise it
// learns nothing.
pub spec fn remembers_rightly(has_turn: Bool, before: Fish, after: Fish, cave: Cave) -> Bool {
  if has_turn {
    has_learned(before, after.memory, cave)
  } else {
    identical(after.memory, before.memory)
  }
}

spec fn is_surprised(fish: Fish, cave: Cave, mind: Mind) -> Bool {
  not (mind.curiosity > 0) and any cell: Cell { is_surprise(fish, cave, cell) }
}

// What a step does to a fish's mind. It starts to inspect a change just when that same fish senses
// one and isn't busy with another, and it knows whether that was a gap. So no fish is told of a
// ghost.
pub spec fn heeds_rightly(
  has_turn: Bool,
  fish: Fish,
  cave: Cave,
  before: Mind,
  after: Mind,
) -> Bool {
  if has_turn and is_surprised(fish, cave, before) {
    identical(after.character, before.character)
      and after.curiosity > 0
      and after.is_gap == any cell: Cell { is_gap(fish, cave, cell) }
  } else {
    keeps_interest(before, after)
  }
}

pub fn School.step(edit self, edit habitat: Habitat, edit food: Food) {
  proved require @minds.size == habitat.fish.size
  claim @turn == (old @turn + 1) % 8
  claim identical(habitat.cave, old habitat.cave)
  claim @minds.size == old @minds.size and habitat.fish.size == old habitat.fish.size
  claim every index, one in old habitat.fish {
    remembers_rightly(@has_turn(index), one, habitat.fish[index], habitat.cave)
      and has_come_from(one.at, habitat.fish[index], habitat.cave)
  }

  claim every index, one in old habitat.fish {
    heeds_rightly(@has_turn(index), one, habitat.cave, old @minds[index], @minds[index])
  }

  @turn = (@turn + 1) % steps_per_thought
  if @turn == 0 { @wake.fade() }
  for index in @turn..@minds.size by steps_per_thought {
    invariant @has_turn(index) and @minds.size == old @minds.size
    invariant have_sensed_up_to(index, self, old habitat, habitat)
    invariant have_heeded_up_to(index, old habitat, old self, self)

    @forage(edit food, index, space.position(habitat.fish[index].at))
    @think(edit habitat, index)
  }

  spec sensed = habitat
  prove have_sensed_up_to(@minds.size, self, old habitat, sensed)
  prove have_heeded_up_to(@minds.size, old habitat, old self, self)
  for index, edit mind in @minds {
    invariant have_swum_up_to(index, sensed, habitat)

    mind.advance(space.position(habitat.fish[index].at), step_seconds)
    glide(edit habitat, index, mind.velocity() * step_seconds)
  }
}

pub spec fn keeps_interests(before: School, after: School) -> Bool {
  after.turn == before.turn
    and after.minds.size == before.minds.size
    and every index, one in before.minds {
      keeps_interest(one, after.minds[index])
        and identical(after.minds[index].curiosity, one.curiosity)
    }
}

spec fn changes_only_mind(index: Int, before: School, after: School) -> Bool {
  after.turn == before.turn
    and after.minds.size == before.minds.size
    and every other, one in before.minds { other == index or identical(after.minds[other], one) }
}

// A blind fish misses most of its snaps, so it has to circle a crumb for a while.
fn School.forage(edit self, edit food: Food, index: Size, at: Vec2) {
  edit mind = @minds[index]
  mind.craving = none
  if mind.fullness > 0 { return }
  crumb = food.smelled_from(space.nearest_cell(at)) else return
  mind.craving = food.crumbs[crumb].at
  if (food.crumbs[crumb].at - at).length() < 1.5 and @rng.chance(0.12) {
    food.bite(crumb)
    mind.eat(at)
  }
}

fn School.think(edit self, edit habitat: Habitat, index: Size) {
  claim changes_only(index, old habitat, habitat)
  claim has_sensed(old habitat.fish[index], habitat.fish[index], habitat.cave)
  claim changes_only_mind(index, old self, self)
  claim heeds_rightly(true, old habitat.fish[index], habitat.cave, old @minds[index], @minds[index])
  claim if is_surprised(old habitat.fish[index], habitat.cave, old @minds[index]) {
    @minds[index].curiosity == 1
  }

  edit mind = @minds[index]
  at = space.position(habitat.fish[index].at)
  news = habitat.sense(index)
  prove if not news.changed.is_empty() {
    news.changed.has(news.changed[0])
      and is_surprise(old habitat.fish[index], habitat.cave, news.changed[0])
  }

  mind.notice(news)
  mind.wonder(habitat.fish[index], edit @rng)
  whim = mind.heading.perpendicular() * space.between(edit @rng, -0.3, 0.3)
  mind.decide(habitat.fish[index], whim + @wake.urge(at, mind.heading))
  @wake.stir(at, mind.velocity().normalize_or_zero())
}

// Sweeps a fish away from a sinking stone or a closing wall. It darts from side to side, which
// frees it from a corner.
pub fn School.startle(edit self, edit habitat: Habitat, index: Size, away: Vec2) {
  claim changes_only(index, old habitat, habitat) and changes_only_mind(index, old self, self)
  claim has_only_swum(old habitat.fish[index], habitat.fish[index], habitat.cave)
  claim keeps_interest(old @minds[index], @minds[index])
  claim identical(@minds[index].curiosity, old @minds[index].curiosity)

  dart = away + away.perpendicular() * space.between(edit @rng, -0.6, 0.6)
  glide(edit habitat, index, dart * (16 * step_seconds))
  @minds[index].flee(away)
}

// Moves a fish, or slides it along whatever is in its way.
pub fn glide(edit habitat: Habitat, index: Size, by: Vec2) {
  claim changes_only(index, old habitat, habitat)
  claim has_only_swum(old habitat.fish[index], habitat.fish[index], habitat.cave)

  (dx, dy) = (space.stride(by.x), space.stride(by.y))
  _ = habitat.swim(index, dx, dy) or habitat.swim(index, dx, 0) or habitat.swim(index, 0, dy)
}
