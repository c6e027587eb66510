// What a fish wants. It cruises around a home that it knows, slows down in strange water, and stops
// to inspect anything that has changed. Then it keeps clear of that spot for a while.
import math { tau }
import random { Rng }
import shading { Vec2, clamp, mix, modulo, smoothstep }
import ../rules/fish { Fish, News }
import ./route { Manner }
import ./space

// Speeds are in cells a second.
const cruising_speed: F32 = 10
const fleeing_speed: F32 = 18
const inspecting_speed: F32 = 1.2
const backing_speed: F32 = 0.3

const curiosity_seconds: F32 = 3
const fullness_seconds: F32 = 20

// How long a fish keeps clear of a new stone. It has only felt one side, so by its map alone it
// would head through the middle.
const stone_wariness_seconds: F32 = 50

// The same for a gap. Bolder fish get over it sooner, so a ghost fills by degrees.
const least_gap_wariness_seconds: F32 = 12
const most_gap_wariness_seconds: F32 = 35

// A fish takes two gaps for parts of one if they're within this many cells.
const gap_width: F32 = 20

pub data Mind {
  character: F32,  // A fixed number from 0 to 1.
  home: Vec2,
  heading: Vec2,
  wanted_heading: Vec2,
  speed: F32 = 0,
  wanted_speed: F32 = 0,
  stroke: F32,                   // The angle that the tail has reached in its cycle.
  doubt: F32 = 0,                // How many more seconds it will spend feeling its way along walls.
  errand: Vec2? = none,          // The spot that it has set out to check.
  curiosity: F32 = 0,            // This fades from 1 after it has found a change.
  interest: Vec2 = Vec2.zero(),  // Where that change was.
  is_gap: Bool = false,          // Whether it was a gap, and not a new stone.
  wariness: F32 = 0,             // How many more seconds it will keep clear of it.
  craving: Vec2? = none,         // The food that it can smell.
  fullness: F32 = 0,             // This fades from 1 after it has eaten.
}

pub fn Mind.new(edit rng: Rng, home: Vec2, heading: Vec2) -> Mind {
  Mind {
    character: F32(rng.float()),
    home,
    heading,
    wanted_heading: heading,
    stroke: space.between(edit rng, 0, tau),
  }
}

// A mind that's within these bounds stays within them.
pub fn Mind.is_sound(self) -> Bool {
  [@character, @curiosity, @fullness].all(share => 0 <= share <= 1)
    and [@heading, @wanted_heading].all(way => 0.99 < way.length() < 1.01)
    and [@home, @interest, @errand else @home, @craving else @home].all(space.is_near_cave)
    and @speed.abs() <= fleeing_speed
    and @wanted_speed.abs() <= cruising_speed * 1.5
    and @stroke.abs() < tau + 1
    and 0 <= @doubt < F32.infinity()
    and 0 <= @wariness <= stone_wariness_seconds
}

// One fish in twenty is a scout, which seeks out strange water and never settles.
fn Mind.is_scout(self) -> Bool { @character < 0.05 }

pub fn Mind.velocity(self) -> Vec2 { @heading * @speed }

// Homesickness turns a fish back, but also drags its home slowly after it.
fn Mind.homesickness(self, at: Vec2) -> F32 { smoothstep(18, 38, (@home - at).length()) }

// The smell of food overcomes a fish's wariness.
fn Mind.is_wary(self) -> Bool { @wariness > 0 and @craving is none }

// A fish noses up to a change, except for a gap that it doesn't trust yet. That would take it into
// the ghost, so it stops short, and feels the gap for longer as it edges back.
fn Mind.is_shy(self) -> Bool { @is_gap and @is_wary() }

// A fish can't tell how far a stone reaches, so it leaves room for a large one.
fn Mind.aversion(self, at: Vec2) -> Vec2 {
  if not @is_wary() { return Vec2.zero() }
  away = at - @interest
  berth: F32 = if @is_gap { 14 } else { 18 }
  away.normalize_or_zero() * (smoothstep(berth, berth - 8, away.length()) * 5)
}

pub fn Mind.manner(self) -> Manner {
  if @craving is not none { return :foraging }
  if @doubt > 0 { :checking } else if @is_scout() { :scouting } else { :cruising }
}

// A cruising fish stays too far from remembered walls to sense them, so now and then it has to go
// and check. Otherwise a ghost would last forever. It also looks into gaps in its memory, though
// less often.
pub fn Mind.wonder(edit self, fish: Fish, edit rng: Rng) {
  if @doubt > 0 or not rng.chance(0.13) { return }
  spot = space.somewhere_within(edit rng, 16, space.position(fish.at))
  belief = fish.memory.recall(space.nearest_cell(spot))
  if belief == :rock or (belief == :unknown and rng.chance(0.06)) { (@doubt, @errand) = (3, spot) }
}

// Whether a mind is the same fish's, is still concerned with the same change, and hasn't turned
// curious or wary.
pub spec fn keeps_interest(before: Mind, after: Mind) -> Bool {
  identical(after.character, before.character)
    and identical(after.interest, before.interest)
    and after.is_gap == before.is_gap
    and (before.curiosity > 0 or not (after.curiosity > 0))
    and (before.wariness > 0 or not (after.wariness > 0))
}

// The same, and a change that has just been found isn't dropped at once.
spec fn only_fades(before: Mind, after: Mind) -> Bool {
  keeps_interest(before, after) and (before.curiosity != 1 or after.curiosity > 0)
}

pub fn Mind.notice(edit self, news: News) {
  claim if news.changed.is_empty() or old @curiosity > 0 {
    identical(self, Mind { ..old self, doubt: @doubt })
  } else {
    @curiosity == 1 and @is_gap == news.has_gap and identical(@character, old @character)
  }

  // A fish that's checking a wall follows it for longer if it's new.
  if news.has_new_wall and @doubt > 0 { @doubt += 0.08 }

  // It inspects one change and then moves on, so a ghost is worn away by many short visits.
  if news.changed.is_empty() or @curiosity > 0 { return }

  var sum = Vec2.zero()
  for cell in news.changed { sum += space.center(cell) }
  spot = sum / F32(news.changed.size)

  // More of the same gap is no fresh alarm. If it were, a ghost would hardly wear away.
  is_same_gap = @is_gap and (spot - @interest).length() <= gap_width
  if not news.has_gap {
    @wariness = stone_wariness_seconds
  } else if not is_same_gap {
    @wariness = mix(least_gap_wariness_seconds, most_gap_wariness_seconds, @character)
  }

  (@curiosity, @interest, @is_gap) = (1, spot, news.has_gap)
  @doubt = 0
  if @is_shy() { @speed = -backing_speed }
}

// A fish makes its home where it's fed, so food can settle fish in a new part of the cave.
pub fn Mind.eat(edit self, at: Vec2) { (@fullness, @craving, @home) = (1, none, at) }

pub fn Mind.flee(edit self, away: Vec2) {
  (@wanted_heading, @heading, @speed) = (away, away, fleeing_speed)
}

// Chooses a heading and a speed. `urge` is the pull of the water that others have stirred.
pub fn Mind.decide(edit self, fish: Fish, urge: Vec2) {
  at = space.position(fish.at)
  (sated_curiosity, approach): (F32, F32) = if @is_shy() {
    (0.2, -backing_speed)
  } else {
    (0.55, inspecting_speed)
  }

  if @curiosity > sated_curiosity {
    @wanted_heading = (@interest - at).normalize() else @heading
    @wanted_speed = approach
    return
  }

  if @errand is some(spot) and (@doubt == 0 or (spot - at).length() < 4) { @errand = none }
  to_goal = ((@craving else @errand else at) - at).normalize_or_zero() * 2
  to_home = (@home - at).normalize_or_zero() * @homesickness(at)
  desire = @heading + urge * @manner().conformity + to_goal + to_home + @aversion(at)
  way = route.choose(fish, @manner(), @heading, desire)
  @wanted_heading = way.heading
  @wanted_speed = cruising_speed * mix(1.15, 0.85, @character) * way.confidence * @manner().pace
}

// Turns and speeds up toward what was last decided.
pub fn Mind.advance(edit self, at: Vec2, seconds: F32) {
  claim if 0 <= seconds <= 1 { only_fades(old self, self) }

  off_course = @heading.cross(@wanted_heading).atan2(@heading.dot(@wanted_heading))
  turn = clamp(off_course * 5, -5, 5) * seconds
  @heading = (@heading + @heading.perpendicular() * turn).normalize_or_zero()
  @speed = mix(@speed, @wanted_speed, seconds * 4)
  @stroke = modulo(@stroke + (5 + @speed * 1.1) * seconds, tau)
  @doubt = max(@doubt - seconds, 0)
  @calm_down(seconds)
  @fullness = max(@fullness - seconds / fullness_seconds, 0)
  @curiosity = max(@curiosity - seconds / curiosity_seconds, 0)
  @home = @home.mix(at, @homesickness(at) * seconds / (if @is_scout() { 0.5 } else { 25 }))
}

// Once a fish has got over a gap, it goes back for a closer look.
fn Mind.calm_down(edit self, seconds: F32) {
  if @is_gap and 0 < @wariness <= seconds { (@doubt, @errand) = (6, @interest) }
  @wariness = max(@wariness - seconds, 0)
}
