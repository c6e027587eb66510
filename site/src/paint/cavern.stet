// The cave as the fish remember it. Water and rock only show where they're remembered, and grow
// brighter as more fish agree. The real cave only sharpens the shoreline, marks where the fish are
// wrong, and shows under the lantern.
import shading {
  Rgb, Vec2, black, exp, floor, fract, mix, noise, rgb, saturate, sin, smoothstep, vec2,
}
import ../rules/memory { place_side }
import ./chart { Chart, Reading, Surroundings }
import ./crystals
import ./patterns { Shard, clouds, scatter, shard_at }
import ./scene { Scene }

const darkness = rgb(0.0012, 0.0016, 0.004)
const deep_water = rgb(0.001, 0.014, 0.042)
const shallow_water = rgb(0.004, 0.15, 0.17)
const ochre = rgb(0.62, 0.27, 0.085)
const rust = rgb(0.3, 0.085, 0.045)
const slate = rgb(0.05, 0.035, 0.085)
const violet = rgb(0.42, 0.2, 1.3)
const gold = rgb(1, 0.55, 0.06)
const lamplight = rgb(0.5, 0.46, 0.4)

pub fn color_at(at: Vec2, chart: Chart, scene: Scene) -> Rgb {
  shard = shard_at(at)

  // Reading a little toward the shard's center makes the shore follow the stones.
  shore = chart.at(at.mix(shard.center, 0.3))
  is_rock = smoothstep(-0.3, 0.3, (shore.real - 0.5) / min(scene.pixel, 1))
  nearby = chart.around(at)
  wet = water(at, chart.at(at), nearby, scene)
  dry = unnoticed(wet, shard, scene)
    .mix(wall(at, shard, chart, scene), noticed(shore, nearby, shard))
  darkness + wet.mix(dry, is_rock) + ghost(at, shard, chart, scene) + truth(at, shard, chart, scene)
}

// A new stone appears a shard at a time, as more of the fish come across it. They can't feel its
// middle, so that goes by what they believe nearby.
fn noticed(here: Reading, nearby: Surroundings, shard: Shard) -> F32 {
  belief = max(here.solid / max(here.real, 0.3), nearby.solid * 2.6)
  smoothstep(0, 0.15, belief - shard.luck.y * 0.5)
}

// Until then it's only a tracing, over the water that they remember.
fn unnoticed(wet: Rgb, shard: Shard, scene: Scene) -> Rgb {
  wet * 0.3 + gold * (smoothstep(0.06 + scene.pixel, 0, shard.inset) * 0.35)
}

// The lantern traces the real shore, and shows rock and water that no fish has found.
fn truth(at: Vec2, shard: Shard, chart: Chart, scene: Scene) -> Rgb {
  here = chart.at(at)
  shoreline = smoothstep(0.03 + min(scene.pixel, 1) * 0.4, 0, (here.real - 0.5).abs())
  stones =
    here.real * smoothstep(0.02, 0.14 + scene.pixel, shard.inset) * mix(0.008, 0.024, shard.luck.x)
  unfound = deep_water * ((1 - here.real) * exp(-here.votes) * 0.7)
  (lamplight * (shoreline * exp(here.votes / -8) * 0.6 + stones) + unfound)
    * scene.lantern_light(at)
}

// How bright a point is when this many fish remember it.
fn vividness(votes: F32) -> F32 { (1 - exp(votes / -2)) * 0.3 + (1 - exp(votes / -45)) * 0.7 }

fn water(at: Vec2, here: Reading, nearby: Surroundings, scene: Scene) -> Rgb {
  shallowness = saturate(nearby.solid * 1.7 + (clouds(at / 14) - 0.4) * 0.3)
  color = deep_water.mix(shallow_water, shallowness) * (0.8 + shimmer(at, scene.time) * 0.9)
  shadow = 1 - smoothstep(0.05, 0.5, here.solid) * 0.75
  color * (vividness(here.votes) * shadow * quilting(at, scene))
}

// One fish's memory is shown as the patchwork that it is, with a seam around each place.
fn quilting(at: Vec2, scene: Scene) -> F32 {
  if not scene.is_one_memory { return 1 }
  place = at / F32(place_side)
  to_seam = (0.5 - (place.map(fract) - 0.5).max_abs_component()) * F32(place_side)
  mix(0.9, 1.7, scatter(place.map(floor)).x)
    * mix(0.25, 1, smoothstep(0.03, 0.08 + scene.pixel, to_seam))
}

// A slowly shifting net of light on the floor.
fn shimmer(at: Vec2, time: F32) -> F32 {
  drift = vec2(0.13, 0.09) * time
  (1 - (noise(at / 5 + drift) - noise(at.rotate(vec2(0.14, 0.2)) - drift)).abs()).powi(10)
}

// Each shard is a facet, lit from the water beside it. Those further back fade into the dark.
fn wall(at: Vec2, shard: Shard, chart: Chart, scene: Scene) -> Rgb {
  (own, nearby) = (chart.around(shard.center), chart.around(at))
  exposure = saturate((1 - own.solid) * 2.6).sqrt()
  color = slate.mix(rust.mix(ochre, shard.luck.x), smoothstep(0.1, 0.9, exposure))
  facing = saturate(0.5 + (own.solid - nearby.solid) / (1.02 - own.solid) * 1.3)
  grain = 0.75 + clouds(at * 1.7) * 0.5
  crack = smoothstep(0.02, 0.14 + scene.pixel, shard.inset)
  light = vividness(own.wall_votes * 10) * mix(0.6, 1.1, shard.luck.y) * (0.25 + facing)
    * (0.2 + exposure * 0.8)
  sparkle = crystals.color_at(at, shard, scene) * (vividness(own.wall_votes * 30) * exposure)
  (color * (light * grain) + sparkle) * mix(0.12, 1, crack)
}

// A ghost is made of the same shards as its rock was, and they shrink as the fish change their
// minds.
fn ghost(at: Vec2, shard: Shard, chart: Chart, scene: Scene) -> Rgb {
  aura = chart.around(at).ghost
  if aura < 0.001 { return black }

  belief = max(chart.at(shard.center).ghost, 0.0001)
  radius = belief.pow(0.4) * mix(1.3, 2.6, shard.luck.x) - 0.25
  inside = min(shard.inset - 0.1, radius - (at - shard.center).length())
  body = smoothstep(0, scene.pixel, inside) * (0.3 + exp(max(inside, 0) * -4))
  flicker = 0.8 + sin(scene.time * 1.4 + shard.luck.y * 40) * 0.25
  mist = clouds(at / 3 + vec2(0.1, 0.25) * scene.time) * (chart.at(at).ghost * 0.16 + aura * 0.25)
  violet * (body * flicker * (0.4 + belief * 0.8) + mist)
}
