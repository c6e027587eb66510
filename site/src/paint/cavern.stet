// The cave as the fish remember it. Water and rock only show where they're remembered, and grow
// brighter as more fish agree. The real cave is used only to mark where the fish are wrong.
import shading { Rgb, Vec2, exp, mix, noise, rgb, saturate, sin, smoothstep, vec2 }
import ./chart { Chart, Reading }
import ./patterns { Shard, clouds, shard_at }

const darkness = rgb(0.0012, 0.0016, 0.004)
const deep_water = rgb(0.001, 0.014, 0.042)
const shallow_water = rgb(0.004, 0.15, 0.17)
const ochre = rgb(0.62, 0.27, 0.085)
const rust = rgb(0.3, 0.085, 0.045)
const slate = rgb(0.05, 0.035, 0.085)
const violet = rgb(0.42, 0.2, 1.3)

const shard_size: F32 = 2.7

// What every shader needs to know about the frame. `pixel` is a pixel's width, in cells.
pub data Scene { time: F32, pixel: F32 }

pub fn color_at(at: Vec2, chart: Chart, scene: Scene) -> Rgb {
  shard = shard_at(at, shard_size)
  (here, nearby) = (chart.at(at), chart.around(at))

  // Reading a little toward the shard's center makes the shore follow the stones.
  shore = chart.at(at.mix(shard.center, 0.35))
  is_wall = smoothstep(-0.3, 0.3, (min(shore.solid, shore.real) - 0.5) / scene.pixel)
  lit = water(at, here, nearby, scene).mix(wall(at, shard, chart, scene), is_wall)
  darkness + lit + ghost(at, shard, chart, scene)
}

// How bright a point is when this many fish remember it.
fn vividness(votes: F32) -> F32 { (1 - exp(votes / -2)) * 0.3 + (1 - exp(votes / -45)) * 0.7 }

fn water(at: Vec2, here: Reading, nearby: Reading, scene: Scene) -> Rgb {
  shallowness = saturate(nearby.solid * 1.7 + (clouds(at / 14) - 0.4) * 0.3)
  color = deep_water.mix(shallow_water, shallowness) * (0.8 + shimmer(at, scene.time) * 0.9)
  shadow = 1 - smoothstep(0.05, 0.5, here.solid) * 0.75
  color * (vividness(here.votes) * shadow)
}

// A slowly shifting net of light on the floor.
fn shimmer(at: Vec2, time: F32) -> F32 {
  drift = vec2(0.13, 0.09) * time
  (1 - (noise(at / 5 + drift) - noise(at.rotate(vec2(0.14, 0.2)) - drift)).abs()).powi(10)
}

// Each shard is a facet, lit from the water beside it. Those further back fade into the dark.
fn wall(at: Vec2, shard: Shard, chart: Chart, scene: Scene) -> Rgb {
  (own, nearby) = (chart.around(shard.center), chart.around(at))
  exposure = saturate((1 - own.solid) * 2.6).sqrt()
  color = slate.mix(rust.mix(ochre, shard.luck.x), smoothstep(0.1, 0.9, exposure))
  facing = saturate(0.5 + (own.solid - nearby.solid) / (1.02 - own.solid) * 1.3)
  grain = 0.75 + clouds(at * 1.7) * 0.5
  crack = smoothstep(0.02, 0.14 + scene.pixel, shard.inset)
  light = vividness(own.votes * 2) * mix(0.6, 1.1, shard.luck.y) * (0.25 + facing)
    * (0.2 + exposure * 0.8)
  color * (light * grain * mix(0.12, 1, crack))
}

// No fish has felt the middle of a boulder, so there its ghost is as strong as the ghost around it.
fn haunting(at: Vec2, chart: Chart) -> F32 {
  (here, nearby) = (chart.at(at), chart.around(at))
  unsure = max(nearby.votes * 0.9 - here.votes, 0)
  guess = smoothstep(0, 0.3, nearby.ghost) * (1 - here.real)
  (here.ghost * here.votes + guess * unsure) / (here.votes + unsure + 0.01)
}

// A ghost is made of the same shards as its rock was, and they shrink as the fish change their
// minds.
fn ghost(at: Vec2, shard: Shard, chart: Chart, scene: Scene) -> Rgb {
  aura = chart.around(at).ghost
  if aura < 0.001 { return shading.black }

  belief = haunting(shard.center, chart)
  radius = belief.sqrt() * mix(1.3, 2.6, shard.luck.x) - 0.25
  inside = min(shard.inset - 0.1, radius - (at - shard.center).length())
  body = smoothstep(0, scene.pixel, inside) * (0.3 + exp(max(inside, 0) * -4))
  flicker = 0.8 + sin(scene.time * 1.4 + shard.luck.y * 40) * 0.25
  mist = clouds(at / 3 + vec2(0.1, 0.25) * scene.time) * (haunting(at, chart) * 0.16 + aura * 0.25)
  violet * (body * flicker * (0.4 + belief * 0.8) + mist)
}
