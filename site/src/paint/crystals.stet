// Each grotto is lined with crystals of its own color, like a geode.
import shading { Rgb, Vec2, black, direction, gray, rgb, saturate, sin, smoothstep }
import ../life/layout { grottoes }
import ../life/world { World }
import ../rules/tally { Tally }
import ./patterns { Shard }
import ./scene { Scene }

const colors: [Rgb; _] = [rgb(0.2, 0.9, 1.7), rgb(1.7, 0.12, 0.4), rgb(0.05, 1.4, 0.7)]

// A grotto's crystals have no color unless the tally holds some of its water.
pub fn remembered(tally: Tally, world: World) -> [Rgb; grottoes.size] {
  var shown = [black; grottoes.size]
  for k, water in world.grotto_waters {
    if water.any(cell => tally.water_votes(cell) > 0) { shown[k] = colors[k] }
  }

  shown
}

// This is black away from the grottoes. Each crystal has a ridge, whose two sides glint in turn.
pub fn color_at(at: Vec2, shard: Shard, scene: Scene) -> Rgb {
  var color = black
  for k, grotto in grottoes {
    depth = (shard.center - grotto.center).length() - grotto.radius
    color += scene.crystal_colors[k] * smoothstep(8, 4, depth + shard.luck.x * 3)
  }

  across_ridge = (at - shard.center).dot(direction(shard.luck.y * 40))
  side = smoothstep(-scene.pixel, scene.pixel, across_ridge)
  glint = saturate(sin(scene.time * 0.9 + shard.luck.x * 60 + side * 1.2)).powi(12)
  color * (0.5 + side * 0.7) + gray((color.r + color.g + color.b) * glint * 0.6)
}
