import shading { Rgb, Vec2, smoothstep }
import ../life/layout { grottoes }

// What every shader needs to know about the frame. `pixel` is a pixel's width, in cells. The
// viewer's hand is at `lantern`, and shows the real cave for `lantern_reach` cells around.
// `is_one_memory` is true while a single fish paints the cave.
pub data Scene {
  time: F32,
  pixel: F32,
  lantern: Vec2,
  lantern_reach: F32,
  is_one_memory: Bool,
  crystal_colors: [Rgb; grottoes.size],
}

pub fn Scene.lantern_light(self, at: Vec2) -> F32 {
  smoothstep(@lantern_reach, @lantern_reach - 26, (at - @lantern).length())
}
