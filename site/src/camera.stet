// Which part of the cave the window shows.
import shading { Camera2d, Vec2, clamp, exp, mix, vec2 }
import extra/gestures { Motion }

// All of the cave, with room above it for the title and below it for the tools.
const whole_center: Vec2 = vec2(160, 106)
const whole_size: Vec2 = vec2(336, 225)

pub const closest_zoom: F32 = 8

// At a `zoom` of 1 the whole cave fits. `window` is in the page's pixels.
pub data Camera { center: Vec2 = whole_center, zoom: F32 = 1, window: Vec2 = whole_size }

// A tall window would show the whole cave very small, so it starts closer in.
pub fn Camera.new(window: Vec2) -> Camera {
  Camera { window, zoom: clamp(window.y / window.x * 1.2, 1, 3) }
}

fn Camera.cells_per_pixel(self) -> F32 { (whole_size / @window).max_abs_component() / @zoom }

pub fn Camera.cave_point(self, x: F64, y: F64) -> Vec2 {
  @center + (vec2(F32(x), F32(y)) - @window / 2) * @cells_per_pixel()
}

pub fn Camera.rectangle(self) -> Camera2d {
  Camera2d { top_left: @cave_point(0, 0), size: @window * @cells_per_pixel() }
}

// Pans and zooms so that what was under a gesture stays under it, until the cave's edge is reached.
pub fn Camera.follow(edit self, motion: Motion) {
  held = @cave_point(motion.x - motion.dx, motion.y - motion.dy)
  @zoom = clamp(@zoom * F32(motion.scale), 1, closest_zoom)
  @center += held - @cave_point(motion.x, motion.y)
  slack = whole_size / 2 * (1 - 1 / @zoom)
  @center = @center.max(whole_center - slack).min(whole_center + slack)
}

// The camera for watching one fish. It has room for all that the fish can remember.
pub fn Camera.close_on(self, center: Vec2) -> Camera {
  Camera { ..self, center, zoom: min(@zoom * 2.6, closest_zoom) }
}

pub fn Camera.glide_toward(edit self, goal: Camera, seconds: F32) {
  share = 1 - exp(seconds * -10)
  self = Camera {
    center: @center.mix(goal.center, share),
    zoom: 1 / mix(1 / @zoom, 1 / goal.zoom, share),
    window: goal.window,
  }
}
