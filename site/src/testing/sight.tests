// Looks at the picture, which a software GPU draws.
import math
import shading { Vec2 }
import test_tabs { BrowserTab, css, wait }
import ../life/layout { grottoes }
import ./colors { Color, is_chalk, is_tinted }
import ./visitor { full_speed, on_screen, open, point_at }

// The world has yet to start, and then keeps up with the clock.
pub fn open_to_watch() -> BrowserTab { open(frame_rate: full_speed, settling: 0s) }

// Lets time pass, and only draws the end of it, as drawing is slow.
pub fn watch(tab: BrowserTab, time: Duration) {
  wait(time)
  tab.set_gpu_drawing(true)
  wait(140ms)
  tab.set_gpu_drawing(false)
}

// Trails need every frame to be drawn, which is quicker in a small window.
pub fn draw_every_frame(tab: BrowserTab, time: Duration) {
  tab.resize(160, 100)
  tab.set_gpu_drawing(true)
  wait(time)
  tab.set_gpu_drawing(false)
  tab.resize(960, 600)
  wait(70ms)
}

// This position is in the window's pixels.
pub fn pixel_at(tab: BrowserTab, at: Vec2) -> Color {
  seen = tab.color_at(css("canvas"), F64(at.x), F64(at.y))
  Color { r: seen.r, g: seen.g, b: seen.b }
}

pub fn color_at(tab: BrowserTab, at: Vec2) -> Color {
  (x, y) = on_screen(at)
  seen = tab.color_at(css("canvas"), x, y)
  Color { r: seen.r, g: seen.g, b: seen.b }
}

pub fn colors_along(tab: BrowserTab, from: Vec2, to: Vec2) -> List<Color> {
  List.filled_by(40, k => color_at(tab, from.mix(to, F32(k) / 39)))
}

// Forty samples, spread evenly over a circle.
pub fn colors_within(tab: BrowserTab, radius: F32, at: Vec2) -> List<Color> {
  List.filled_by(
    40,
    k => color_at(tab, at + shading.direction(F32(k) * 2.4) * ((F32(k) / 40).sqrt() * radius)),
  )
}

// Searches a ring, from this radius outward, for something as small as a fish.
pub fn is_seen_around(
  tab: BrowserTab,
  at: Vec2,
  radius: F32,
  is_wanted: fn(Color) -> Bool,
) -> Bool {
  for k in 0..600 {
    if is_wanted(color_at(tab, at + shading.direction(F32(k) * 2.4) * (radius + F32(k) / 150))) {
      return true
    }
  }

  false
}

// Whether there's any color of crystal in the lining of each grotto.
pub fn tinted_linings(tab: BrowserTab) -> List<Bool> {
  grottoes.map(one => is_seen_around(tab, one.center, one.radius, is_tinted))
}

// How many of 24 rays from a point cross a chalk line, at the distances where a boulder's rim can
// be.
pub fn outlined_rays(tab: BrowserTab, center: Vec2) -> Int {
  rays = List.filled_by(24, k => shading.direction(F32(k) / 24 * math.tau))
  rays.count(ray => colors_along(tab, center + ray * 4, center + ray * 16).any(is_chalk))
}

// Whether the Stone tool outlines a boulder all around this point.
pub fn has_boulder(tab: BrowserTab, at: Vec2) -> Bool {
  point_at(tab, at)
  watch(tab, 0s)
  outlined_rays(tab, at) >= 20
}

// The words of the line at the top of the page.
pub fn report_words(tab: BrowserTab) -> List<Text> {
  tab.texts(css(".report"))[0].split(' ').list().map(word => "{word}")
}

pub fn number_in(word: Str) -> Int {
  word.replace(",", "").replace("%", "").to_int() else panic("{word} isn't a number")
}
