// These open the page in a browser that has a GPU, and look at the picture.
import math
import shading
import test_tabs { BrowserTab, css, wait }
import ./life/layout { chambers, grottoes }
import ./testing/colors {
  Color, is_chalk, is_crystal, is_dark, is_ghost, is_gold, is_green, is_pale, is_ripple, is_tracing,
  is_wall, is_water,
}
import ./testing/landmarks { alcove, bedrock, grotto, hall }
import ./testing/sight {
  color_at, colors_along, colors_within, draw_every_frame, is_seen_around, number_in, open_to_watch,
  outlined_rays, pixel_at, report_words, tinted_linings, watch,
}
import ./testing/visitor { drag, full_speed, point_at, shown_cave }

with test_tabs

// Follows the fish that's nearest to a point, and searches all around it.
fn is_seen_by_fish(tab: BrowserTab, at: Vec2, is_wanted: fn(Color) -> Bool) -> Bool {
  tab.click("Follow")
  wait(1s)
  drag(tab, at, at)
  watch(tab, 500ms)
  for radius in 8..112 by 16 {
    if is_seen_around(tab, vec2(160, 106), F32(radius), is_wanted) { return true }
  }

  false
}

test "the fish paint the water and its walls out of the dark" {
  set_time_limit(12m)
  tab = open_to_watch()
  (chamber, beyond_wall) = (alcove, vec2(100, 1))
  watch(tab, 50ms)
  expect colors_within(tab, 12, alcove).any(is_pale)
  expect is_seen_around(tab, vec2(256, 148), 12, is_pale)
  expect colors_along(tab, vec2(95, 40), vec2(95, 160)).all(is_dark)
  expect is_dark(color_at(tab, vec2(256, 183)))

  watch(tab, 8s)
  colors = colors_along(tab, chamber, beyond_wall)
  expect colors[..15].count(is_water) >= 8
  expect colors[15..].count(is_wall) >= 2
  expect is_dark(color_at(tab, bedrock))

  expect tab.texts(css("hgroup p")) == ["The fish are blind. You see what they remember."]
  expect tab.texts(css(".legend li")) == ["ghost of a rock", "inspecting a change", "just fed"]
  words = report_words(tab)
  expect 2000 < number_in(words[0]) < 3000 and 60 < number_in(words[3]) < 100
  expect words[4..].join(" ") == "of the water · 0 inspecting"
}

test "a boulder that's carried off leaves a ghost, and is painted where it lands once fish find it" {
  set_time_limit(12m)
  tab = open_to_watch()
  watch(tab, 5s)
  expect colors_within(tab, 8, hall).count(is_wall) > 10
  expect not colors_within(tab, 10, hall).any(is_ghost)

  point_at(tab, hall)
  tab.pointer_down()
  point_at(tab, bedrock)
  watch(tab, 50ms)
  expect colors_within(tab, 3, bedrock).count(is_wall) > 20
  expect colors_within(tab, 8, hall).count(is_ghost) > 10

  point_at(tab, alcove)
  tab.pointer_up()
  watch(tab, 8s)
  expect colors_within(tab, 8, hall).count(is_ghost) > 5
  expect colors_within(tab, 10, alcove).count(is_wall) > 5
  expect is_seen_around(tab, hall, 7, is_gold)
  expect number_in(report_words(tab)[8]) > 5
}

test "food splashes and glows in the dark, and so do the fish that eat it" {
  set_time_limit(12m)
  tab = open_to_watch()
  tab.click("Food")
  drag(tab, grotto, grotto)
  drag(tab, alcove, alcove)
  watch(tab, 400ms)
  expect colors_along(tab, grotto + vec2(4, 0), grotto + vec2(10, 0)).any(is_ripple)

  watch(tab, 3500ms)
  expect not colors_along(tab, grotto + vec2(4, 0), grotto + vec2(10, 0)).any(is_ripple)
  expect colors_within(tab, 4, grotto).any(is_green)

  // No crumb lands this far from where it was dropped.
  expect is_seen_around(tab, alcove, 8, is_green)
}

test "while a fish is followed, only its own memory is painted" {
  set_time_limit(12m)
  tab = open_to_watch()
  wait(2s)
  tab.click("Follow")
  drag(tab, hall, hall)
  watch(tab, 2s)
  words = report_words(tab).reversed()
  expect 5 < number_in(words[5]) < 60 and words[3] == "144"

  // The fish is now near the middle of the window.
  middle = vec2(160, 106)
  expect colors_within(tab, 20, middle).count(is_water) > 4
  expect colors_within(tab, 70, middle).count(is_water) < 12

  tab.click("Stone")
  watch(tab, 1s)
  expect colors_within(tab, 25, hall).count(is_water) > 15
  expect report_words(tab)[1..3] == ["fish", "remember"]
}

test "a carved passage stays dark until fish swim down it, and they find crystals in the grotto" {
  set_time_limit(12m)
  tab = open_to_watch()
  tab.click("Carve")
  drag(tab, vec2(190, 80), grotto)
  watch(tab, 100ms)
  expect is_water(color_at(tab, grotto))  // That's the lantern, which goes with the pointer.
  expect colors_along(tab, grotto + vec2(4, 0), grotto + vec2(6, 0)).any(is_pale)
  expect tab.has_text(css(".hint"), "Drag through the rock.")

  point_at(tab, hall)
  watch(tab, 100ms)
  expect colors_along(tab, grotto, grotto + vec2(18, 0)).all(is_dark)

  tab.click("Food")
  for y in [F32(64), 42, 24] { drag(tab, vec2(190, y), vec2(190, y)) }
  point_at(tab, hall)
  watch(tab, 20s)
  expect colors_within(tab, 4, vec2(190, 42)).count(is_water) > 10
  expect is_seen_around(tab, grotto, 12, is_crystal)
}

test "crystals show only in the grotto that's been found, and not for a fish that missed it" {
  set_time_limit(12m)
  tab = open_to_watch()
  watch(tab, 25s)
  expect tinted_linings(tab) == [false, false, false]

  tab.click("Carve")
  drag(tab, vec2(190, 80), grotto)
  tab.click("Food")
  for y in [F32(64), 42, 24] { drag(tab, vec2(190, y), vec2(190, y)) }
  point_at(tab, hall)
  watch(tab, 20s)
  expect is_seen_around(tab, grotto, 12, is_crystal)
  expect tinted_linings(tab) == [true, false, false]

  expect is_seen_by_fish(tab, grotto, is_crystal)
  expect not is_seen_by_fish(tab, vec2(140, 42), is_crystal)
}

// Carves a passage, and lays a trail of food along it.
fn lure(tab: BrowserTab, from: Vec2, to: Vec2) {
  tab.click("Carve")
  drag(tab, from, to)
  tab.click("Food")
  for share in [F32(0.4), 0.7, 0.95] { drag(tab, from.mix(to, share), from.mix(to, share)) }
  point_at(tab, hall)
}

// A crystal of that grotto, which is too bright to be mistaken for water.
fn is_crystal_of(index: Int, color: Color) -> Bool {
  match index {
    0 => is_crystal(color)
    1 => color.r > 80 and color.r * 2 > color.g * 3 and color.b > color.g + 10
    else => color.g > 190 and color.g > color.b + 25 and color.b > color.r + 25
  }
}

test "each grotto's lining is plain rock, however well it's lit, until its water is remembered" {
  set_time_limit(20m)
  index = each(0..grottoes.size)
  (center, radius) = (grottoes[index].center, grottoes[index].radius)
  (one_side, other_side) = [(1, 7), (1, 6), (5, 4)][index]

  // Each visit has a new cave, since none lasts long enough to be kept.
  tab = open_to_watch()
  for _ in 0..=index { tab.reload() }
  tab.set_gpu_drawing(false)
  wait(1s)

  dead_end = center + (chambers[one_side].center - center).normalize_or_zero() * (radius + 13)
  lure(tab, chambers[one_side].center, dead_end)
  watch(tab, 15s)
  expect is_seen_around(tab, center, radius, is_wall)
  expect tinted_linings(tab) == [false, false, false]

  lure(tab, chambers[other_side].center, center)
  lure(tab, chambers[one_side].center, dead_end)
  watch(tab, 15s)
  expect is_seen_around(tab, center, radius, color => is_crystal_of(index, color))
  expect tinted_linings(tab).count(is_seen => is_seen) == 1

  // A fish in the dead end has only felt the lining from behind. This search takes in the water
  // around it, where food has the same green as the last grotto's crystals.
  if index < 2 {
    expect not is_seen_by_fish(tab, dead_end, color => is_crystal_of(index, color))
  }
}

test "fish leave trails, which fade" {
  set_time_limit(12m)
  tab = open_to_watch()
  draw_every_frame(tab, 1s)

  // Following one fish unpaints the other chambers, which leaves the trails there on their own.
  tab.click("Follow")
  drag(tab, hall, hall)
  watch(tab, 0s)
  (next_chamber, once_zoomed) = (vec2(200, 84), vec2(280, 65))
  expect colors_within(tab, 16, next_chamber).count(is_water) > 5

  draw_every_frame(tab, 3s)
  watch(tab, 0s)
  expect colors_within(tab, 40, once_zoomed).count(is_water) < 3
}

test "a boulder is outlined while it can be picked up, and a new stone is a tracing until it's felt" {
  set_time_limit(12m)
  tab = open_to_watch()
  wait(3s)
  point_at(tab, hall)
  watch(tab, 0s)
  expect outlined_rays(tab, hall) == 24
  expect not colors_within(tab, 3, hall).any(is_chalk)

  tab.press("3")
  watch(tab, 0s)
  expect outlined_rays(tab, hall) < 6

  tab.press("1")
  drag(tab, alcove, alcove)
  point_at(tab, bedrock)
  watch(tab, 300ms)
  expect outlined_rays(tab, hall) < 6
  fresh = colors_within(tab, 3, alcove)
  expect fresh.count(is_tracing) >= 4 and fresh.count(is_water) >= 8

  watch(tab, 10s)
  felt = colors_within(tab, 3, alcove)
  expect felt.count(is_wall) > 20 and not felt.any(is_water)
}

test "a carved boulder is outlined and carried in its carved shape" {
  set_time_limit(12m)
  tab = open_to_watch()
  tab.click("Carve")
  drag(tab, hall - vec2(0, 20), hall + vec2(0, 20))
  tab.click("Stone")

  // The slot runs from 131 to 141, and takes the whole of the boulder's middle.
  right = hall + vec2(5, 0)
  point_at(tab, right + vec2(2, 0))
  watch(tab, 0s)
  expect colors_along(tab, right - vec2(2, 0), right).any(is_chalk)
  expect not colors_along(tab, hall - vec2(0, 14), hall + vec2(0, 14)).any(is_chalk)

  tab.pointer_down()
  point_at(tab, bedrock + vec2(7, 0))
  watch(tab, 0s)
  expect colors_within(tab, 1.5, bedrock + vec2(7, 0)).count(is_wall) > 15
  expect not colors_within(tab, 4, bedrock).any(is_wall)
}

// While a fish is followed, a cell is this many pixels wide, and so positions here are in pixels.
const close_cell: F32 = 600.0 / 225.0 * 2.6

// The middle of the ring around the followed fish, which is near the middle of the window.
fn find_ring(tab: BrowserTab) -> Vec2 {
  var low = vec2(999, 999), high = vec2(0, 0)
  for y in 220..380 by 3 {
    for x in 400..560 by 2 {
      at = vec2(F32(x), F32(y))
      if is_chalk(pixel_at(tab, at)) { (low, high) = (low.min(at), high.max(at)) }
    }
  }

  // It's as wide as the fish can feel.
  expect (high - low - close_cell * 8).max_abs_component() < 6
  (low + high) / 2
}

// Where a line of 70 pixels through a point is much darker than the water on both sides of it.
fn seams_along(tab: BrowserTab, middle: Vec2, way: Vec2) -> List<Int> {
  greens = List.filled_by(70, k => pixel_at(tab, middle + way * (F32(k) - 35)).g)
  List
    .filled_by(64, k => Int(k) + 3)
    .filter(k => greens[k] * 5 < min(greens[k - 3], greens[k + 3]) * 4)
}

// Whether a ray from a fish crosses a crest at this radius, which is paler than the water on both
// sides.
fn is_crest(tab: BrowserTab, fish: Vec2, turn: Int, radius: Int) -> Bool {
  way = shading.direction(F32(turn) / 24 * math.tau)
  colors = [-4, 0, 4].map(k => pixel_at(tab, fish + way * F32(radius + k)))
  is_water(colors[1]) and colors[1].r > max(colors[0].r, colors[2].r) + 12
}

// The most rays in a row, of 24, that cross a crest at one radius.
fn widest_crest(tab: BrowserTab, fish: Vec2) -> Int {
  var widest = 0
  for radius in 9..=22 {
    crests = List.filled_by(24, turn => is_crest(tab, fish, turn, radius))
    var run = 0
    for is_seen in crests + crests {
      run = if is_seen { run + 1 } else { 0 }
      widest = max(widest, run)
    }
  }

  widest
}

test "a followed fish pushes a bow wave, over a patchwork that has a seam every five cells" {
  set_time_limit(12m)
  tab = open_to_watch()
  wait(2s)
  tab.click("Follow")
  drag(tab, alcove, alcove)
  watch(tab, 3s)
  fish = find_ring(tab)

  // The wave is an arc of at least a quarter turn, and at most a half.
  expect 6 <= widest_crest(tab, fish) <= 12

  // Seams run both ways, and somewhere there's room for two in a line, five cells apart.
  var has_pair = false
  for way in [vec2(1, 0), vec2(0, 1)] {
    lines =
      [F32(-14), -7, 7, 14].map(side => seams_along(tab, fish + way.perpendicular() * side, way))
    expect lines.count(seams => not seams.is_empty()) >= 2
    for seams in lines {
      if seams.any(at => seams.has(at + 34) or seams.has(at + 35)) { has_pair = true }
    }
  }

  expect has_pair
}

test "a ghost, a passage and its crystals are as they were left after a reload" {
  set_time_limit(12m)
  tab = open_to_watch()
  wait(10s)
  drag(tab, hall, bedrock)
  tab.click("Carve")
  drag(tab, vec2(190, 70), grotto)
  tab.click("Food")
  for y in [F32(64), 42, 24] { drag(tab, vec2(190, y), vec2(190, y)) }
  wait(22s)
  tab.reload()
  tab.set_frame_rate(full_speed)
  watch(tab, 200ms)
  expect tab.is_visible("The fish remember this cave.")
  expect tab.attribute("Stone", "aria-pressed") == "true"
  expect colors_within(tab, 8, hall).count(is_ghost) > 5
  expect colors_within(tab, 4, vec2(190, 42)).count(is_water) > 10
  expect tinted_linings(tab) == [true, false, false]
  expect shown_cave(tab).world.boulders.size == 11
}

test "a new cave shows none of the old one's trails" {
  set_time_limit(12m)
  tab = open_to_watch()
  wait(3s)
  draw_every_frame(tab, 500ms)
  tab.click("Cave")
  tab.click("New cave")

  // A click would leave the lantern here.
  tab.set_gpu_drawing(true)
  tab.press_in("Replace", "enter")
  watch(tab, 0s)

  // The new fish start within 20 cells of the hall's middle, and feel 4 further.
  expect colors_within(tab, 18, hall).any(is_pale)
  expect colors_along(tab, hall + vec2(-28, -12), hall + vec2(-28, 12)).all(is_dark)
}
