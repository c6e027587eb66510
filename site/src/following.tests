// What the picture shows while one fish is followed.
import math
import shading { Vec2, vec2 }
import test_tabs { BrowserTab, wait }
import ./testing/colors { is_chalk, is_water }
import ./testing/landmarks { alcove, hall }
import ./testing/sight { colors_within, number_in, open_to_watch, pixel_at, report_words, watch }
import ./testing/visitor { drag }

with test_tabs

test "while a fish is followed, only its own memory is painted" {
  set_time_limit(12m)
  tab = open_to_watch()
  wait(2s)
  tab.click("Follow")
  drag(tab, hall, hall)
  watch(tab, 2s)
  words = report_words(tab).reversed()
  expect 5 < number_in(words[5]) < 60 and words[3] == "144"

  // The fish is now near the middle of the window.
  middle = vec2(160, 106)
  expect colors_within(tab, 20, middle).count(is_water) > 4
  expect colors_within(tab, 70, middle).count(is_water) < 12

  tab.click("Stone")
  watch(tab, 1s)
  expect colors_within(tab, 25, hall).count(is_water) > 15
  expect report_words(tab)[1..3] == ["fish", "remember"]
}

// While a fish is followed, a cell is this many pixels wide, and so positions here are in pixels.
const close_cell: F32 = 600.0 / 225.0 * 2.6

// The middle of the ring around the followed fish, which is near the middle of the window.
fn find_ring(tab: BrowserTab) -> Vec2 {
  var low = vec2(999, 999), high = vec2(0, 0)
  for y in 220..380 by 3 {
    for x in 400..560 by 2 {
      at = vec2(F32(x), F32(y))
      if is_chalk(pixel_at(tab, at)) { (low, high) = (low.min(at), high.max(at)) }
    }
  }

  // It's as wide as the fish can feel.
  expect (high - low - close_cell * 8).max_abs_component() < 6
  (low + high) / 2
}

// Where a line of 70 pixels through a point is much darker than the water on both sides of it.
fn seams_along(tab: BrowserTab, middle: Vec2, way: Vec2) -> List<Int> {
  greens = List.filled_by(70, k => pixel_at(tab, middle + way * (F32(k) - 35)).g)
  List
    .filled_by(64, k => Int(k) + 3)
    .filter(k => greens[k] * 5 < min(greens[k - 3], greens[k + 3]) * 4)
}

// Whether a ray from a fish crosses a crest at this radius, which is paler than the water on both
// sides.
fn is_crest(tab: BrowserTab, fish: Vec2, turn: Int, radius: Int) -> Bool {
  way = shading.direction(F32(turn) / 24 * math.tau)
  colors = [-4, 0, 4].map(k => pixel_at(tab, fish + way * F32(radius + k)))
  is_water(colors[1]) and colors[1].r > max(colors[0].r, colors[2].r) + 12
}

// The most rays in a row, of 24, that cross a crest at one radius.
fn widest_crest(tab: BrowserTab, fish: Vec2) -> Int {
  var widest = 0
  for radius in 9..=22 {
    crests = List.filled_by(24, turn => is_crest(tab, fish, turn, radius))
    var run = 0
    for is_seen in crests + crests {
      run = if is_seen { run + 1 } else { 0 }
      widest = max(widest, run)
    }
  }

  widest
}

test "a followed fish pushes a bow wave, over a patchwork that has a seam every five cells" {
  set_time_limit(12m)
  tab = open_to_watch()
  wait(2s)
  tab.click("Follow")
  drag(tab, alcove, alcove)
  watch(tab, 3s)
  fish = find_ring(tab)

  // The wave is an arc of at least a quarter turn, and at most a half.
  expect 6 <= widest_crest(tab, fish) <= 12

  // Seams run both ways, and somewhere there's room for two in a line, five cells apart.
  var has_pair = false
  for way in [vec2(1, 0), vec2(0, 1)] {
    lines =
      [F32(-14), -7, 7, 14].map(side => seams_along(tab, fish + way.perpendicular() * side, way))
    expect lines.count(seams => not seams.is_empty()) >= 2
    for seams in lines {
      if seams.any(at => seams.has(at + 34) or seams.has(at + 35)) { has_pair = true }
    }
  }

  expect has_pair
}
