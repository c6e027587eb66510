// A grotto's crystals show once its water is remembered.
import shading { vec2 }
import test_tabs { BrowserTab, css, wait }
import ../life/layout { chambers }
import ../testing/colors { Color, is_crystal, is_dark, is_pale, is_wall, is_water }
import ../testing/landmarks { grotto, hall }
import ../testing/sight {
  colors_along, colors_within, is_seen_around, open_to_watch, tinted_linings, watch,
}
import ../testing/visitor { drag, point_at }

with test_tabs

// Follows the fish that's nearest to a point, and searches all around it.
fn is_seen_by_fish(tab: BrowserTab, at: Vec2, is_wanted: fn(Color) -> Bool) -> Bool {
  tab.click("Follow")
  wait(1s)
  drag(tab, at, at)
  watch(tab, 500ms)
  for radius in 8..112 by 16 {
    if is_seen_around(tab, vec2(160, 106), F32(radius), is_wanted) { return true }
  }

  false
}

test "a carved passage stays dark until fish swim down it, and they find crystals in the grotto" {
  set_time_limit(12m)
  tab = open_to_watch()
  tab.click("Carve")
  drag(tab, vec2(190, 80), grotto)
  watch(tab, 100ms)
  expect is_water(sight.color_at(tab, grotto))  // That's the lantern, which goes with the pointer.
  expect colors_along(tab, grotto + vec2(4, 0), grotto + vec2(6, 0)).any(is_pale)
  expect tab.has_text(css(".hint"), "Drag through the rock.")

  point_at(tab, hall)
  watch(tab, 100ms)
  expect colors_along(tab, grotto, grotto + vec2(18, 0)).all(is_dark)

  tab.click("Food")
  for y in [F32(64), 42, 24] { drag(tab, vec2(190, y), vec2(190, y)) }
  point_at(tab, hall)
  watch(tab, 20s)
  expect colors_within(tab, 4, vec2(190, 42)).count(is_water) > 10
  expect is_seen_around(tab, grotto, 12, is_crystal)
}

test "crystals show only in the grotto that's been found, and not for a fish that missed it" {
  set_time_limit(12m)
  tab = open_to_watch()
  watch(tab, 25s)
  expect tinted_linings(tab) == [false, false, false]

  tab.click("Carve")
  drag(tab, vec2(190, 80), grotto)
  tab.click("Food")
  for y in [F32(64), 42, 24] { drag(tab, vec2(190, y), vec2(190, y)) }
  point_at(tab, hall)
  watch(tab, 20s)
  expect is_seen_around(tab, grotto, 12, is_crystal)
  expect tinted_linings(tab) == [true, false, false]

  expect is_seen_by_fish(tab, grotto, is_crystal)
  expect not is_seen_by_fish(tab, vec2(140, 42), is_crystal)
}

// Carves a passage, and lays a trail of food along it.
fn lure(tab: BrowserTab, from: Vec2, to: Vec2) {
  tab.click("Carve")
  drag(tab, from, to)
  tab.click("Food")
  for share in [F32(0.4), 0.7, 0.95] { drag(tab, from.mix(to, share), from.mix(to, share)) }
  point_at(tab, hall)
}

// A crystal of that grotto, which is too bright to be mistaken for water.
fn is_crystal_of(index: Int, color: Color) -> Bool {
  match index {
    0 => is_crystal(color)
    1 => color.r > 80 and color.r * 2 > color.g * 3 and color.b > color.g + 10
    else => color.g > 190 and color.g > color.b + 25 and color.b > color.r + 25
  }
}

test "each grotto's lining is plain rock, however well it's lit, until its water is remembered" {
  set_time_limit(20m)
  index = each(0..grottoes.size)
  (center, radius) = (grottoes[index].center, grottoes[index].radius)
  (one_side, other_side) = [(1, 7), (1, 6), (5, 4)][index]

  // Each visit has a new cave, since none lasts long enough to be kept.
  tab = open_to_watch()
  for _ in 0..=index { tab.reload() }
  tab.set_gpu_drawing(false)
  wait(1s)

  dead_end = center + (chambers[one_side].center - center).normalize_or_zero() * (radius + 13)
  lure(tab, chambers[one_side].center, dead_end)
  watch(tab, 15s)
  expect is_seen_around(tab, center, radius, is_wall)
  expect tinted_linings(tab) == [false, false, false]

  lure(tab, chambers[other_side].center, center)
  lure(tab, chambers[one_side].center, dead_end)
  watch(tab, 15s)
  expect is_seen_around(tab, center, radius, color => is_crystal_of(index, color))
  expect tinted_linings(tab).count(is_seen => is_seen) == 1

  // A fish in the dead end has only felt the lining from behind. This search takes in the water
  // around it, where food has the same green as the last grotto's crystals.
  if index < 2 {
    expect not is_seen_by_fish(tab, dead_end, color => is_crystal_of(index, color))
  }
}
