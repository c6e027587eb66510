// The picture of what the shoal remembers, and of what moves in the water.
import shading { vec2 }
import test_tabs { css }
import ../testing/colors {
  is_dark, is_ghost, is_gold, is_green, is_pale, is_ripple, is_wall, is_water,
}
import ../testing/landmarks { alcove, bedrock, grotto, hall }
import ../testing/sight {
  color_at, colors_along, colors_within, draw_every_frame, is_seen_around, number_in, open_to_watch,
  report_words, watch,
}
import ../testing/visitor { drag, point_at }

with test_tabs

test "the fish paint the water and its walls out of the dark" {
  set_time_limit(12m)
  tab = open_to_watch()
  (chamber, beyond_wall) = (alcove, vec2(100, 1))
  watch(tab, 50ms)
  expect colors_within(tab, 12, alcove).any(is_pale)
  expect is_seen_around(tab, vec2(256, 148), 12, is_pale)
  expect colors_along(tab, vec2(95, 40), vec2(95, 160)).all(is_dark)
  expect is_dark(color_at(tab, vec2(256, 183)))

  watch(tab, 8s)
  colors = colors_along(tab, chamber, beyond_wall)
  expect colors[..15].count(is_water) >= 8
  expect colors[15..].count(is_wall) >= 2
  expect is_dark(color_at(tab, bedrock))

  expect tab.texts(css("hgroup p")) == ["The fish are blind. You see what they remember."]
  expect tab.texts(css(".legend li")) == ["ghost of a rock", "inspecting a change", "just fed"]
  words = report_words(tab)
  expect 2000 < number_in(words[0]) < 3000 and 60 < number_in(words[3]) < 100
  expect words[4..].join(" ") == "of the water · 0 inspecting"
}

test "a boulder that's carried off leaves a ghost, and is painted where it lands once fish find it" {
  set_time_limit(12m)
  tab = open_to_watch()
  watch(tab, 5s)
  expect colors_within(tab, 8, hall).count(is_wall) > 10
  expect not colors_within(tab, 10, hall).any(is_ghost)

  point_at(tab, hall)
  tab.pointer_down()
  point_at(tab, bedrock)
  watch(tab, 50ms)
  expect colors_within(tab, 3, bedrock).count(is_wall) > 20
  expect colors_within(tab, 8, hall).count(is_ghost) > 10

  point_at(tab, alcove)
  tab.pointer_up()
  watch(tab, 8s)
  expect colors_within(tab, 8, hall).count(is_ghost) > 5
  expect colors_within(tab, 10, alcove).count(is_wall) > 5
  expect is_seen_around(tab, hall, 7, is_gold)
  expect number_in(report_words(tab)[8]) > 5
}

test "food splashes and glows in the dark, and so do the fish that eat it" {
  set_time_limit(12m)
  tab = open_to_watch()
  tab.click("Food")
  drag(tab, grotto, grotto)
  drag(tab, alcove, alcove)
  watch(tab, 400ms)
  expect colors_along(tab, grotto + vec2(4, 0), grotto + vec2(10, 0)).any(is_ripple)

  watch(tab, 3500ms)
  expect not colors_along(tab, grotto + vec2(4, 0), grotto + vec2(10, 0)).any(is_ripple)
  expect colors_within(tab, 4, grotto).any(is_green)

  // No crumb lands this far from where it was dropped.
  expect is_seen_around(tab, alcove, 8, is_green)
}

test "fish leave trails, which fade" {
  set_time_limit(12m)
  tab = open_to_watch()
  draw_every_frame(tab, 1s)

  // Following one fish unpaints the other chambers, which leaves the trails there on their own.
  tab.click("Follow")
  drag(tab, hall, hall)
  watch(tab, 0s)
  (next_chamber, once_zoomed) = (vec2(200, 84), vec2(280, 65))
  expect colors_within(tab, 16, next_chamber).count(is_water) > 5

  draw_every_frame(tab, 3s)
  watch(tab, 0s)
  expect colors_within(tab, 40, once_zoomed).count(is_water) < 3
}
