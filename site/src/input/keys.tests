// The page can be worked by the keyboard alone.
import shading { vec2 }
import test_tabs { wait }
import ../hand { Tool }
import ../life/space
import ../testing/colors { is_ghost, is_green, is_tracing, is_wall, is_water }
import ../testing/landmarks { alcove, bedrock, grotto, hall }
import ../testing/sight {
  color_at, colors_within, has_boulder, is_seen_around, open_to_watch, report_words, watch,
}
import ../testing/visitor { open_cave_one, point_at, shown_cave, walk, water_made }

with test_tabs

test "a boulder can be moved by the keyboard alone" {
  set_time_limit(12m)
  tab = open_to_watch()
  wait(5s)
  walk(tab, "a", 8)
  walk(tab, "w", 1)
  tab.key_down("e")
  walk(tab, "w", 24)
  tab.key_repeat("e")
  walk(tab, "a", 5)
  tab.key_up("e")
  watch(tab, 300ms)
  expect colors_within(tab, 8, hall).count(is_ghost) > 10
  expect colors_within(tab, 3, alcove).count(is_tracing) >= 4
}

test "the page names the keys that move the lantern and use each tool, and they work" {
  set_time_limit(12m)
  tool = each(Tool.all)
  tab = open_to_watch()
  wait(200ms)
  tab.press(tool.key)
  walk(tab, "d", 10)
  walk(tab, "w", 29)
  walk(tab, "s", 1)
  watch(tab, 0s)
  expect is_water(color_at(tab, grotto))  // That's the lantern.
  expect tab.is_visible("W, A, S and D move the lantern. Hold E to use the tool.")

  // Leaving the window lets go of the key, since its release will never be heard.
  tab.key_down("e")
  if tool == :carve { walk(tab, "d", 8) }
  tab.hide()
  tab.show()
  walk(tab, "d", 4)
  watch(tab, 500ms)
  expect match tool {
    :stone => not is_water(color_at(tab, grotto))
      and not colors_within(tab, 3, grotto + vec2(12, 0)).any(is_wall)
    :carve => is_water(color_at(tab, grotto + vec2(24, 0)))
      and not is_water(color_at(tab, grotto + vec2(36, 0)))
    :food => is_seen_around(tab, grotto, 0, is_green)
    :follow => report_words(tab)[..2] == ["This", "fish"]
  }
}

test "the keys stop the lantern at the window's edge" {
  set_time_limit(5m)
  tab = open_cave_one()
  tab.press("2")
  walk(tab, "w", 60)
  tab.press("e")
  expect water_made(tab) == 0 and tab.is_disabled("Undo cut")

  walk(tab, "s", 6)
  tab.press("e")
  expect water_made(tab) == 78
  cave = shown_cave(tab).world.habitat.cave
  expect space.cells_within(5, vec2(160, 11.5)).count(cell => not cave.is_rock(cell)) == 78
}

test "leaving the window with E held doesn't lose a boulder that's over rock" {
  set_time_limit(12m)
  tab = open_to_watch()
  wait(200ms)
  point_at(tab, hall)
  tab.key_down("e")
  point_at(tab, bedrock)
  wait(140ms)
  tab.hide()
  tab.show()
  wait(2s)
  expect has_boulder(tab, hall)
}

test "Tab, Enter and Space work the buttons" {
  set_time_limit(5m)
  tab = open_to_watch()
  wait(200ms)
  tab.click("Stone")
  for (key, button) in [("enter", "Carve"), ("space", "Food")] {
    tab.press("tab")
    tab.press(key)
    expect tab.attribute(button, "aria-pressed") == "true"
  }

  tab.press_in("Zoom in", "enter")
  expect tab.is_enabled("Zoom out")
  tab.press_in("Zoom out", "space")
  expect tab.is_disabled("Zoom out")
}
