// What the page shows as it starts on a cave, after a reload or Replace.
import test_tabs { wait }
import ./testing/colors { is_dark, is_ghost, is_pale, is_water }
import ./testing/landmarks { bedrock, grotto, hall }
import ./testing/sight {
  colors_along, colors_within, draw_every_frame, open_to_watch, tinted_linings, watch,
}
import ./testing/visitor { drag, full_speed, shown_cave }

with test_tabs

test "a ghost, a passage and its crystals are as they were left after a reload" {
  set_time_limit(12m)
  tab = open_to_watch()
  wait(10s)
  drag(tab, hall, bedrock)
  tab.click("Carve")
  drag(tab, vec2(190, 70), grotto)
  tab.click("Food")
  for y in [F32(64), 42, 24] { drag(tab, vec2(190, y), vec2(190, y)) }
  wait(22s)
  tab.reload()
  tab.set_frame_rate(full_speed)
  watch(tab, 200ms)
  expect tab.is_visible("The fish remember this cave.")
  expect tab.attribute("Stone", "aria-pressed") == "true"
  expect colors_within(tab, 8, hall).count(is_ghost) > 5
  expect colors_within(tab, 4, vec2(190, 42)).count(is_water) > 10
  expect tinted_linings(tab) == [true, false, false]
  expect shown_cave(tab).world.boulders.size == 11
}

test "a new cave shows none of the old one's trails" {
  set_time_limit(12m)
  tab = open_to_watch()
  wait(3s)
  draw_every_frame(tab, 500ms)
  tab.click("Cave")
  tab.click("New cave")

  // A click would leave the lantern here.
  tab.set_gpu_drawing(true)
  tab.press_in("Replace", "enter")
  watch(tab, 0s)

  // The new fish start within 20 cells of the hall's middle, and feel 4 further.
  expect colors_within(tab, 18, hall).any(is_pale)
  expect colors_along(tab, hall + vec2(-28, -12), hall + vec2(-28, 12)).all(is_dark)
}
