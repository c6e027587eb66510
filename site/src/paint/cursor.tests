// How a boulder is shown under the pointer, in the hand and as it lands.
import test_tabs { wait }
import ../testing/colors { is_chalk, is_tracing, is_wall, is_water }
import ../testing/landmarks { alcove, bedrock, hall }
import ../testing/sight { colors_along, colors_within, open_to_watch, outlined_rays, watch }
import ../testing/visitor { drag, point_at }

with test_tabs

test "a boulder is outlined while it can be picked up, and a new stone is a tracing until it's felt" {
  set_time_limit(12m)
  tab = open_to_watch()
  wait(3s)
  point_at(tab, hall)
  watch(tab, 0s)
  expect outlined_rays(tab, hall) == 24
  expect not colors_within(tab, 3, hall).any(is_chalk)

  tab.press("3")
  watch(tab, 0s)
  expect outlined_rays(tab, hall) < 6

  tab.press("1")
  drag(tab, alcove, alcove)
  point_at(tab, bedrock)
  watch(tab, 300ms)
  expect outlined_rays(tab, hall) < 6
  fresh = colors_within(tab, 3, alcove)
  expect fresh.count(is_tracing) >= 4 and fresh.count(is_water) >= 8

  watch(tab, 10s)
  felt = colors_within(tab, 3, alcove)
  expect felt.count(is_wall) > 20 and not felt.any(is_water)
}

test "a carved boulder is outlined and carried in its carved shape" {
  set_time_limit(12m)
  tab = open_to_watch()
  tab.click("Carve")
  drag(tab, hall - vec2(0, 20), hall + vec2(0, 20))
  tab.click("Stone")

  // The slot runs from 131 to 141, and takes the whole of the boulder's middle.
  right = hall + vec2(5, 0)
  point_at(tab, right + vec2(2, 0))
  watch(tab, 0s)
  expect colors_along(tab, right - vec2(2, 0), right).any(is_chalk)
  expect not colors_along(tab, hall - vec2(0, 14), hall + vec2(0, 14)).any(is_chalk)

  tab.pointer_down()
  point_at(tab, bedrock + vec2(7, 0))
  watch(tab, 0s)
  expect colors_within(tab, 1.5, bedrock + vec2(7, 0)).count(is_wall) > 15
  expect not colors_within(tab, 4, bedrock).any(is_wall)
}
