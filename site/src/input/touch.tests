// Fingers use a tool or move the camera, but never both.
import shading { vec2 }
import test_tabs { BrowserTab, css, wait }
import ../testing/colors { is_green, is_water }
import ../testing/landmarks { alcove, bedrock, grotto, hall }
import ../testing/sight { colors_within, has_boulder, open_to_watch, watch }
import ../testing/visitor { on_screen, slide_finger, tap_at }

with test_tabs

test "a tap uses the tool, but a pinch only zooms" {
  set_time_limit(12m)
  tab = open_to_watch()
  tab.press("3")
  watch(tab, 100ms)
  (x, y) = on_screen(grotto)
  tab.finger_down(css("canvas"), x - 10, y)
  tab.finger_down(css("canvas"), x + 10, y, finger: 2)
  tab.finger_move(css("canvas"), x - 40, y)
  tab.finger_move(css("canvas"), x + 40, y, finger: 2)
  tab.finger_up()
  tab.finger_up(finger: 2)
  watch(tab, 1s)
  expect not colors_within(tab, 8, alcove).any(is_water)

  tab.press("0")
  watch(tab, 1s)
  expect colors_within(tab, 8, alcove).any(is_water)
  expect not colors_within(tab, 4, grotto).any(is_green)

  tap_at(tab, grotto)
  watch(tab, 400ms)
  expect colors_within(tab, 4, grotto).any(is_green)
}

fn tap_second_finger(tab: BrowserTab) {
  tab.finger_down(css("canvas"), 300, 400, finger: 2)
  tab.finger_up(finger: 2)
  tab.finger_up()
}

test "a second finger or a canceled touch puts a boulder back, but lifting the finger drops it" {
  set_time_limit(20m)
  (ending, to) =
    each(("finger", bedrock), ("cancel", bedrock), ("finger", alcove), ("lift", bedrock))
  tab = open_to_watch()
  wait(200ms)
  slide_finger(tab, hall, to)
  wait(140ms)
  match ending {
    "finger" => tap_second_finger(tab)
    "cancel" => tab.cancel_touch()
    else => tab.finger_up()
  }

  wait(5s)
  expect has_boulder(tab, hall) == (ending != "lift")
  if to == alcove { expect not has_boulder(tab, alcove) }
}

test "a finger that slides before a pinch adds no stone, though it would if it were lifted" {
  set_time_limit(12m)
  tab = open_to_watch()
  wait(200ms)
  spot = alcove + vec2(4.5, 0)
  slide_finger(tab, alcove, spot)
  wait(140ms)
  (x, y) = on_screen(spot)
  tab.finger_down(css("canvas"), x + 30, y, finger: 2)
  tab.finger_move(css("canvas"), x + 90, y, finger: 2)
  tab.finger_up()
  tab.finger_up(finger: 2)
  expect tab.is_enabled("Zoom out")
  tab.press("0")
  wait(2s)
  expect not has_boulder(tab, spot)

  slide_finger(tab, alcove, spot)
  wait(140ms)
  tab.finger_up()
  wait(2s)
  expect has_boulder(tab, spot)
}
