// The keys and the buttons that move the camera.
import shading { vec2 }
import test_tabs { BrowserTab, becomes_true, css, wait }
import ./testing/colors { is_chalk }
import ./testing/landmarks { bedrock }
import ./testing/sight { open_to_watch, pixel_at, watch }
import ./testing/visitor { answer, choose, drag, open }

with test_tabs

// How many pixels right of the window's middle the chisel's ring is centered, and how wide it is.
fn measure_ring(tab: BrowserTab) -> (Int, Int) {
  watch(tab, 1s)
  chalk = List
    .filled_by(240, k => Int(k) - 70)
    .filter(x => is_chalk(pixel_at(tab, vec2(480 + F32(x), 300))))
  (left, right) = (chalk.first() else panic("there's no ring"), chalk[chalk.size - 1])
  ((left + right) / 2, right - left)
}

test "after Zoom in an arrow pans by a tenth of the window, and after Carve 0 shows it all" {
  set_time_limit(12m)
  tab = open_to_watch()
  tab.press("2")
  wait(200ms)
  for _ in 0..2 { tab.click("Zoom in") }

  // The ring stays where it is in the cave, until the pointer moves.
  tab.point_at(css("canvas"), 480, 300)
  tab.press("left")
  (shift, width) = measure_ring(tab)
  expect (shift - 96).abs() <= 2 and (width - 107).abs() <= 3

  tab.click("Carve")
  tab.press("0")
  wait(1s)
  tab.point_at(css("canvas"), 480, 300)
  expect (measure_ring(tab).1 - 27).abs() <= 3
  expect tab.attribute("Carve", "aria-pressed") == "true"
}

// How many presses of a key take the zoom as far as that button can.
fn presses_to_limit(tab: BrowserTab, key: Str, button: Str) -> Int {
  for presses in 0..20 {
    if tab.is_disabled(button) { return presses }
    tab.press(key)
  }

  panic("{key} doesn't zoom")
}

// Uses each of the keys that zoom, and ends with the whole cave showing.
fn try_zoom_keys(tab: BrowserTab) -> (Int, Int) {
  tab.press("+")
  tab.press("0")
  expect tab.is_disabled("Zoom out")
  (presses_to_limit(tab, "+", "Zoom in"), presses_to_limit(tab, "-", "Zoom out"))
}

test "each of the camera's keys acts once, whichever button has the focus" {
  set_time_limit(20m)
  tab = open_to_watch()
  wait(200ms)
  unfocused = try_zoom_keys(tab)
  expect unfocused.0 > 2 and unfocused.1 > 2
  buttons = [
    "Zoom in", "Zoom out", "Show all", "Stone", "Carve", "Food", "Follow", "Undo cut", "Cave",
  ]
  expect tab.count(css("button")) == buttons.size

  // Undo cut is still enabled after it has been clicked.
  tab.click("Carve")
  for at in [bedrock, bedrock + vec2(12, 0)] { drag(tab, at, at) }
  wait(200ms)
  for button in buttons {
    tab.press("+")
    tab.click(button)
    if button == "Cave" { tab.press("escape") }
    expect try_zoom_keys(tab) == unfocused

    for key in ["2", "+", "+"] { tab.press(key) }
    tab.focus(button)
    wait(1s)
    tab.point_at(css("canvas"), 480, 300)
    for key in ["left", "up", "left", "down", "right"] { tab.press(key) }
    expect tab.is_focused(button) and (measure_ring(tab).0 - 96).abs() <= 2
    tab.press("0")
  }

  expect becomes_true(60s, () => tab.is_visible("A tremor has moved a boulder."))
  tab.focus(css(".toast button"))
  expect try_zoom_keys(tab) == unfocused
}

test "a tall window starts zoomed in, and does so again after Replace" {
  set_time_limit(5m)
  tab = open(width: 390, height: 780)
  expect tab.is_enabled("Zoom out")
  tab.press("0")
  expect tab.is_disabled("Zoom out")
  choose(tab, "New cave")
  answer(tab, "Replace")
  expect tab.is_enabled("Zoom out")
}
