// What the page does while the browser has no GPU for it, and once that's back.
import shading { vec2 }
import test_tabs { BrowserTab, open_tab, wait }
import ./testing/colors { is_ghost, is_green, is_wall, is_water }
import ./testing/landmarks { alcove, bedrock, grotto, hall }
import ./testing/sight {
  color_at, colors_within, is_seen_around, number_in, open_to_watch, report_words, watch,
}
import ./testing/visitor { drag, point_at }

with test_tabs

test "a browser that has no GPU is told why there's nothing to see" {
  tab = open_tab("/")
  wait(100ms)
  expect tab.is_visible("This page needs WebGPU.")
}

test "left alone, the cave has a tremor, and it's still remembered after the GPU is lost" {
  set_time_limit(12m)
  tab = open_to_watch()
  wait(33s)
  expect tab.is_visible("A tremor has moved a boulder.")

  tab.lose_gpu(missing_for: 1s)
  watch(tab, 2200ms)
  expect number_in(report_words(tab)[3]) > 85
  expect colors_within(tab, 8, alcove).any(is_water)
}

// Takes the GPU away, does something while it's gone, and waits for it to come back.
fn during_outage(tab: BrowserTab, act: fn()) {
  wait(140ms)
  tab.lose_gpu(missing_for: 1s)
  wait(300ms)
  act()
  wait(2s)
}

test "a ghost is still whole after the GPU is lost" {
  set_time_limit(12m)
  tab = open_to_watch()
  watch(tab, 10s)
  center = vec2(138.5, 102)
  drag(tab, hall, bedrock)
  watch(tab, 0s)
  expect colors_within(tab, 3, center).count(is_ghost) > 30

  during_outage(tab, () => {})
  watch(tab, 0s)
  expect colors_within(tab, 3, center).count(is_ghost) > 30
}

test "a chisel that's let go while the GPU is lost cuts no further" {
  set_time_limit(12m)
  tab = open_to_watch()
  tab.click("Carve")
  point_at(tab, bedrock)
  tab.pointer_down()
  during_outage(tab, () => tab.pointer_up())

  // The lantern shows what has been cut.
  point_at(tab, bedrock + vec2(0, 12))
  watch(tab, 0s)
  expect is_water(color_at(tab, bedrock + vec2(0, 3)))
  expect not is_water(color_at(tab, bedrock + vec2(0, 12)))
}

test "while the GPU is lost, the viewer can let go of anything, but can't start work in the dark" {
  set_time_limit(12m)
  tab = open_to_watch()
  match each("stone", "food", "fish", "nothing") {
    "stone" => {
      point_at(tab, alcove)
      tab.pointer_down()
      during_outage(tab, () => tab.pointer_up())
      point_at(tab, bedrock)
      watch(tab, 0s)
      expect not colors_within(tab, 3, bedrock).any(is_wall)
    }
    "food" => {
      tab.click("Food")
      point_at(tab, bedrock)
      tab.pointer_down()
      during_outage(tab, () => tab.pointer_up())
      point_at(tab, grotto)
      watch(tab, 400ms)
      expect not is_seen_around(tab, grotto, 0, is_green)
    }
    "fish" => {
      tab.click("Follow")
      drag(tab, hall, hall)
      during_outage(tab, () => tab.click("Stone"))
      wait(500ms)
      expect report_words(tab)[1..3] == ["fish", "remember"]
    }
    else => {
      tab.click("Carve")
      during_outage(tab, () => drag(tab, bedrock, bedrock + vec2(0, 12)))
      point_at(tab, bedrock)
      watch(tab, 0s)
      expect not is_water(color_at(tab, bedrock + vec2(0, 3)))
    }
  }
}

test "the lantern shows no water where a cut has been undone, but only once the GPU is back" {
  set_time_limit(12m)
  tab = open_to_watch()
  tab.click("Carve")
  drag(tab, bedrock, bedrock)
  during_outage(tab, () => tab.press("z"))
  point_at(tab, bedrock)
  watch(tab, 0s)
  expect is_water(color_at(tab, bedrock + vec2(0, 3)))

  tab.press("z")
  watch(tab, 200ms)
  expect not is_water(color_at(tab, bedrock + vec2(0, 3)))
}
