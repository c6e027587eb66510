// A tool only acts where and when it's asked to.
import shading { vec2 }
import test_tabs { wait }
import ../testing/landmarks { alcove, bedrock, hall }
import ../testing/visitor {
  choose, click_at, is_carved, open, open_cave_one, open_file, point_at, saved_file, shown_cave,
  slide_finger, tap_at, walk, water_made,
}

with test_tabs

test "a nudge of the mouse leaves a cut by keyboard alone, but E cuts along the pointer's own way" {
  set_time_limit(5m)
  tab = open_cave_one()
  tab.press("2")
  point_at(tab, hall)
  walk(tab, "w", 30)
  tab.key_down("e")
  point_at(tab, hall + vec2(0.375, 0))
  tab.key_up("e")
  expect water_made(tab) == 80 and is_carved(shown_cave(tab), vec2(136, 12))

  point_at(tab, vec2(10, 76))
  tab.key_down("e")
  point_at(tab, vec2(10, 100))
  tab.key_up("e")
  expect water_made(tab) == 80 + 320
}

test "wherever the mouse goes, it doesn't drag a tool that something else has aimed and holds" {
  set_time_limit(5m)
  tab = open_cave_one()
  tab.press("2")

  // Until it's moved, the lantern is in open water.
  (held, cells) = each(("E", 0), ("W and E", 80), ("finger", 320))
  if held == "finger" {
    slide_finger(tab, vec2(10, 76), vec2(10, 100))
  } else {
    walk(tab, "w", if held == "E" { 0 } else { 30 })
    tab.key_down("e")
  }

  point_at(tab, bedrock)
  tab.hover("Food")
  for at in [hall, vec2(300, 180)] { point_at(tab, at) }
  expect water_made(tab) == cells
}

test "the second click of a double click on Cancel or Replace doesn't use the tool" {
  set_time_limit(5m)
  tab = open_cave_one()
  tab.add_file("1.cave", "", saved_file(tab))
  tab.click("Carve")
  for button in ["Cancel", "Replace"] {
    open_file(tab, "1.cave")
    tab.click(button)
    wait(120ms)
    tab.pointer_down()
    tab.pointer_up()
    expect water_made(tab) == 0 and shown_cave(tab).world.boulders.size == 12
  }

  wait(200ms)
  click_at(tab, alcove)
  wait(400ms)
  expect shown_cave(tab).world.boulders.size == 13
}

test "each button that goes when it's clicked or tapped keeps the tool off for just half a second" {
  set_time_limit(5m)
  tab = open()
  way = each("click", "tap", "key")
  for index, button in ["Save to a file", "Open a file", "New cave", "Cancel", "Replace"] {
    if index < 3 { tab.click("Cave") } else { choose(tab, "New cave") }
    wait(600ms)
    match way {
      "click" => tab.click(button)
      "tap" => tab.tap(button)
      else => tab.press_in(button, "enter")
    }

    if button == "New cave" { tab.press("escape") }
    wait(450ms)
    tab.press("2")
    (early, late) = (vec2(10, F32(76 + index * 16)), vec2(10, F32(84 + index * 16)))
    if way == "tap" { tap_at(tab, early) } else { click_at(tab, early) }
    wait(100ms)
    if way == "tap" { tap_at(tab, late) } else { click_at(tab, late) }
    cave = shown_cave(tab)
    expect is_carved(cave, early) == (way == "key") and is_carved(cave, late)
  }
}
