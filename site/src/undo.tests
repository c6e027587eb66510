// Undoing a cut, through the page.
import gzip
import shading { Vec2, vec2 }
import test_tabs { BrowserTab, becomes_true, css, wait }
import ./cave_file
import ./testing/landmarks { alcove, bedrock, hall }
import ./testing/visitor {
  answer, carve, choose, click_at, drag, full_speed, is_carved, kept_cave, open, open_cave_one,
  open_file, reload, shown_cave, tab_to, water_made,
}

with test_tabs

// Every cave has rock at each of these.
const holes: List<Vec2> = List.filled_by(8, k => vec2(10, F32(76 + k * 11)))

// How many of the holes are open. Those are always the first ones.
fn open_holes(tab: BrowserTab) -> Int {
  wait(400ms)
  game = shown_cave(tab)
  count = holes.count(at => is_carved(game, at))
  expect holes[..count].all(at => is_carved(game, at))
  count
}

test "the button and its keys each undo one cut, and leave the tool and the camera alone" {
  set_time_limit(5m)
  tab = open()
  expect tab.is_disabled("Undo cut")
  tab.press("z")
  for at in holes { carve(tab, at) }
  for key in ["3", "+", "ctrl+shift+z", "alt+z"] { tab.press(key) }
  expect open_holes(tab) == 8

  for index, key in ["z", "ctrl+z", "meta+z", "Z"] {
    tab.press(key)
    expect open_holes(tab) == 7 - index
  }

  tab.key_down("z")
  for _ in 0..3 { tab.key_repeat("z") }
  tab.key_up("z")
  expect open_holes(tab) == 3
  tab.click("Undo cut")
  expect open_holes(tab) == 2
  tab.tap("Undo cut")
  expect open_holes(tab) == 1
  tab.press_in("Undo cut", "space")
  expect open_holes(tab) == 0 and tab.is_disabled("Undo cut")
  expect tab.attribute("Food", "aria-pressed") == "true" and tab.is_enabled("Zoom out")

  // The keys still work, though the button that had the focus is disabled.
  tab.press("0")
  expect tab.is_disabled("Zoom out")
}

test "Tab and Enter alone undo a cut" {
  set_time_limit(5m)
  tab = open()
  for at in holes[..2] { carve(tab, at) }
  wait(400ms)
  tab_to(tab, "Undo cut")
  tab.press("enter")
  expect open_holes(tab) == 1
}

test "Z does nothing while E is held or the page asks, and an undo is kept but the cuts aren't" {
  set_time_limit(5m)
  tab = open()
  carve(tab, holes[0])
  tab.press("3")
  tab.key_down("e")
  tab.press("z")
  tab.key_up("e")
  choose(tab, "New cave")
  tab.press("z")
  answer(tab, "Cancel")
  expect open_holes(tab) == 1 and tab.is_enabled("Undo cut")

  ending = each("undo", "reload", "replace")
  if ending == "undo" { tab.press("z") }
  wait(2s)
  if ending == "replace" {
    choose(tab, "New cave")
    answer(tab, "Replace")
  } else {
    // This is what a crash would leave, since a reload keeps the cave too.
    expect is_carved(kept_cave(tab), holes[0]) == (ending == "reload")
    reload(tab)
  }

  expect tab.is_disabled("Undo cut") and open_holes(tab) == Int(ending == "reload")
}

test "a click ends a press of E, so Z then works though E is still down" {
  set_time_limit(5m)
  tab = open_cave_one()
  tab.click("Carve")
  drag(tab, vec2(10, 76), vec2(10, 100))
  tab.click("Food")
  tab.key_down("e")
  tab.press("z")
  wait(1s)
  expect tab.is_enabled("Undo cut") and water_made(tab) == 320

  click_at(tab, alcove)
  tab.press("z")
  wait(1s)
  expect tab.is_disabled("Undo cut") and water_made(tab) == 0
}

const waiting = "The wall is waiting for trapped fish. Give them a way out."

test "a line says that the wall is waiting for trapped fish, for as long as it is" {
  set_time_limit(10m)
  tab = open_cave_one()
  tab.set_frame_rate(full_speed)
  tab.press("2")
  drag(tab, vec2(212, 12), vec2(232, 12))
  drag(tab, vec2(232, 12), vec2(262, 36))
  tab.press("3")
  for at in [vec2(250, 27), vec2(238, 17), bedrock] { drag(tab, at, at) }
  wait(15s)
  tab.press("z")
  expect not becomes_true(5s, () => tab.is_visible(waiting))
  tab.press("z")
  expect becomes_true(5s, () => tab.is_visible(waiting)) and water_made(tab) == 280

  reload(tab)
  tab.store(:local, "keeper", "{Clock.now().ms() * 1000 + 1_000_000}")
  expect becomes_true(5s, () => tab.is_visible(waiting))
  expect tab.texts(css(".notice .caption")) == [waiting, "Another tab is keeping its cave."]
  if each(false, true) {
    choose(tab, "New cave")
    answer(tab, "Replace")
  } else {
    tab.press("2")
    drag(tab, vec2(232, 12), vec2(262, 36))
  }

  expect becomes_true(5s, () => not tab.is_visible(waiting))
}

test "a wall seals fish into an older cut that has room, where a dropped boulder is then lost" {
  set_time_limit(10m)
  tab = open_cave_one()
  tab.set_frame_rate(full_speed)
  tab.press("2")
  drag(tab, vec2(218, 12), bedrock)
  drag(tab, bedrock, vec2(262, 36))
  tab.press("3")
  for at in [vec2(250, 27), vec2(236, 20), vec2(220, 12)] { click_at(tab, at) }
  wait(15s)
  tab.press("z")
  wait(5s)
  expect not tab.is_visible(waiting) and water_made(tab) == 120

  tab.press("1")
  drag(tab, hall, vec2(220, 12))
  wait(7s)
  expect shown_cave(tab).world.boulders.size == 11
}

// The program wrote this before it had Undo. It's cave 1 after five seconds, with a cut from
// (212, 12) to (232, 12), and only three of its fish.
const old_cave: [u8] = embed "../samples/before-undo.cave.gz"

test "a cave that was saved or kept before there was Undo opens, with its cut, fish and memories" {
  set_time_limit(5m)
  file = gzip.decompress(old_cave)
  fish = (cave_file.read(file) else panic("it's refused")).world.habitat.fish
  expect fish.map(one => (one.at.x, one.at.y, one.memory.place_count()))
    == [(30590, 32962, 21), (30570, 33254, 18), (40118, 19657, 17)]

  tab = open()
  tab.store_file("cave", file)
  reload(tab)
  expect tab.is_visible("The fish remember this cave.")
  expect tab.is_disabled("Undo cut")
  kept = shown_cave(tab)

  carve(tab, holes[0])
  tab.add_file("old.cave", "", file)
  open_file(tab, "old.cave")
  answer(tab, "Replace")
  expect tab.is_disabled("Undo cut")
  for game in [kept, shown_cave(tab)] {
    expect is_carved(game, bedrock) and game.world.habitat.fish.size == 3
  }
}
