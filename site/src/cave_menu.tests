import test_tabs { becomes_true, css, wait }
import ./testing/forgery { forge, parts_of, with_part }
import ./testing/landmarks { alcove, bedrock, far_bedrock }
import ./testing/visitor {
  answer, carve, choose, is_carved, kept_cave, open, open_file, point_at, reload, saved_file,
  shown_cave, tab_to,
}

with test_tabs

const question = "Replace this cave?"
const refusal = "That file isn't a cave that can be opened."

test "a cave is saved to a file, replaced by a new one, and opened again twice" {
  set_time_limit(5m)
  tab = open()
  carve(tab, bedrock)
  tab.add_file("mine.cave", "", saved_file(tab))
  expect tab.downloads().map(file => file.name.ends_with(".cave")) == [true]

  // While it asks, the world waits and the keys do nothing.
  point_at(tab, far_bedrock)
  choose(tab, "New cave")
  expect tab.is_visible(question)
  waiting = shown_cave(tab)
  for key in ["3", "e", "+"] { tab.press(key) }
  wait(2s)
  expect cave_file.write(shown_cave(tab).snapshot()) == cave_file.write(waiting.snapshot())
  tab.press("escape")
  wait(400ms)
  going = shown_cave(tab)
  expect 0 < going.world.seconds - waiting.world.seconds < 0.2
  expect going.world.habitat.cave == waiting.world.habitat.cave and not tab.is_visible(question)
  expect tab.attribute("Carve", "aria-pressed") == "true" and tab.is_disabled("Zoom out")

  choose(tab, "New cave")
  answer(tab, "Replace")
  expect not is_carved(kept_cave(tab), bedrock)
  reload(tab)
  expect tab.is_visible("The fish remember this cave.") and not is_carved(shown_cave(tab), bedrock)

  for _ in 0..2 {
    carve(tab, far_bedrock)
    tab.press("+")
    open_file(tab, "mine.cave")
    answer(tab, "Replace")
    opened = shown_cave(tab)
    expect is_carved(opened, bedrock) and not is_carved(opened, far_bedrock)
    expect tab.attribute("Stone", "aria-pressed") == "true" and tab.is_disabled("Zoom out")
    expect tab.count(css(".toast")) == 0
  }
}

test "a bad file is refused with no question, and neither that nor canceling changes the cave" {
  set_time_limit(5m)
  tab = open()
  start = shown_cave(tab)
  file = saved_file(tab)
  var changed = copy file
  changed[file.size / 2] ^= 1
  few_fish = forgery.with_few_fish(parts_of(file))
  in_rock = forge(with_part(few_fish, "world.habitat.fish.0.at.y", :int(2 * 256)))
  bad_files: List<List<u8>> = [[], "A cave.".bytes, file[..file.size / 2], changed, in_rock]
  for index, contents in bad_files {
    tab.add_file("{index}.cave", "", contents)
    open_file(tab, "{index}.cave")
    expect tab.is_visible(refusal) and not tab.is_visible(question)
    tab.click("Dismiss")
  }

  tab.add_file("sound.cave", "", forge(few_fish))
  open_file(tab, "sound.cave")
  expect tab.is_visible(question) and not tab.is_visible(refusal)
  answer(tab, "Cancel")

  // A press that closes the choices adds no stone.
  tab.click("Cave")
  tab.point_at(css("html"), 380, 100)
  tab.pointer_down()
  tab.pointer_up()
  wait(400ms)
  expect not tab.is_visible("New cave")

  // It's just where it would be if it had only been watched.
  shown = shown_cave(tab)
  var watched = copy start
  while watched.world.seconds < shown.world.seconds { _ = watched.advance(1.0 / 60.0) }
  expect shown.world.seconds > 1 and shown.world.habitat == watched.world.habitat
}

test "while too many stones are sinking for a file, saving waits for them" {
  set_time_limit(5m)
  tab = open()
  point_at(tab, alcove)

  // Most of these stones have no room, and only sink for one frame, so none may pass before Enter.
  tab.click("Cave")
  tab.focus("Save to a file")
  for _ in 0..51 { tab.press("e") }
  tab.press("enter")
  expect tab.downloads().size == 0
  expect becomes_true(1s, () => tab.downloads().size == 1) and tab.count(css(".toast")) == 0
  saved = cave_file.read(tab.downloads()[0].body) else panic("it's damaged")
  expect saved.world.boulders.size > 12
}

test "Tab and Enter alone save to a file" {
  set_time_limit(5m)
  tab = open()
  for button in ["Cave", "Save to a file"] {
    tab_to(tab, button)
    tab.press("enter")
  }

  wait(400ms)
  expect tab.downloads().size == 1 and tab.is_focused("Cave")
}
