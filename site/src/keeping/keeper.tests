import shading { vec2 }
import test_tabs { becomes_true, css, open_blank_tab, open_tab, wait }
import ../testing/landmarks { alcove, bedrock, far_bedrock, hall }
import ../testing/visitor {
  answer, carve, choose, full_speed, is_carved, kept_cave, kept_file, open, point_at, reload,
  saved_file, shown_cave,
}

with test_tabs

const remembered = "The fish remember this cave."
const unreadable = "The kept cave couldn't be read, so this is a new one."
const other_tab = "Another tab is keeping its cave."
const not_kept = "This cave isn't being kept. Save it to a file."

test "a cave is kept every ten seconds, after a press and when it's hidden, and comes back" {
  set_time_limit(5m)
  tab = open()
  expect not tab.is_visible(remembered)
  wait(10s)
  first = kept_cave(tab).world.seconds
  wait(10s)
  expect kept_cave(tab).world.seconds > first

  carve(tab, bedrock)
  wait(2s)
  expect is_carved(kept_cave(tab), bedrock)

  before = kept_cave(tab).world.seconds
  tab.hide()
  left = kept_cave(tab)
  expect left.world.seconds > before
  wait(1m)
  tab.show()
  reload(tab)
  expect tab.is_visible(remembered) and tab.attribute("Stone", "aria-pressed") == "true"
  back = shown_cave(tab)
  expect back.world.habitat.cave == left.world.habitat.cave
  expect 0 < back.world.seconds - left.world.seconds < 0.5
}

test "a boulder that's held over rock is kept where it lay, until it's let go" {
  set_time_limit(5m)
  is_let_go = each(false, true)
  tab = open()
  start = shown_cave(tab)
  point_at(tab, hall)
  tab.pointer_down()
  point_at(tab, bedrock)
  wait(15s)
  if is_let_go {
    tab.pointer_up()
    wait(3s)
  }

  reload(tab)
  tab.set_frame_rate(full_speed)
  wait(5s)
  back = shown_cave(tab).world
  expect back.boulders.size == (if is_let_go { 11 } else { 12 })
  expect (back.habitat.cave == start.world.habitat.cave) == not is_let_go
}

test "a kept cave that's cut in half gives way to a new one" {
  set_time_limit(5m)
  tab = open()
  carve(tab, bedrock)
  wait(2s)
  file = kept_file(tab) else panic("nothing is kept")
  tab.store_file("cave", file[..file.size / 2])
  reload(tab)
  expect tab.is_visible(unreadable) and not tab.is_visible(remembered)
  expect not is_carved(shown_cave(tab), bedrock) and not tab.is_visible(not_kept)
}

test "while the browser is full the page says so, and the cave that was kept stays whole" {
  set_time_limit(5m)
  is_room_made = each(false, true)
  tab = open()
  carve(tab, bedrock)
  wait(3s)
  expect not tab.is_visible(not_kept)
  tab.set_storage_full(true)
  carve(tab, far_bedrock)
  wait(3s)
  expect tab.is_visible(not_kept)
  expect cave_file.read(saved_file(tab)) is some(saved) and is_carved(saved, far_bedrock)
  if is_room_made {
    tab.set_storage_full(false)
    wait(11s)
    expect not tab.is_visible(not_kept)
  }

  reload(tab)
  expect tab.is_visible(remembered)
  tab.set_storage_full(false)
  back = shown_cave(tab)
  expect is_carved(back, bedrock) and is_carved(back, far_bedrock) == is_room_made
}

data Withholding { is_silent: Bool }

Withholding is KeptCave {
  fn fetch(self) -> KeptCave.fetch {
    if @is_silent { :timed_out } else { :withheld }
  }
}

test "a cave that the browser never hands over is only written over by Replace"
    with KeptCave = Withholding { is_silent: true } {
  set_time_limit(5m)
  tab = open()
  wait(10s)
  expect tab.is_visible(not_kept) and not tab.is_visible(unreadable)
  carve(tab, bedrock)
  wait(11s)
  tab.hide()
  tab.show()
  expect kept_file(tab) is none and tab.is_visible(not_kept)

  // Nor does it offer to take over from another tab.
  tab.store(:local, "keeper", "{Clock.now().ms() * 1000 + 1_000_000}")
  expect tab.is_visible(not_kept) and not tab.is_visible("Keep this one")
  choose(tab, "New cave")
  answer(tab, "Replace")
  expect kept_file(tab) is not none and not tab.is_visible(not_kept)
}

test "a cave that the browser refuses at once to hand over is only written over by Replace"
    with KeptCave = Withholding { is_silent: false } {
  set_time_limit(5m)
  tab = open(settling: 1s)
  expect tab.is_visible(not_kept) and tab.count(css(".toast")) == 0
  carve(tab, bedrock)
  wait(11s)
  expect kept_file(tab) is none

  choose(tab, "New cave")
  answer(tab, "Replace")
  expect not is_carved(kept_cave(tab), bedrock) and not tab.is_visible(not_kept)
}

test "only the tab that was opened last keeps its cave, until another takes over" {
  set_time_limit(5m)
  first = open()
  carve(first, far_bedrock)
  second = open()
  carve(second, bedrock)
  wait(2s)
  expect first.is_visible(other_tab) and not second.is_visible(other_tab)

  // The second has no frames now, so only the first could write.
  second.hide()
  carve(first, far_bedrock + vec2(0, 20))
  wait(11s)
  first.hide()
  first.show()
  expect not is_carved(kept_cave(first), far_bedrock + vec2(0, 20))
  second.show()
  reload(second)
  expect is_carved(shown_cave(second), bedrock)

  first.click("Keep this one")
  wait(400ms)
  expect second.is_visible(other_tab) and not first.is_visible(other_tab)
  expect not is_carved(kept_cave(first), bedrock)
  second.hide()
  reload(first)
  back = shown_cave(first)
  expect not is_carved(back, bedrock) and is_carved(back, far_bedrock)

  second.show()
  expect cave_file.read(saved_file(second)) is some(saved) and is_carved(saved, bedrock)
  choose(second, "New cave")
  answer(second, "Replace")
  expect first.is_visible(other_tab) and not second.is_visible(other_tab)
  expect not is_carved(kept_cave(second), far_bedrock)
}

test "a tab that's opened while the browser is full gives way to one that's opened later" {
  set_time_limit(5m)
  first = open_blank_tab()
  first.set_storage_full(true)
  first.visit("/")
  wait(100ms)
  expect first.is_visible(not_kept)
  first.set_storage_full(false)
  second = open_tab("/")
  wait(11s)
  expect first.is_visible(other_tab) and not first.is_visible(not_kept)
  expect not second.is_visible(other_tab) and kept_file(second) is not none
}

test "while too many stones are sinking for a file, the page says that it isn't keeping the cave" {
  set_time_limit(5m)
  tab = open()
  point_at(tab, alcove)
  for _ in 0..51 { tab.press("e") }
  expect becomes_true(1s, () => tab.is_visible(not_kept))
  expect becomes_true(2s, () => not tab.is_visible(not_kept))
  expect kept_cave(tab).world.boulders.size > 12
}
