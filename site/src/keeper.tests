import test_tabs { wait }
import ./visitor {
  bedrock, carve, hall, is_carved, kept_cave, kept_file, open, point_at, reload, shown_cave,
}

with test_tabs

const remembered = "The fish remember this cave."

test "a cave is kept every ten seconds, after a press and when it's hidden, and comes back" {
  set_time_limit(5m)
  tab = open()
  expect not tab.is_visible(remembered)
  wait(10s)
  first = kept_cave(tab).world.seconds
  wait(10s)
  expect kept_cave(tab).world.seconds > first

  carve(tab, bedrock)
  wait(2s)
  expect is_carved(kept_cave(tab), bedrock)

  before = kept_cave(tab).world.seconds
  tab.hide()
  left = kept_cave(tab)
  expect left.world.seconds > before
  wait(1m)
  tab.show()
  reload(tab)
  expect tab.is_visible(remembered) and tab.attribute("Stone", "aria-pressed") == "true"
  back = shown_cave(tab)
  expect back.world.habitat.cave == left.world.habitat.cave
  expect 0 < back.world.seconds - left.world.seconds < 0.5
}

test "a boulder that's held over rock is kept where it lay, until it's let go" {
  set_time_limit(5m)
  is_let_go = each(false, true)
  tab = open()
  start = shown_cave(tab)
  point_at(tab, hall)
  tab.pointer_down()
  point_at(tab, bedrock)
  wait(15s)
  if is_let_go {
    tab.pointer_up()
    wait(3s)
  }

  reload(tab)
  tab.set_frame_rate(15)
  wait(5s)
  back = shown_cave(tab).world
  expect back.boulders.size == (if is_let_go { 11 } else { 12 })
  expect (back.habitat.cave == start.world.habitat.cave) == not is_let_go
}
