// The buttons and the words that float over the cave are whole, and keep out of each other's way.
import test_tabs { BrowserTab, css, open_blank_tab, wait }
import ./testing/visitor { full_speed, open }

with test_tabs

// Each entry is all inside the window, at a size that can be read, and nothing covers it.
fn expect_whole_key(tab: BrowserTab) {
  expect tab.texts(css(".legend li")) == ["ghost of a rock", "inspecting a change", "just fed"]
  window = tab.bounding_box(css("canvas"))
  others = tab.bounding_boxes(
    css("hgroup, .report, .hint, .keys, .tools, .zoom, .toast, .cave-menu, .undo")
  )
  for entry in tab.bounding_boxes(css(".legend li")) {
    expect 0 <= entry.x <= window.width - entry.width
    expect 0 <= entry.y <= window.height - entry.height
    expect entry.height >= 16 and not others.any(other => other.overlaps(entry))
  }
}

test "the key is there on a phone, and when zoomed in" {
  set_time_limit(5m)
  (width, height) = each((390, 780), (960, 600))
  tab = open(width: width, height: height, frame_rate: full_speed)
  expect_whole_key(tab)
  tab.press("+")
  wait(500ms)
  expect_whole_key(tab)
}

test "the key is whole at any width, beside a long report and the notice of a tremor" {
  set_time_limit(12m)
  tab = open(frame_rate: full_speed)
  wait(30s)
  tab.click("Follow")
  tab.click(css("canvas"))
  wait(500ms)
  for width in 320..=1280 by 20 {
    tab.resize(width, if width < 560 { 640 } else { 360 })
    expect tab.has_text(css(".toast"), "A tremor") and tab.has_text(css(".report"), "This fish")
    expect_whole_key(tab)
  }
}

test "the zoom buttons keep clear of the hint, once the keys are named below it" {
  set_time_limit(5m)
  tab = open(frame_rate: full_speed)
  tab.press("4")
  for width in 320..=1280 by 20 {
    tab.resize(width, 640)
    words = tab.bounding_boxes(css(".hint, .keys"))
    expect words.size == 2 and not words.any(one => one.overlaps(tab.bounding_box(css(".zoom"))))
  }
}

test "the words hide little more than they need, and a press on them reaches the cave" {
  set_time_limit(5m)
  (width, height) = each((960, 600), (390, 780))
  tab = open(width: width, height: height, frame_rate: full_speed)
  tab.press("1")
  for index, box in tab.bounding_boxes(css(".caption")) {
    // A letter needs some 7 pixels by 20. On a phone, a caption may take two lines.
    letters = F64(tab.texts(css(".caption"))[index].char_count())
    expect box.width <= letters * 7.5 + 16 and box.height <= (if width < 560 { 44 } else { 24 })

    // This fails if anything but the canvas would take the pointer.
    tab.point_at(css("canvas"), box.x + box.width / 2, box.y + box.height / 2)
  }

  tab.press("4")
  hint = tab.bounding_box(css(".hint"))
  tab.point_at(css("canvas"), hint.x + hint.width / 2, hint.y + hint.height / 2)
  tab.pointer_down()
  tab.pointer_up()
  wait(500ms)
  expect tab.has_text(css(".report"), "This fish")
}

fn expect_in_window(tab: BrowserTab, target: Str) {
  window = tab.bounding_box(css("canvas"))
  for box in tab.bounding_boxes(target) {
    expect 0 <= box.x <= window.width - box.width and 0 <= box.y <= window.height - box.height
  }

  expect not tab.overflows_horizontally(target)
}

// No two controls or lines of words overlap.
fn expect_all_apart(tab: BrowserTab) {
  boxes = tab.bounding_boxes(
    css("h1, .legend, .tools, .zoom button, .toast, .hint > *, .keys > *, .readings p, hgroup p")
  )
  added = tab.bounding_boxes(css(".cave-menu, .undo, .notice > *"))
  for index, box in added {
    expect not (boxes + added[..index]).any(other => other.overlaps(box))
  }

  expect_in_window(tab, css(".cave-menu, .undo, .notice > *"))
}

test "Undo cut, the Cave button, its choices and question, and the keeper's lines are whole and apart" {
  set_time_limit(5m)
  tab = open_blank_tab()
  tab.add_gpu()
  if each(false, true) { tab.add_touch_screen() }
  tab.set_gpu_drawing(false)
  tab.set_storage_full(true)
  tab.visit("/")
  tab.set_frame_rate(5)
  wait(600ms)
  expect tab.is_visible("This cave isn't being kept. Save it to a file.")
  for (width, height) in [(320, 640), (440, 800), (1280, 800)] {
    tab.resize(width, height)
    expect_all_apart(tab)
    tab.click("Cave")
    expect tab.texts(css(".choices button")) == ["Save to a file", "Open a file", "New cave"]
    expect_in_window(tab, css(".choices button"))
    expect not tab.bounding_box(css(".choices")).overlaps(tab.bounding_box("Undo cut"))
    tab.tap("New cave")
    expect_in_window(tab, css(".confirm, .confirm button"))
    tab.tap("Cancel")
    wait(600ms)
  }

  // The line about the keys, the longest hint and the other tab's button take the most room.
  tab.press("4")
  tab.store(:local, "keeper", "{Int.max_value()}")
  expect tab.is_visible("Keep this one")
  for width in 320..=1280 by 20 {
    tab.resize(width + 1, 640)
    expect_all_apart(tab)
  }
}
