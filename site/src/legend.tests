// The key to the colors.
import test_tabs { BrowserTab, css, open_blank_tab, wait }

fn open(width: Int, height: Int) -> BrowserTab {
  tab = open_blank_tab()
  tab.add_gpu()
  tab.resize(width, height)
  tab.visit("/")
  tab.set_frame_rate(15)
  tab.set_gpu_drawing(false)
  wait(500ms)
  tab
}

// Each entry is all inside the window, at a size that can be read, and nothing covers it.
fn expect_whole_key(tab: BrowserTab) {
  expect tab.texts(css(".legend li")) == ["ghost of a rock", "inspecting a change", "just fed"]
  window = tab.bounding_box(css("canvas"))
  others = tab.bounding_boxes(css("hgroup, .report, .hint, .tools, .zoom, .toast"))
  for entry in tab.bounding_boxes(css(".legend li")) {
    expect 0 <= entry.x <= window.width - entry.width
    expect 0 <= entry.y <= window.height - entry.height
    expect entry.height >= 16 and not others.any(other => other.overlaps(entry))
  }
}

test "the key is there on a phone, and when zoomed in" with test_tabs {
  set_time_limit(5m)
  (width, height) = each((390, 780), (960, 600))
  tab = open(width, height)
  expect_whole_key(tab)
  tab.press("+")
  wait(500ms)
  expect_whole_key(tab)
}
