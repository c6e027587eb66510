// The words over the cave can be read, whatever is painted behind them.
import shading
import test_tabs { css }
import ./testing/visitor { full_speed, open }

// A test can only see the canvas's pixels, so the words' colors are read from the style sheet.
const styles: Str = embed "../style.css"

// The lightness of the color that a class's rule gives to a property, if that's an opaque one.
fn luminance_of(class: Str, property: Str) -> F32? {
  rule = try styles.lines().first_where(line => line.starts_with(".{class} \{"))
  (digits, _) = (try rule.cut_text(" {property}: #").1).cut(';')
  if digits.size != 6 { return none }
  color = shading.srgb(u32(try digits.parse_digits(16)))
  color.r * 0.2126 + color.g * 0.7152 + color.b * 0.0722
}

fn contrast_of(class: Str) -> F32 {
  words = luminance_of(class, "color") else panic("the words have no solid color")
  backing = luminance_of(class, "background") else panic("the cave shows through")
  (words + 0.05) / (backing + 0.05)
}

test "the key's words stand out by 7 to 1, whatever is painted behind them" {
  expect contrast_of("legend") >= 7
}

test "every line of words over the cave stands out as well as the key does" with test_tabs {
  set_time_limit(5m)
  (width, height) = each((960, 600), (390, 780))
  tab = open(width: width, height: height, frame_rate: full_speed)
  for _ in 0..3 { tab.click("Zoom in") }
  tab.press("1")

  // These are the subtitle, the report, the hint and the line about the keys.
  lines = tab.texts(css("p"))
  expect lines.size == 4 and tab.texts(css("p > .caption")) == lines
  expect contrast_of("caption") >= contrast_of("legend")
}

test "the words about keeping, saving and undoing stand out as well as the hint does" {
  buttons = "cave-menu button, .notice button, .confirm-buttons button, .undo"
  for class in ["toast", "confirm", buttons] { expect contrast_of(class) >= contrast_of("caption") }

  expect contrast_of("undo:disabled") >= 7
}
