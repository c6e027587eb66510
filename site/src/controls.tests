// A tool only acts where and when it's asked to. Positions are in cells, in cave 1.
import shading { vec2 }
import test_tabs { css, wait }
import ./visitor { hall, is_carved, open_cave_one, point_at, shown_cave, water_made }

with test_tabs

test "a nudge of the mouse leaves a cut by keyboard alone, but E cuts along the pointer's own way" {
  set_time_limit(5m)
  tab = open_cave_one()
  tab.press("2")
  point_at(tab, hall)
  for _ in 0..30 { tab.press("w") }
  tab.key_down("e")
  point_at(tab, hall + vec2(0.375, 0))
  tab.key_up("e")
  expect water_made(tab) == 80 and is_carved(shown_cave(tab), vec2(136, 12))

  point_at(tab, vec2(10, 76))
  tab.key_down("e")
  point_at(tab, vec2(10, 100))
  tab.key_up("e")
  expect water_made(tab) == 80 + 320
}
