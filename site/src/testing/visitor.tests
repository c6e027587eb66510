// What a visitor does to the page, and how a test reads back the cave that the page has.
import shading { Vec2 }
import test_tabs { BrowserTab, css, open_blank_tab, wait }
import ../cave_file
import ../game { Game }
import ./games { file_of }
import ./worlds { is_rock, water_in }

// Few frames, which aren't drawn, make a long wait brief. The world then runs slow.
const few_frames = 5

// The fewest frames a second at which the world keeps up with the clock.
pub const full_speed = 15

const time_to_settle = 400ms

// The page gets the same cave each time, and some tests of the picture only suit that one. One
// more step before the visit would give another.
pub fn open(
  width: Int = 960,
  height: Int = 600,
  frame_rate: Int = few_frames,
  settling: Duration = time_to_settle,
) -> BrowserTab {
  tab = open_blank_tab()
  tab.add_gpu()
  tab.resize(width, height)
  tab.visit("/")
  tab.set_frame_rate(frame_rate)
  tab.set_gpu_drawing(false)
  wait(settling)
  tab
}

pub fn reload(tab: BrowserTab) {
  tab.reload()
  tab.set_frame_rate(few_frames)
  wait(time_to_settle)
}

pub fn open_cave_one() -> BrowserTab {
  tab = open()
  tab.store_file("cave", file_of(Game(1)))
  reload(tab)
  tab.click("Dismiss")
  tab
}

// The window shows 225 rows, and has (160, 106) in its middle.
pub fn on_screen(at: Vec2) -> (F64, F64) {
  (480 + F64(at.x - 160) * 600 / 225, 300 + F64(at.y - 106) * 600 / 225)
}

pub fn point_at(tab: BrowserTab, at: Vec2) {
  (x, y) = on_screen(at)
  tab.point_at(css("canvas"), x, y)
}

pub fn click_at(tab: BrowserTab, at: Vec2) {
  point_at(tab, at)
  tab.pointer_down()
  tab.pointer_up()
}

pub fn drag(tab: BrowserTab, from: Vec2, to: Vec2) {
  point_at(tab, from)
  tab.pointer_down()
  point_at(tab, to)
  tab.pointer_up()
}

pub fn carve(tab: BrowserTab, at: Vec2) {
  tab.click("Carve")
  click_at(tab, at)
}

pub fn tap_at(tab: BrowserTab, at: Vec2) {
  (x, y) = on_screen(at)
  tab.finger_down(css("canvas"), x, y)
  tab.finger_up()
}

// The finger stays down.
pub fn slide_finger(tab: BrowserTab, from: Vec2, to: Vec2) {
  (start, end) = (on_screen(from), on_screen(to))
  tab.finger_down(css("canvas"), start.0, start.1)
  tab.finger_move(css("canvas"), end.0, end.1)
}

// The lantern starts at (160, 106), and each press of a key moves it by 3 cells.
pub fn walk(tab: BrowserTab, key: Str, presses: Int) {
  for _ in 0..presses { tab.press(key) }
}

pub fn tab_to(tab: BrowserTab, button: Str) {
  for _ in 0..10 {
    if not tab.is_focused(button) { tab.press("tab") }
  }

  expect tab.is_focused(button)
}

pub fn kept_file(tab: BrowserTab) -> List<u8>? { tab.stored_file("cave")?.body }

pub fn kept_cave(tab: BrowserTab) -> Game {
  cave_file.read(kept_file(tab) else panic("nothing is kept")) else panic("it's damaged")
}

// The cave that the page shows, which it keeps when it's hidden.
pub fn shown_cave(tab: BrowserTab) -> Game {
  tab.hide()
  tab.show()
  kept_cave(tab)
}

pub fn is_carved(game: Game, at: Vec2) -> Bool { not is_rock(game.world, at) }

// How many more cells of water the page's cave has than cave 1 began with.
pub fn water_made(tab: BrowserTab) -> Int {
  wait(400ms)
  water_in(shown_cave(tab).world) - water_in(Game(1).world)
}

pub fn choose(tab: BrowserTab, choice: Str) {
  tab.click("Cave")
  tab.click(choice)
  wait(400ms)
}

pub fn saved_file(tab: BrowserTab) -> List<u8> {
  count = tab.downloads().size
  choose(tab, "Save to a file")
  tab.downloads()[count].body
}

pub fn open_file(tab: BrowserTab, name: Str) {
  choose(tab, "Open a file")
  tab.type(css("input[type=file]"), name)
  wait(400ms)
}

pub fn answer(tab: BrowserTab, button: Str) {
  tab.click(button)
  wait(600ms)
}
