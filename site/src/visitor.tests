// What the tests of keeping and saving do to the page. Positions are in cells.
import shading { Vec2, vec2 }
import test_tabs { BrowserTab, css, open_blank_tab, wait }
import ./cave_file
import ./game { Game }
import ./life/space

pub const hall: Vec2 = vec2(136, 102)

// Every cave has rock at both of these.
pub const bedrock: Vec2 = vec2(222, 12)
pub const far_bedrock: Vec2 = vec2(12, 100)

// Few frames, which aren't drawn, make a long wait brief.
pub fn open() -> BrowserTab {
  tab = open_blank_tab()
  tab.add_gpu()
  tab.resize(960, 600)
  tab.set_gpu_drawing(false)
  tab.visit("/")
  slow_down(tab)
  tab
}

pub fn open_cave_one() -> BrowserTab {
  tab = open()
  tab.store_file("cave", cave_file.write(Game(1).snapshot()) else panic("it has no file"))
  reload(tab)
  tab.click("Dismiss")
  tab
}

pub fn reload(tab: BrowserTab) {
  tab.reload()
  slow_down(tab)
}

fn slow_down(tab: BrowserTab) {
  tab.set_frame_rate(5)
  wait(400ms)
}

// The window shows 225 rows, and has (160, 106) in its middle.
pub fn on_screen(at: Vec2) -> (F64, F64) {
  (480 + F64(at.x - 160) * 600 / 225, 300 + F64(at.y - 106) * 600 / 225)
}

pub fn point_at(tab: BrowserTab, at: Vec2) {
  (x, y) = on_screen(at)
  tab.point_at(css("canvas"), x, y)
}

pub fn carve(tab: BrowserTab, at: Vec2) {
  tab.click("Carve")
  point_at(tab, at)
  tab.pointer_down()
  tab.pointer_up()
}

pub fn kept_file(tab: BrowserTab) -> List<u8>? { tab.stored_file("cave")?.body }

pub fn kept_cave(tab: BrowserTab) -> Game {
  cave_file.read(kept_file(tab) else panic("nothing is kept")) else panic("it's damaged")
}

// The cave that the page shows, which it keeps when it's hidden.
pub fn shown_cave(tab: BrowserTab) -> Game {
  tab.hide()
  tab.show()
  kept_cave(tab)
}

pub fn is_carved(game: Game, at: Vec2) -> Bool {
  not game.world.habitat.cave.is_rock(space.nearest_cell(at))
}

// How many more cells of water the page's cave has than cave 1 began with.
pub fn water_made(tab: BrowserTab) -> Int {
  wait(400ms)
  water_in(shown_cave(tab)) - water_in(Game(1))
}

fn water_in(game: Game) -> Int { game.world.habitat.cave.solid.count(cell => cell == 0) }

pub fn choose(tab: BrowserTab, choice: Str) {
  tab.click("Cave")
  tab.click(choice)
  wait(400ms)
}

pub fn saved_file(tab: BrowserTab) -> List<u8> {
  count = tab.downloads().size
  choose(tab, "Save to a file")
  tab.downloads()[count].body
}

pub fn open_file(tab: BrowserTab, name: Str) {
  choose(tab, "Open a file")
  tab.type(css("input[type=file]"), name)
  wait(400ms)
}

pub fn answer(tab: BrowserTab, button: Str) {
  tab.click(button)
  wait(600ms)
}
