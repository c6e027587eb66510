// Undoing a cut, through the page. Positions are in cells.
import gzip
import test_tabs { wait }
import ./cave_file
import ./visitor { answer, bedrock, is_carved, open, open_file, reload, shown_cave }

with test_tabs

// The program wrote this before it had Undo. It's cave 1 after five seconds, with a cut from
// (212, 12) to (232, 12), and only three of its fish.
const old_cave: [u8] = embed "../samples/before-undo.cave.gz"

test "a cave that was saved or kept before there was Undo opens, with its cut, fish and memories" {
  set_time_limit(5m)
  file = gzip.decompress(old_cave)
  fish = (cave_file.read(file) else panic("it's refused")).world.habitat.fish
  expect fish.map(one => (one.at.x, one.at.y, one.memory.place_count()))
    == [(30590, 32962, 21), (30570, 33254, 18), (40118, 19657, 17)]

  tab = open()
  tab.store_file("cave", file)
  reload(tab)
  expect tab.is_visible("The fish remember this cave.")
  kept = shown_cave(tab)

  tab.add_file("old.cave", "", file)
  open_file(tab, "old.cave")
  answer(tab, "Replace")
  for game in [kept, shown_cave(tab)] {
    expect is_carved(game, bedrock) and game.world.habitat.fish.size == 3
  }
}
