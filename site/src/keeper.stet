// Keeps the cave in this browser, and brings it back.
import worker
import widgets/toasts
import ./cave_file
import ./game { Game, Snapshot }

const cave_key = "cave"

pub fn new_cave() -> Game { Game(u16(Random.below(65536))) }

// The cave that a visit starts with.
pub fn bring_back() -> Game {
  :found(file) = await Storage.get_file(cave_key) else return new_cave()
  contents = await Files.read_bytes(file) else return new_cave()
  game = cave_file.read(contents) else return new_cave()
  greet("The fish remember this cave.")
  game
}

// A tab that's opened in the background has no frames until it's looked at.
action greet(words: Text) {
  overlap if running

  _ = await Window.next_frame()
  toasts.show(words)
}

// Writing a file takes several frames' time, so a worker does it.
pub fn keep_smoothly(game: Game) { write_in_worker(game.snapshot()) }

action write_in_worker(snapshot: Snapshot) {
  queue if running

  // Copying the snapshot to the worker takes as long as making it did, so it gets another frame.
  await sleep(20ms)
  store(await worker.run(() => cave_file.write(snapshot)) else cave_file.write(snapshot))
}

// This is for a tab that may be about to close.
pub fn keep_at_once(game: Game) {
  // An earlier moment mustn't be stored after this one.
  write_in_worker.stop()
  store(cave_file.write(game.snapshot()))
}

action store(contents: List<u8>) {
  overlap if running

  _ = await Storage.set_file(cave_key, cave_file.named(contents))
}
