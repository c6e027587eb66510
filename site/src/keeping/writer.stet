// Writes the cave to the browser's storage, if this tab may.
import worker
import ../cave_file
import ../game { Game, Snapshot }
import ./notice
import ./ticket

pub const cave_key = "cave"

// A worker usually takes under 100 ms.
const patience_with_worker = 400ms

// The browser wouldn't hand over the kept cave. That may be whole, so it isn't written over.
pub var is_withheld = false

pub fn spare_kept_cave() { @is_withheld = true }

pub fn give_up_kept_cave() { @is_withheld = false }

fn may_keep() -> Bool {
  claim not (result and old @is_withheld)

  not @is_withheld and ticket.present()
}

// This is for a tab that may be about to close.
pub fn keep_at_once(game: Game) {
  // An earlier moment mustn't be stored after this one.
  write_in_worker.stop()
  if may_keep() { store(cave_file.write(game.snapshot())) }
}

// Writing a file takes several frames' time, so a worker does it, unless that's too slow.
pub fn keep_smoothly(game: Game) {
  if may_keep() { write_in_worker(game.snapshot()) }
}

// A worker's `file` is none if the cave is too large to have one.
type Reply = written(file: List<u8>?) | late | unavailable

action write_in_worker(snapshot: Snapshot) {
  queue if running

  // Copying the snapshot to the worker takes as long as making it did, so it gets another frame.
  await sleep(20ms)
  reply = await race(
    () => await worker.run(() => Reply.written(cave_file.write(snapshot))) else Reply.unavailable,
    () => {
      await sleep(patience_with_worker)
      Reply.late
    },
  )
  match take reply {
    :written(file) => store(file)
    :late | :unavailable => store(cave_file.write(snapshot))
  }
}

// Giving up on a worker also ends the download of its script, so a slow one would never finish.
// This one is left to take as long as it needs.
task fetch_worker { _ = await worker.run(() => true) }

task watch_for_delay {
  run while write_in_worker.running or store.running

  await notice.warn_once_late()
}

action store(file: List<u8>?) {
  overlap if running

  await store_if_keeper(file)
}

// This is the only way to write over the kept cave.
pub fn store_if_keeper(file: List<u8>?) {
  claim before Storage.set_file(_, _) { last may_keep() returned true }

  // Another tab may have been opened while the file was being written.
  if not may_keep() { return }
  contents = file else return notice.note_miss()
  is_stored = await Storage.set_file(cave_key, cave_file.named(contents))
  if is_stored { notice.note_stored() } else { notice.note_miss() }
}
