// A cave as a file, whether it's kept in the browser or saved to the device. It has a signature, a
// snapshot in Stet's binary format, and a checksum of both.
import bytes
import crc
import ./game { Game, Snapshot }

const signature = "The Remembered Cave\n"
const checksum_size = 4

// A cave takes under 5 MB, and this leaves room for thousands of boulders more.
const most_bytes = 10_000_000

// A file that could hang the page is never read, so there's none for a snapshot that would need
// one.
pub fn write(snapshot: Snapshot) -> List<u8>? {
  if snapshot.world.is_overrun() { return none }
  var file = List<u8>()
  file.extend(signature)
  bytes.encode_to(snapshot, edit file)
  file.put_le32(crc.crc32(0, file))
  if file.size <= most_bytes { file } else { none }
}

pub fn read(file: [u8]) -> Game? {
  claim result is none or has_true_checksum(file)

  if file.size > most_bytes or not has_true_checksum(file) { return none }
  body = try file[..file.size - checksum_size].strip_prefix(signature)
  snapshot = try bytes.try_decode<Snapshot>(body)
  if snapshot.is_sound() and not snapshot.world.is_overrun() { Game.resume(snapshot) } else { none }
}

fn has_true_checksum(file: [u8]) -> Bool {
  end = file.size - checksum_size
  end >= 0 and file.le32(end) == crc.crc32(0, file[..end])
}

// If a file opens, it no longer does once any one of its bytes has changed.
pub proof fn refuses_a_changed_byte(file: [u8], at: Int, byte: u8) {
  require 0 <= at < file.size, byte != file[at]
  claim if read(file) returns some(_) {
    if read(file.with_item_at(at, byte)) returns changed { changed is none }
  }

  end = file.size - checksum_size
  if at < end { crc.crc32_shows_change(0, file[..end], at, byte) }
}

// Of a file that's too large, this gives just enough to show that it is.
pub fn contents_of(file: File) -> List<u8>? {
  await Files.read_bytes(Files.slice(file, 0, most_bytes + 1))
}

pub fn named(contents: [u8]) -> File {
  Files.from_bytes("remembered.cave", "application/octet-stream", contents)
}
