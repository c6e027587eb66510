// A cave as a file, whether it's kept in the browser or saved to the device. It has a signature, a
// snapshot in Stet's binary format, and a checksum of both.
import bytes
import crc
import ./game { Game, Snapshot }

const signature = "The Remembered Cave\n"
const checksum_size = 4

pub fn write(snapshot: Snapshot) -> List<u8> {
  var file = List<u8>()
  file.extend(signature)
  bytes.encode_to(snapshot, edit file)
  file.put_le32(crc.crc32(0, file))
  file
}

pub fn read(file: [u8]) -> Game? {
  end = file.size - checksum_size
  if end < 0 or file.le32(end) != crc.crc32(0, file[..end]) { return none }
  snapshot = try bytes.try_decode<Snapshot>(try file[..end].strip_prefix(signature))
  if snapshot.is_sound() { Game.resume(snapshot) } else { none }
}

pub fn named(contents: [u8]) -> File {
  Files.from_bytes("remembered.cave", "application/octet-stream", contents)
}
