// Every value in the store's files is in a frame: the size of a value's bytes in 8 bytes, a CRC-32C
// of that size and those bytes in 4, and then the bytes. The numbers are little-endian.
//
// The CRC starts from a seal, which isn't stored. So a frame only reads back for someone who
// expects the seal that it was written with.
import bytes { Anywhere, Bytes }
import crc
import io

pub const header_size = 12

pub type Seal = u32

pub type FileKind = journal | head | checkpoint | run

// A file doesn't hold what the store wrote there.
pub data Damaged { kind: FileKind, path: Text }

pub fn put<T: Bytes<Anywhere>>(edit out: List<u8>, value: T, seal: Seal = 0) {
  start = out.size
  out.grow_by(header_size, 0)
  bytes.encode_to(value, edit out)
  out.store_le64(start, u64(out.size - start - header_size))
  out.store_le32(start + 8, checksum(out[start..], seal))
}

fn checksum(frame: [u8], seal: Seal) -> u32 {
  crc.crc32c(crc.crc32c(seal, frame[..8]), frame[header_size..])
}

pub fn stored_checksum(frame: [u8]) -> u32 { frame.le32(8) else panic("a frame has a header") }

// The size of the whole frame that `start` is the start of, or none if it wouldn't fit in `room`.
pub fn size_of(start: [u8], room: Int) -> Size? {
  claim if result is some(size) { header_size <= size <= room }

  payload_size = try Size.of(try start.le64(0))
  if payload_size + header_size > room { return none }
  Size.of(payload_size + header_size)
}

// Whether a frame could start with these bytes. One has to fit in memory, so unlike most damage,
// its size ends in zeros.
pub fn may_start(start: [u8]) -> Bool {
  payload_size = start.le64(0) else return true
  payload_size >> 40 == 0
}

// Whether these bytes are exactly one frame, with the right checksum.
pub fn is_sound(frame: [u8], seal: Seal = 0) -> Bool {
  size_of(frame, frame.size) == frame.size and stored_checksum(frame) == checksum(frame, seal)
}

// Returns none unless these bytes are exactly one sound frame of a T.
pub fn decode<T: Bytes<Anywhere> + Owned>(frame: [u8], seal: Seal = 0) -> T? {
  if not is_sound(frame, seal) { return none }
  bytes.try_decode<T>(frame[header_size..])
}

// The size of the frame at `at`, or none unless it's over by `end`.
pub fn size_at(file: io.File, at: Size, end: Size) -> Size? {
  size_of(try file.read_exact(at, header_size), room: end - at)
}

// The bytes of that frame.
pub fn bytes_at(file: io.File, at: Size, end: Size) -> List<u8>? {
  file.read_exact(at, try size_at(file, at, end))
}

// The value in that frame, if it's sound.
pub fn read_at<T: Bytes<Anywhere> + Owned>(file: io.File, at: Size, end: Size, seal: Seal) -> T? {
  decode<T>(try bytes_at(file, at, end), seal)
}

// The frame at `at`, or none if there's no sound one there.
pub fn sound_at(file: io.File, at: Size) -> List<u8>? {
  frame = try bytes_at(file, at, file.size())
  if is_sound(frame) { frame } else { none }
}

// Opens a file that the store has to have.
pub fn open(path: Path, kind: FileKind) -> io.File {
  io.open(path) catch io.Error { reason: :missing, .. } {
    fail Damaged { kind, path: path.display() }
  }
}

// Replaces a file, atomically and durably, with one frame.
pub fn save<T: Bytes<Anywhere>>(path: Path, value: T) {
  var frame = List<u8>()
  put(edit frame, value)
  io.save(path, frame)
}

// Reads what `save` wrote, or returns none if there's no such file.
pub fn load<T: Bytes<Anywhere> + Owned>(path: Path, kind: FileKind) -> T? {
  file = io.open(path) catch io.Error { reason: :missing, .. } { return none }
  value = decode<T>(file.read_all()) else fail Damaged { kind, path: file.name }
  value
}

test "a frame reads back, but not if it's cut short or a byte has changed" (
  text: Text,
  pick: u16,
  flip: u8,
) {
  var frame = List<u8>()
  put(edit frame, text)
  expect decode<Text>(frame) == text

  at = Int(pick) % frame.size
  expect decode<Text>(frame[..at]) is none

  frame[at] ^= flip
  expect flip == 0 or decode<Text>(frame) is none
}

expect decode<Text>([u8(0); 12]) is none

test "a frame only reads back with its own seal" (text: Text, seal: Seal, other: Seal) {
  var frame = List<u8>()
  put(edit frame, text, seal)
  expect decode<Text>(frame, seal) == text
  expect other == seal or decode<Text>(frame, other) is none
}
