// The layout of the log, and how it's read back after a crash.
//
//     log   = magic marker frame(Base) marker (frame(List<Entry>) marker)*
//     frame = size:le64 checksum:le32 head_checksum:le32 payload
//
// The part up to the end of the Base is saved atomically, and the rest is appended. Every later
// marker is written only once all that's before it has been synced. So bytes that can't be read are
// damage if a marker follows them, or if their frame's head shows that there was one: a crash never
// leaves anything after a frame that wasn't synced. Otherwise they're an interrupted write.
//
// Each log has its own random marker, which its checksums cover too. So neither a specimen's name
// nor the remains of an earlier log can pass for a marker or a frame.
//
// A frame's checksum covers what follows it, and so tells whether the frame is whole. Its
// head_checksum covers its size and the checksum of the frame before, and so tells whether it's in
// its place. No crash leaves a whole frame out of place.
import bytes { Bytes }
import crc
import ./entry { Entry }
import ./run { Extent, RunInfo }

// The first version's frames have no head_checksum, and the first two versions' entries have no
// revisions. Up to the third, a checksum covers just the payload, and a head_checksum just the rest
// of its head. Those logs are read, and never appended to. So a build that knows only those finds a
// magic that it refuses before it can misread anything, and no one changed byte turns it into
// theirs.
table Version | magic: Str         | head_size: Size {
  first       | "specimen log 1\n" | 12
  second      | "specimen log 2\n" | 16
  third       | "revision log 3\n" | 16
  current     | "sequence log 4\n" | 16
}

const magic_size = 15
pub const marker_size = 16
pub const head_size = Version.current.head_size
pub const first_frame_at = magic_size + marker_size

// What the store held when the log was started. These are its only runs, from newest to oldest, so
// a flush takes effect in one step, when the log is replaced.
pub data Base { runs: List<RunInfo> = [], entries: List<Entry> = [] }
pub Base is Bytes { is_saved = true }

pub spec fn Base.names(self, number: Int) -> Bool {
  any info in @runs { info.number == number }
}

// Whether this log's own flush, or an earlier one, could have written a run with this number.
pub spec fn Base.accounts_for(self, number: Int) -> Bool {
  number <= 1 or any info in @runs { number <= info.number + 1 }
}

// `appended` is in the order of writing. `is_clean` means that the log can be appended to: it's
// of the current version, and ends with a marker, so all of it is known to be on the disk.
pub data Contents {
  marker: List<u8>,
  base: Base,
  appended: List<Entry>,
  last_frame: Extent,
  is_clean: Bool,
}

pub data Unreadable { at: Int }

fn checksum(marker: [u8], payload: [u8]) -> u32 { crc.crc32c(crc.crc32c(0, marker), payload) }

// `previous` is the checksum of the frame before, or 0 for the first.
fn head_checksum(marker: [u8], previous: u32, size: u64) -> u32 {
  checksum(marker, concat([previous.le_bytes(), size.le_bytes()]))
}

fn frame(marker: [u8], previous: u32, payload: [u8]) -> List<u8> {
  size = u64(payload.size)
  covered = concat([head_checksum(marker, previous, size).le_bytes(), payload])
  concat([size.le_bytes(), checksum(marker, covered).le_bytes(), covered])
}

pub fn checksum_in(head: [u8]) -> u32 { head.le32(8) else panic("the head is whole") }

// Describes a whole frame that's at this position in its log.
pub fn extent_of(whole: [u8], at: Size) -> Extent {
  Extent { at, size: whole.size, checksum: checksum_in(whole) }
}

// Returns the payload size of the frame that `rest` begins with, or none if its head isn't whole
// or is out of place.
fn checked_size(version: Version, marker: [u8], previous: u32, rest: [u8]) -> Size? {
  size = try rest.le64(0)
  expected = if version is :current {
    head_checksum(marker, previous, size)
  } else {
    checksum(marker, try rest.slice(0, 12))
  }

  if rest.le32(12) != expected { return none }
  Size.of(size)
}

// Returns the payload of the frame that `rest` begins with, or none if that isn't whole.
fn first_payload(version: Version, marker: [u8], previous: u32, rest: [u8]) -> [u8]? {
  from rest

  size = try match version {
    :first | :current => Size.of(try rest.le64(0))
    :second | :third => checked_size(version, marker, previous, rest)
  }

  end = version.head_size + size
  payload = try rest.slice(version.head_size, end)
  covered = if version is :current { rest[12..end] } else { payload }

  // No payload is empty, and a run of zeros mustn't pass for a frame.
  if size == 0 or rest.le32(8) != checksum(marker, covered) { return none }
  payload
}

// Whether `rest` goes on past the end of its first frame, which shows that the frame was synced.
fn outlasts_first_frame(version: Version, marker: [u8], previous: u32, rest: [u8]) -> Bool {
  checked_size(version, marker, previous, rest) is some(size) and rest.size > head_size + size
}

pub fn encode_start(marker: [u8], base: Base) -> List<u8> {
  require marker.size == marker_size

  concat([Version.current.magic, marker, frame(marker, 0, bytes.encode(base))])
}

pub fn encode_batch(marker: [u8], previous: u32, entries: List<Entry>) -> List<u8> {
  frame(marker, previous, bytes.encode(entries))
}

pub fn decode(log: [u8]) -> Contents {
  claim never panics

  version = Version.all.first_where(version => log.starts_with(version.magic))
    else fail Unreadable { at: 0 }
  var at = first_frame_at
  marker = log.slice(magic_size, at) else fail Unreadable { at: magic_size }
  start = first_payload(version, marker, 0, log[at..]) else fail Unreadable { at }
  base = bytes.try_decode<Base>(start) else fail Unreadable { at }
  var last_frame = extent_of(log[at..at + version.head_size + start.size], at)
  at += last_frame.size

  var appended = List<Entry>(), is_clean = false
  while log[at..].starts_with(marker) {
    at += marker_size
    is_clean = at == log.size and version is :current
    (previous, rest) = (last_frame.checksum, log[at..])
    payload = first_payload(version, marker, previous, rest) else {
      if outlasts_first_frame(version, marker, previous, rest) { fail Unreadable { at } }
      break
    }

    if version is :current and checked_size(version, marker, previous, rest) is none {
      fail Unreadable { at }
    }

    // A whole frame counts even with no marker after it, which a power cut may have taken.
    appended.append(bytes.try_decode<List<Entry>>(payload) else fail Unreadable { at })
    last_frame = extent_of(rest[..version.head_size + payload.size], at)
    at += last_frame.size
  }

  if log[at..].contains(marker) { fail Unreadable { at } }
  Contents { marker, base, appended, last_frame, is_clean }
}
