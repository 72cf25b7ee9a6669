// The layout of the log, and how it's read back after a crash.
//
//     log   = magic marker frame(Base) marker (frame(List<Entry>) marker)*
//     frame = size:le64 checksum:le32 head_checksum:le32 payload
//
// The part up to the end of the Base is saved atomically, and the rest is appended. Every later
// marker is written only once all that's before it has been synced. So bytes that can't be read are
// damage if a marker follows them, or if their frame's head shows that there was one: a crash never
// leaves anything after a frame that wasn't synced. Otherwise they're an interrupted write.
//
// Each log has its own random marker, which its checksums cover too. So neither a specimen's name
// nor the remains of an earlier log can pass for a marker or a frame.
import bytes { Bytes }
import crc
import ./results { Entry }
import ./run { RunInfo }

// The first version's frames have no head_checksum, and the first two versions' entries have no
// revisions. Their logs are read, and never appended to. So a build that knows only those finds a
// magic that it refuses before it can meet a revision, and no one changed byte turns it into
// theirs.
table Version | magic: Str         | head_size: Size {
  first       | "specimen log 1\n" | 12
  second      | "specimen log 2\n" | 16
  current     | "revision log 3\n" | 16
}

const magic_size = 15
pub const marker_size = 16

// What the store held when the log was started. These are its only runs, from newest to oldest, so
// a flush takes effect in one step, when the log is replaced.
pub data Base { runs: List<RunInfo> = [], entries: List<Entry> = [] }
pub Base is Bytes { is_saved = true }

pub spec fn Base.names(self, number: Int) -> Bool {
  any info in @runs { info.number == number }
}

// Whether this log's own flush, or an earlier one, could have written a run with this number.
pub spec fn Base.accounts_for(self, number: Int) -> Bool {
  number <= 1 or any info in @runs { number <= info.number + 1 }
}

// `appended` is in the order of writing. `is_clean` means that the log can be appended to: it's
// of the current version, and ends with a marker, so all of it is known to be on the disk.
pub data Contents { marker: List<u8>, base: Base, appended: List<Entry>, is_clean: Bool }

pub data Unreadable { at: Int }

fn checksum(marker: [u8], payload: [u8]) -> u32 { crc.crc32c(crc.crc32c(0, marker), payload) }

fn frame(marker: [u8], payload: [u8]) -> List<u8> {
  var out = List<u8>()
  out.put_le64(u64(payload.size))
  out.put_le32(checksum(marker, payload))
  out.put_le32(checksum(marker, out))
  out.extend(payload)
  out
}

// Returns the payload size of the frame that `rest` begins with, or none if its head isn't whole.
fn checked_size(marker: [u8], rest: [u8]) -> Size? {
  if rest.le32(12) != checksum(marker, try rest.slice(0, 12)) { return none }
  Size.of(try rest.le64(0))
}

// Returns the payload of the frame that `rest` begins with, or none if that isn't whole.
fn first_payload(version: Version, marker: [u8], rest: [u8]) -> [u8]? {
  from rest

  size = try match version {
    :first => Size.of(try rest.le64(0))
    :second | :current => checked_size(marker, rest)
  }

  payload = try rest.slice(version.head_size, version.head_size + size)

  // No payload is empty, and a run of zeros mustn't pass for a frame.
  if size == 0 or rest.le32(8) != checksum(marker, payload) { return none }
  payload
}

// Whether `rest` goes on past the end of its first frame, which shows that the frame was synced.
fn outlasts_first_frame(marker: [u8], rest: [u8]) -> Bool {
  checked_size(marker, rest) is some(size) and rest.size > Version.current.head_size + size
}

pub fn encode_start(marker: [u8], base: Base) -> List<u8> {
  require marker.size == marker_size

  concat([Version.current.magic, marker, frame(marker, bytes.encode(base))])
}

pub fn encode_batch(marker: [u8], entries: List<Entry>) -> List<u8> {
  frame(marker, bytes.encode(entries))
}

pub fn decode(log: [u8]) -> Contents {
  claim never panics

  version = Version.all.first_where(version => log.starts_with(version.magic))
    else fail Unreadable { at: 0 }
  var at = magic_size + marker_size
  marker = log.slice(magic_size, at) else fail Unreadable { at: magic_size }
  start = first_payload(version, marker, log[at..]) else fail Unreadable { at }
  base = bytes.try_decode<Base>(start) else fail Unreadable { at }
  at += version.head_size + start.size

  var appended = List<Entry>(), is_clean = false
  while log[at..].starts_with(marker) {
    at += marker_size
    is_clean = at == log.size and version is :current
    payload = first_payload(version, marker, log[at..]) else {
      if outlasts_first_frame(marker, log[at..]) { fail Unreadable { at } }
      break
    }

    // A whole frame counts even with no marker after it, which a power cut may have taken.
    appended.append(bytes.try_decode<List<Entry>>(payload) else fail Unreadable { at })
    at += version.head_size + payload.size
  }

  if log[at..].contains(marker) { fail Unreadable { at } }
  Contents { marker, base, appended, is_clean }
}
