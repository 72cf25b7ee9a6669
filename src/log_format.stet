// The layout of the log, and how it's read back after a crash.
//
//     log   = magic marker frame(Base) marker (frame(List<Entry>) marker)*
//     frame = size:le64 checksum:le32 head_checksum:le32 payload
//
// The part up to the end of the Base is saved atomically, and the rest is appended. Every later
// marker is written only once all that's before it has been synced. So bytes that can't be read are
// damage if a marker follows them, or if their frame's head shows that there was one: a crash never
// leaves anything after a frame that wasn't synced. Otherwise they're an interrupted write.
//
// Each log has its own random marker, which its checksums cover too. So neither a specimen's name
// nor the remains of an earlier log can pass for a marker or a frame.
//
// A frame's checksum covers what follows it, and so tells whether the frame is whole. Its
// head_checksum covers its size and the checksum of the frame before, and so tells whether it's in
// its place. No crash leaves a whole frame out of place.
import bytes { Bytes }
import crc
import ./entry { Entry }
import ./run { Extent, RunInfo }

// An earlier version's log is read (see `earlier_frame`), and never appended to. So a build that
// knows only those finds a magic that it refuses before it can misread anything, and no one changed
// byte turns it into theirs. The first two versions' entries have no revisions.
table Version | magic: Str         | head_size: Size {
  first       | "specimen log 1\n" | 12
  second      | "specimen log 2\n" | 16
  third       | "revision log 3\n" | 16
  current     | "sequence log 4\n" | 16
}

const magic_size = 15
pub const marker_size = 16
pub const first_frame_at = magic_size + marker_size

// Where each field of a frame's head begins.
const size_at = 0
const checksum_at = 8
const head_checksum_at = 12
pub const head_size = Version.current.head_size

// What the store held when the log was started. These are its only runs, from newest to oldest, so
// a flush takes effect in one step, when the log is replaced.
pub data Base { runs: List<RunInfo> = [], entries: List<Entry> = [] }
pub Base is Bytes { is_saved = true }

pub spec fn Base.names(self, number: Int) -> Bool {
  any info in @runs { info.number == number }
}

// Whether this log's own flush, or an earlier one, could have written a run with this number.
pub spec fn Base.accounts_for(self, number: Int) -> Bool {
  number <= 1 or any info in @runs { number <= info.number + 1 }
}

// `appended` is in the order of writing. `is_clean` means that the log can be appended to: it's
// of the current version, and ends with a marker, so all of it is known to be on the disk.
pub data Contents {
  marker: List<u8>,
  base: Base,
  appended: List<Entry>,
  last_frame: Extent,
  is_clean: Bool,
}

pub data Unreadable { at: Int }

fn checksum(marker: [u8], payload: [u8]) -> u32 { crc.crc32c(crc.crc32c(0, marker), payload) }

// `previous` is the checksum of the frame before, or 0 for the first.
fn head_checksum(marker: [u8], previous: u32, size: u64) -> u32 {
  checksum(marker, concat([previous.le_bytes(), size.le_bytes()]))
}

fn encode_frame(marker: [u8], previous: u32, payload: [u8]) -> List<u8> {
  size = u64(payload.size)
  covered = concat([head_checksum(marker, previous, size).le_bytes(), payload])
  concat([size.le_bytes(), checksum(marker, covered).le_bytes(), covered])
}

pub fn checksum_in(head: [u8]) -> u32 { head.le32(checksum_at) else panic("the head is whole") }

// Describes a whole frame that's at this position in its log.
pub fn extent_of(whole: [u8], at: Size) -> Extent {
  Extent { at, size: whole.size, checksum: checksum_in(whole) }
}

pub fn encode_start(marker: [u8], base: Base) -> List<u8> {
  require marker.size == marker_size

  concat([Version.current.magic, marker, encode_frame(marker, 0, bytes.encode(base))])
}

pub fn encode_batch(marker: [u8], previous: u32, entries: List<Entry>) -> List<u8> {
  encode_frame(marker, previous, bytes.encode(entries))
}

// What's found where a frame should begin.
type Frame =
  | whole(payload: [u8])
  | out_of_place(payload: [u8])  // It's whole, but wasn't written after the frame before it.
  | spoiled  // It isn't whole, but the log goes on past its end, which shows that it was synced.
  | unfinished  // It isn't whole, and a crash may be the reason.

// Reads the frame that `rest` begins with. No payload is empty, and a run of zeros mustn't pass for
// a frame.
fn current_frame(marker: [u8], previous: u32, rest: [u8]) -> Frame {
  from rest

  size = payload_size(rest) else return :unfinished
  end = head_size + size
  is_in_place = rest.le32(head_checksum_at) == head_checksum(marker, previous, u64(size))
  is_whole = size > 0
    and end <= rest.size
    and checksum_in(rest) == checksum(marker, rest[head_checksum_at..end])

  if not is_whole {
    return if is_in_place and end < rest.size { :spoiled } else { :unfinished }
  }

  if is_in_place { :whole(rest[head_size..end]) } else { :out_of_place(rest[head_size..end]) }
}

// Up to the third version, a checksum covers just the payload, and a head_checksum just the rest of
// its head, so nothing shows that a frame is out of place. The first version has no head_checksum,
// so there the checksum alone tells whether a frame is whole.
fn earlier_frame(version: Version, marker: [u8], rest: [u8]) -> Frame {
  from rest

  size = payload_size(rest) else return :unfinished
  end = version.head_size + size
  is_head_sound = rest.le32(head_checksum_at) is some(found)
    and found == checksum(marker, rest[..head_checksum_at])
  is_whole = (is_head_sound or version is :first)
    and size > 0
    and end <= rest.size
    and checksum_in(rest) == checksum(marker, rest[version.head_size..end])

  if is_whole { return :whole(rest[version.head_size..end]) }
  if is_head_sound and head_size + size < rest.size { :spoiled } else { :unfinished }
}

fn payload_size(head: [u8]) -> Size? { Size.of(try head.le64(size_at)) }

fn Version.read_frame(self, marker: [u8], previous: u32, rest: [u8]) -> Frame {
  from rest

  match self {
    :first | :second | :third => earlier_frame(self, marker, rest)
    :current => current_frame(marker, previous, rest)
  }
}

pub fn decode(log: [u8]) -> Contents {
  claim never panics

  version = Version.all.first_where(version => log.starts_with(version.magic))
    else fail Unreadable { at: 0 }
  var at = first_frame_at
  marker = log.slice(magic_size, at) else fail Unreadable { at: magic_size }

  // The start was saved atomically, and has no frame before it. So it just has to be whole.
  start = match version.read_frame(marker, 0, log[at..]) {
    :whole(payload) | :out_of_place(payload) => payload
    :spoiled | :unfinished => fail Unreadable { at }
  }

  base = bytes.try_decode<Base>(start) else fail Unreadable { at }
  var last_frame = extent_of(log[at..at + version.head_size + start.size], at)
  at += last_frame.size

  var appended = List<Entry>(), is_clean = false
  while log[at..].starts_with(marker) {
    at += marker_size
    is_clean = at == log.size and version is :current
    payload = match version.read_frame(marker, last_frame.checksum, log[at..]) {
      :whole(payload) => payload
      :out_of_place(_) | :spoiled => fail Unreadable { at }
      :unfinished => break
    }

    // A whole frame counts even with no marker after it, which a power cut may have taken.
    appended.append(bytes.try_decode<List<Entry>>(payload) else fail Unreadable { at })
    last_frame = extent_of(log[at..at + version.head_size + payload.size], at)
    at += last_frame.size
  }

  if log[at..].contains(marker) { fail Unreadable { at } }
  Contents { marker, base, appended, last_frame, is_clean }
}
