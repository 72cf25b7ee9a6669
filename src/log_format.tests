import ./earlier_files { earlier_log, first_version_log, fourth_version_log, invisible_reasons_log }
import ./samples { correction, entry_of, measured }

const sample_marker: [u8] = "0123456789abcdef".bytes

fn log_of(base: Base, batches: [List<Entry>], marker: [u8] = sample_marker) -> List<u8> {
  var log = concat([encode_start(marker, base), marker])
  var previous = checksum_in(log[first_frame_at..])
  for batch in batches {
    appended = encode_batch(marker, previous, batch)
    previous = checksum_in(appended)
    log.append(concat([appended, marker]))
  }

  log
}

fn last_frame_after(log: [u8], marker: [u8] = sample_marker) -> List<u8> {
  encode_batch(marker, decode(log).last_frame.checksum, last_batch())
}

fn sample_base() -> Base { Base { entries: [entry_of("a", 1)] } }
fn first_batch() -> List<Entry> { [entry_of("b", 2), entry_of("c", 3)] }
fn last_batch() -> List<Entry> { [entry_of("a", 4)] }

test "a log reads back as it was written" (base: Base, batches: List<List<Entry>>) {
  appended = batches.flat_map(batch => copy batch)
  contents = decode(log_of(base, batches))
  expect contents == Contents { ..contents, marker: sample_marker, base, appended, is_clean: true }
}

test "each kind of revision is written and read as the same bytes as before" {
  first: List<Entry> = [
    entry_of("A", 1),
    Entry { specimen: "A", revisions: [:corrected(measured(2), "bent")] },
    Entry { specimen: "A", revisions: [:withdrawn("renamed to B: mistyped")] },
    Entry {
      specimen: "B",
      revisions: [:recorded_by_rename(measured(2), "renamed from A: mistyped")],
    },
  ]
  second: List<Entry> = [Entry { specimen: "B", revisions: [correction(3)] }]

  contents = decode(fourth_version_log)
  expect contents.appended == first + second and contents.is_clean
  expect log_of(Base {}, [first, second], contents.marker) == fourth_version_log
}

test "an append that's cut short anywhere is all there or not at all" {
  synced = log_of(sample_base(), [first_batch()])
  whole = log_of(sample_base(), [first_batch(), last_batch()])
  size = each(synced.size..=whole.size)

  contents = decode(whole[..size])
  has_frame = size >= whole.size - marker_size
  expect contents.appended == if has_frame { first_batch() + last_batch() } else { first_batch() }
  expect contents.is_clean == (size == synced.size or size == whole.size)
}

test "a power cut that keeps a frame but not the marker before it loses only that frame" {
  var log = log_of(sample_base(), [first_batch()])
  size = log.size
  log[size - marker_size..].fill(0)
  log.append(last_frame_after(log))

  contents = decode(log)
  expect contents.appended == first_batch() and not contents.is_clean
}

test "zeros and the remains of another log aren't entries" {
  other: [u8] = "fedcba9876543210".bytes
  log = log_of(sample_base(), [first_batch()])
  tail = each(List.filled(100, u8(0)), concat([last_frame_after(log, other), other]))

  contents = decode(log + tail)
  expect contents.appended == first_batch() and not contents.is_clean
}

test "a changed byte never drops or alters an entry silently" {
  var log = log_of(sample_base(), [first_batch(), last_batch()])
  at = each(0..log.size)
  log[at] ^= each(1, 0x80)

  if at < log.size - marker_size {
    expect decode(log) fails Unreadable { .. }
  } else {
    expect decode(log).appended == first_batch() + last_batch()
  }
}

test "a log whose start is cut short is refused" {
  start = encode_start(sample_marker, sample_base())
  expect decode(start[..each(0..start.size)]) fails Unreadable { .. }
}

test "a power cut that spoils any part of an unsynced frame isn't taken for damage" {
  synced = log_of(sample_base(), [first_batch()])
  whole = last_frame_after(synced)
  var torn = whole
  from = each(0..whole.size)
  torn[from..each(from + 1, whole.size)].fill(each(0, 1, 0xff))

  contents = decode(synced + torn)
  expect contents.appended == first_batch() + if torn == whole { last_batch() } else { [] }
  expect not contents.is_clean
}

// This is the limit that README.md gives under "Damage that can't be noticed".
test "a wiped end is reported, unless it starts in a frame's head or the marker before it" {
  batches = [first_batch(), last_batch()]
  kept = each(0..batches.size)
  marker_at = log_of(sample_base(), batches[..kept]).size - marker_size
  payload_at = marker_at + marker_size + Version.current.head_size
  frame_end = log_of(sample_base(), batches[..kept + 1]).size - marker_size

  whole = log_of(sample_base(), batches)
  var log = copy whole
  log[each(marker_at..frame_end)..].fill(each(0, 0xff))

  if log[..payload_at] == whole[..payload_at] {
    expect decode(log) fails Unreadable { .. }
  } else {
    expect decode(log).appended == batches[..kept].flat_map(batch => copy batch)
  }
}

// Copies of a store have the same marker, and their appends may have the same sizes.
test "an append from a copy that has gone its own way is reported" {
  ours = log_of(sample_base(), [[entry_of("b", 2)]])
  theirs = log_of(sample_base(), [[entry_of("c", 2)], last_batch()])
  expect decode(concat([ours, theirs[ours.size..]])) fails Unreadable { .. }
}

fn earlier_logs() -> List<List<u8>> { [first_version_log, earlier_log, invisible_reasons_log] }

test "an earlier version's last append is all there or not at all, wherever it's cut short" {
  log = each(earlier_logs())
  whole = decode(log)
  size = each(whole.last_frame.at..=log.size)

  contents = decode(log[..size])
  lost = if size >= log.size - marker_size { 0 } else { 1 }
  expect contents.appended == whole.appended[..whole.appended.size - lost] and not contents.is_clean
}

// Only a head_checksum can show that the frame was synced, and the first version has none.
test "a wiped end after an earlier version's head is reported, except in the first version" {
  whole = each(earlier_logs())
  var log = copy whole
  log[whole.size - marker_size - 1..].fill(0)

  if whole == first_version_log {
    expect decode(log).appended == decode(whole).appended[..1]
  } else {
    expect decode(log) fails Unreadable { .. }
  }
}
