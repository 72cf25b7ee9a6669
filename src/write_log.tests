import system { FakeDisk }
import ./samples { entry_of, here }

with Fs, Disk, FileInfo, FileControl = FakeDisk.new()

fn loaded() -> Contents { load(here()) else panic("the log was started") }

test "a folder with no log has no contents" { expect load(here()) is none }

test "appended entries survive a power cut" {
  var log = WriteLog.start(here(), Base { entries: [entry_of("a", 1)] })
  log.append([entry_of("b", 2)])
  log.append([entry_of("a", 3)])
  Disk.restart(each(0..10))

  expect loaded().base.entries == [entry_of("a", 1)]
  expect loaded().appended == [entry_of("b", 2), entry_of("a", 3)]
}

test "a clean log is resumed" {
  _ = WriteLog.start(here(), Base {})
  for strength in [1, 2] {
    contents = loaded()
    if not contents.is_clean { panic("nothing failed") }
    var log = WriteLog.resume(here(), contents)
    log.append([entry_of("a", strength)])
  }

  expect loaded().appended == [entry_of("a", 1), entry_of("a", 2)]
}

test "a log whose sync failed isn't clean" {
  var log = WriteLog.start(here(), Base {})
  Fs.failing_syncs = 1
  expect log.append([entry_of("a", 1)]) fails io.Error { .. }
  expect not loaded().is_clean
}

test "someone else's file isn't taken for a log" {
  io.save("results.log", "Monday: pulled three bars\n")
  expect load(here()) fails Damage.unreadable("results.log", 0)
}

test "the remains of an earlier log aren't taken for appends to a later one" {
  var earlier = WriteLog.start(here(), Base {})
  start_size = io.read("results.log").size
  earlier.append([entry_of("a", 1)])
  remains = copy io.read("results.log")[start_size..]

  _ = WriteLog.start(here(), Base {})
  io.open_to_write("results.log").add(remains)
  expect loaded().appended.is_empty() and not loaded().is_clean
}

// A log that has only its first few appends looks as a crash could have left it.
test "a log's appends are read in the order of writing, or else it's reported" (
  batches: [List<Entry>; 4],
) {
  var log = WriteLog.start(here(), Base {})
  start = io.read("results.log")
  var appends = List<List<u8>>()
  for batch in batches {
    size = io.read("results.log").size
    log.append(batch)
    appends.push(copy io.read("results.log")[size..])
  }

  for order in orders_of(batches.size) {
    whole = start + order.flat_map(i => copy appends[i])

    // A power cut may take the last marker.
    for size in [whole.size, whole.size - log_format.marker_size] {
      Fs.files["results.log"] = whole[..size]
      if order == List.filled_by(order.size, i => i) {
        expect loaded().appended == batches[..order.size].flat_map(batch => copy batch)
      } else {
        expect load(here()) fails Damage.unreadable("results.log", _)
      }
    }
  }
}

// Every list of up to `count` positions below `count`, with or without repeats.
fn orders_of(count: Size) -> List<List<Int>> {
  List
    .filled_by(count + 1, size => size)
    .flat_map(
      size => List.filled_by(
        count.pow(size),
        digits => List.filled_by(size, place => digits / count.pow(place) % count),
      )
    )
}
