import system { FakeDisk }
import ./samples { entry_of, here }

with Fs, Disk, FileInfo, FileControl = FakeDisk.new()

fn loaded() -> Contents { load(here()) else panic("the log was started") }

test "a folder with no log has no contents" { expect load(here()) is none }

test "appended entries survive a power cut" {
  log = WriteLog.start(here(), Base { entries: [entry_of("a", 1)] })
  log.append([entry_of("b", 2)])
  log.append([entry_of("a", 3)])
  Disk.restart(each(0..10))

  expect loaded().base.entries == [entry_of("a", 1)]
  expect loaded().appended == [entry_of("b", 2), entry_of("a", 3)]
}

test "a clean log is resumed" {
  _ = WriteLog.start(here(), Base {})
  for strength in [1, 2] {
    contents = loaded()
    if not contents.is_clean { panic("nothing failed") }
    log = WriteLog.resume(here(), contents)
    log.append([entry_of("a", strength)])
  }

  expect loaded().appended == [entry_of("a", 1), entry_of("a", 2)]
}

test "a log whose sync failed isn't clean" {
  log = WriteLog.start(here(), Base {})
  Fs.failing_syncs = 1
  expect log.append([entry_of("a", 1)]) fails io.Error { .. }
  expect not loaded().is_clean
}

test "someone else's file isn't taken for a log" {
  io.save("results.log", "Monday: pulled three bars\n")
  expect load(here()) fails Damage.unreadable("results.log", 0)
}

test "the remains of an earlier log aren't taken for appends to a later one" {
  earlier = WriteLog.start(here(), Base {})
  start_size = io.read("results.log").size
  earlier.append([entry_of("a", 1)])
  remains = copy io.read("results.log")[start_size..]

  _ = WriteLog.start(here(), Base {})
  io.open_to_write("results.log").add(remains)
  expect loaded().appended.is_empty() and not loaded().is_clean
}
