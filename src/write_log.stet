// The log on disk. Every write is appended here before it's acknowledged.
import file_details
import io
import ./damage { Damage }
import ./entry { Entry }
import ./log_format { Base, Contents, first_frame_at }
import ./run { Extent }

pub const file_name = "results.log"

// Returns none if the folder has no log. It's safe while a writer appends to the log or replaces
// it.
pub fn load(folder: io.Folder) -> Contents? {
  // A log that can't be read isn't taken for none, which a writer would replace with an empty one.
  claim if succeeds and result is none { io.Folder.open failed io.Error { reason: :missing, .. } }

  loop {
    file = folder.open(file_name) catch io.Error { reason: :missing, .. } { return none }
    stat = file.stat()

    // Once a log has been replaced here, a store that shared it by a hard link may append to it.
    if not is_log_of(folder, stat) { continue }

    log = file.read_exact(0, stat.size) else fail Damage.unreadable(file.name, 0)
    return log_format.decode(log) catch e { fail Damage.unreadable(file.name, e.at) }
  }
}

fn is_log_of(folder: io.Folder, file: io.Stat) -> Bool {
  folder.stat(file_name) is some(named) and named.is_same_file(file)
}

// A log that's open for appending. Only the holder of the store's lock may have one.
pub type WriteLog { file: io.File, marker: List<u8>, last_frame: Extent }

// Atomically replaces the folder's log, if it has one, with a new one that holds only `base`.
pub fn WriteLog.start(folder: io.Folder, base: Base) -> WriteLog {
  claim never uses files except [io.Folder.save, io.Folder.open_to_write, io.File.add]
  claim before io.Folder.save(_, name, saved) {
    name == file_name and any log_format.encode_start(_, encoded) returned start {
      encoded == base and saved == start
    }
  }

  // The marker says that the log and its name are on the disk.
  claim before io.File.add(_, _) { io.Folder.save(durable: true) returned _ }
  claim if succeeds { io.Folder.save(durable: true) returned _ }

  marker = Random.bytes(log_format.marker_size)
  encoded_start = log_format.encode_start(marker, base)
  folder.save(file_name, encoded_start)
  file = folder.open_to_write(file_name, create: false)
  file.add(marker)
  last_frame = log_format.extent_of(encoded_start[first_frame_at..], first_frame_at)
  WriteLog { file, marker, last_frame }
}

// Goes on with the log that `contents` was loaded from.
pub fn WriteLog.resume(folder: io.Folder, contents: Contents) -> WriteLog {
  // Any other log may end in bytes whose sync failed. Those read back, but no later sync saves
  // them, so such a log has to be replaced and can't be mended in place.
  proved require contents.is_clean
  claim never uses files except [io.Folder.open_to_write]

  file = folder.open_to_write(file_name, create: false)
  WriteLog { file, marker: contents.marker, last_frame: contents.last_frame }
}

fn WriteLog.written_size(self) -> Size { @last_frame.at + @last_frame.size + @marker.size }

// Fails if the log has been moved or replaced, or another has been copied over it. The last frame's
// checksum tells this log from any other, since it depends on the marker and on every frame before.
pub fn WriteLog.confirm(self, folder: io.Folder) {
  claim never uses files except [files.read]

  stat = @file.stat()
  is_ours = is_log_of(folder, stat)
    and stat.size == @written_size()
    and @file.read_exact(@last_frame.at, log_format.head_size) is some(head)
    and log_format.checksum_in(head) == @last_frame.checksum
  if not is_ours { fail @file.error(:changed) }
}

// Whether the file has another name too, as after `cp -al`. An append would then change both.
pub fn WriteLog.is_shared(self) -> Bool { file_details.metadata_of(@file).links > 1 }

// The entries are durable when this returns. After a failure, the log mustn't be used again.
pub fn WriteLog.append(edit self, entries: List<Entry>) {
  claim never uses files except [io.File.add, io.File.sync]

  // The entries are written and then synced.
  claim before io.File.sync(_) {
    any io.File.add(_, added) returned _ {
      added == log_format.encode_batch(old @marker, old @last_frame.checksum, entries)
    }
  }

  claim if succeeds { io.File.sync returned _ }

  // Nothing follows the entries, least of all a marker, until they've been synced.
  claim before io.File.add(_, _) { io.File.add never called or io.File.sync returned _ }

  frame = log_format.encode_batch(@marker, @last_frame.checksum, entries)
  @file.add(frame)
  @file.sync()
  @file.add(@marker)
  @last_frame = log_format.extent_of(frame, @written_size())
}
