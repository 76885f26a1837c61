// A file with no name, in memory, for the first run to print to. A pause can cut short a write to a
// pipe, but not one to a file.
import exec
import file_changes
import io
import net { Conn }
import system { Disk }
import unix { FileControl, Process }

pub type Spool {
  file: io.File,
  // This is the same file, as it's passed to the reader.
  pub readonly stream: Conn,
}

// With `appends`, every write goes to the end, as after `>> out`.
pub fn Spool.new(appends: Bool) -> Spool {
  folder = io.Folder.open_to_edit("/dev/shm")
  (name, file) = file_changes.create_temp("/dev/shm")
  stream = if appends { stream_at_end(folder, name) } else { stream_at_start(file) }
  folder.remove(name, durable: false)
  Spool { file, stream }
}

fn stream_at_start(file: io.File) -> Conn {
  match Exec.from_file(file.handle, 0) {
    :ok(stream) => stream
    :failed(reason) => fail file.error(reason)
  }
}

fn stream_at_end(folder: io.Folder, name: Str) -> Conn {
  file = match FileControl.open_append(:below(folder.handle.id(), copy name.bytes), 0o600) {
    :ok(opened) => opened
    :failed(reason) => fail folder.error(name, reason)
  }

  match Exec.from_file_at_end(file) {
    :ok(stream) => stream
    :failed(reason) => fail folder.error(name, reason)
  }
}

// Says whether the reader has printed more than `limit`, or may have run out of room. It fails if
// the reader may have met `ulimit -f`, which a second run would too.
pub fn Spool.has_overflowed(self, limit: Size) -> Bool {
  size = @file.size()
  if size > limit { return true }
  if Process.resource_limit(:file_size) is :ok(most, _) and 0 < size and most <= size {
    fail @file.error(:too_large)
  }

  Disk.free_space(@file.handle) is :ok(0)
}

// Takes out all that the reader has printed, and fails if that's more than `limit`.
pub fn Spool.take_printed(self, limit: Size) -> List<u8> {
  printed = @file.read_all(max_bytes: limit)
  @clear()
  printed
}

// The reader may go on printing, but what it has printed so far takes no more memory.
pub fn Spool.clear(self) { @file.resize(0) }
