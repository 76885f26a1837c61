import io
import system { FakeDisk }
import unix { FileInfo, Metadata }

with Fs, Disk, FileInfo, FileControl = FakeDisk.new()

const unit = 128 << 10

type Units = Int where 0 <= it <= 4

// What the recorder writes before a sample reads its position, and what it writes just after.
data Step { before: Units, after: Units, is_silent: Bool }

type Steps = List<Step> where it.size <= 8

fn record(at: Size, count: Size, is_silent: Bool) {
  io.open_to_write("day").write_at(at, (if is_silent { "\0" } else { "T" }).repeat(count))
}

// The fake disk has no holes, so this says how much of it the file takes up.
type Allocation { bytes: Int }

Allocation is FileInfo {
  forward stat, id_of, open_parent, read_folder, read_names, read_link_in, disk_space, get_attribute
  forward read_attributes, check_access, has_writer_in, real_path_of, take_cause, forget_causes
  forward are_new_files_private

  fn stat_of(self, file: system.OpenFile) -> FileInfo.stat_of {
    match FileInfo.stat_of(file) {
      :ok(metadata) => :ok(Metadata { ..metadata, blocks: @bytes / 512 })
      :failed(reason) => :failed(reason)
    }
  }
}

fn Blanks.look(edit self, end: Size, position: Size, allocated: Int) -> Size {
  file = io.open("day")
  with FileInfo = Allocation { bytes: allocated } {
    @screen(file, end, position, is_finished: false)
  }
}

// A disk allocates space a moment before the bytes show, and sample number `mid_write` falls then.
test "whatever is written during the samples, a hole is waited for and a silence isn't" (
  steps: Steps,
  mid_write: Units,
) {
  hole = each(unit, 0)
  io.save("day", "H".repeat(unit) + "\0".repeat(unit) + "T")
  if each(true, false) { record(80 * unit, 1, is_silent: true) }
  var blanks = Blanks(), written: Size = 2 * unit + 1
  expect blanks.look(written, written, written - hole) == 0
  record(written, 1 << 20, is_silent: false)
  written += 1 << 20

  var end = written, available: Size = 0
  rest = List.filled(8, Step { before: 0, after: 0, is_silent: false })
  for index, Step { before, after, is_silent } in steps + rest {
    record(written, before * unit, is_silent)
    position = written + before * unit
    if written < position and not is_silent { end = position }
    record(position, after * unit, is_silent: false)
    written = position + after * unit
    unseen = if index == mid_write { 4 * unit } else { 0 }
    available = blanks.look(end, position, written + unseen - hole)
    if after > 0 { end = written }
    if hole > 0 { expect available <= unit }
  }

  if hole == 0 { expect available > 2 * unit }
}

test "a hole isn't made up for by a silence at the end, or by many writes that are under way" {
  (silence, unseen) = each((4 * unit, 0), (0, 4 * unit))
  io.save("day", "H".repeat(unit) + "\0".repeat(unit) + "T".repeat(10 * unit))
  record(12 * unit, silence, is_silent: true)
  var blanks = Blanks()
  expect blanks.look(3 * unit, 3 * unit, 2 * unit) == 0
  for index in 0..30 {
    allocated = 11 * unit + silence + if index % 3 == 0 { unseen } else { 0 }
    expect blanks.look(12 * unit, 12 * unit + silence, allocated) == 0
  }
}
