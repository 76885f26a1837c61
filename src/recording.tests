import io
import system { FakeDisk }
import tasks
import unix { FakeMachine, FakeProcess }
import ./fake_proc { appending, close, new_file, open, process, reading, updating, writing }

with Fs, Disk, FileInfo, FileControl = FakeDisk.new(),
  Process = FakeProcess.new(),
  Machine = FakeMachine.new()

// The fake kernel doesn't know of the descriptors in the fake /proc, so it says that there's no
// writer unless a test gives it another answer.
fn open_day(contents: Str, descriptors: [(Int, Str, Int)]) -> Recording {
  _ = new_file("day", contents)
  io.make_folders("/proc")
  for (pid, flags, position) in descriptors { open(pid, 3, "day", flags, position) }
  Recording.open("day")
}

// Returns what's available a second later, and whether the file is active. The reader's keeper has
// pid 20.
fn Recording.look(edit self) -> (Int, Bool) {
  _ = tasks.sleep(1s)
  var reader = Family(20)
  state = @sample(edit reader)
  (state.available, state.is_active)
}

test "the data ends at the slowest writer, and readers don't count" {
  var recording = open_day("fishSTALE", [(70, writing, 4), (71, updating, 6), (72, reading, 1)])
  expect recording.look() == (4, true)
  close(70, 3)
  expect recording.look() == (6, true)
  close(71, 3)
  expect recording.look() == (6, false)
}

test "a writer that appends is at the end, even before its first write" {
  var recording = open_day("fish", [(70, appending, 0)])
  expect recording.look() == (4, true)
}

test "a writer that comes later is found among many descriptors" {
  var recording = open_day("fishSTALE", [(70, writing, 9)])
  _ = new_file("other", "")
  for number in 0..2 * 32 { open(71, number, "other", writing, 0) }
  open(71, 10, "day", writing, 4)
  for _ in 0..4 { _ = recording.look() }
  expect recording.look() == (4, true)
}

test "a writer that only the kernel knows of keeps the file active, and adds no data" {
  var recording = open_day("fish", [])
  FileInfo.has_writer_in.answer_next(:yes)
  expect recording.look() == (0, true)
  expect recording.look() == (4, false)
}

test "a file that was written between two samples is active" {
  var recording = open_day("fish", [])
  expect recording.look() == (4, false)
  io.open_to_write("day").add("eel")
  expect recording.look() == (7, true)
  expect recording.look() == (7, false)
}

test "a reader that has the file open for writing isn't a writer" {
  Machine.processes[21] = process(21, 20)
  var recording = open_day("fish", [(21, updating, 1)])
  FileInfo.has_writer_in.answer_next(:yes)
  expect recording.look() == (4, false)
}

test "a file with no name is closed once a whole pass has found no writer" {
  var recording = open_day("fish", [(70, writing, 4)])
  expect recording.look() == (4, true)
  io.remove("day")
  expect recording.look() == (4, true)
  expect recording.look() == (4, false)
}

test "a file is refused if the kernel can't tell who writes it" {
  FileInfo.has_writer_in.answer_next(:unknown)
  expect open_day("fish", []) fails error.Error { .. }
}

test "a file is refused if the governor itself keeps it open" {
  expect open_day("fish", [(Process.pid(), writing, 4)]) fails error.Error { .. }
}

test "a block of zeros at the end is noticed, and a few aren't" {
  zeros = each(4095, 4096)
  expect open_day("fish" + "\0".repeat(zeros), []).ends_in_zeros() == (zeros == 4096)
}
