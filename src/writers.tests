import sim
import system { FakeDisk }
import tasks
import unix { FakeMachine, FakeProcess }
import ./fake_day { look, open_day }
import ./fake_proc { appending, close, map, new_file, open, process, reading, updating, writing }
import ./governor { Governor, Sample }
import ./recording { Recording }

with Fs, Disk, FileInfo, FileControl = FakeDisk.new(),
  Process = FakeProcess.new(),
  Machine = FakeMachine.new()

test "a writer that appends is at the end, even before its first write" {
  var recording = open_day("fish", [(70, appending, 0)])
  expect look(edit recording) == (4, true)
}

test "a writer that comes later is found among many descriptors" {
  var recording = open_day("fishSTALE", [(70, writing, 9)])
  _ = new_file("other", "")
  for number in 0..2 * 32 { open(71, number, "other", writing, 0) }
  open(71, 10, "day", writing, 4)
  for _ in 0..4 { _ = look(edit recording) }
  expect look(edit recording) == (4, true)
}

test "a writer that only the kernel knows of keeps the file active, and adds no data" {
  var recording = open_day("fish", [])
  FileInfo.has_writer_in.answer_next(:yes)
  expect look(edit recording) == (0, true)
  expect look(edit recording) == (4, false)
}

test "a reader that has the file open for writing isn't a writer" {
  Machine.processes[21] = process(21, 20)
  var recording = open_day("fish", [(21, updating, 1)])
  FileInfo.has_writer_in.answer_next(:yes)
  expect look(edit recording) == (4, false)
}

test "a reader that only reads doesn't hide a writer that only the kernel knows of" {
  Machine.processes[21] = process(21, 20)
  var recording = open_day("fish", [(21, reading, 1)])
  FileInfo.has_writer_in.answer_next(:yes)
  expect look(edit recording) == (0, true)
}

test "a reader's mapping explains the kernel's answer just if it's of this file, opened to write" {
  (name, mode, is_active) =
    each(("day", 0o600, false), ("day", 0o400, true), ("other", 0o600, true))
  Machine.processes[21] = process(21, 20)
  var recording = open_day("fish", [])
  map(21, name, if name == "day" { recording.stat } else { new_file(name, "") }, mode)
  FileInfo.has_writer_in.answer_next(:yes)
  expect look(edit recording).1 == is_active
}

test "after the release, a writer that only the kernel knows of has to stay, write or be alone" {
  Machine.processes[21] = process(21, 20)
  var recording = open_day("fish", []), reader = Family(20)
  for _ in 0..2 {
    FileInfo.has_writer_in.answer_next(:yes)
    expect not recording.sample(edit reader, is_released: true).is_active
    _ = tasks.sleep(closing_time)
    expect not recording.sample(edit reader, is_released: true).is_active
  }

  writer = io.open_to_write("day")
  expect not recording.sample(edit reader, is_released: true).is_active
  match each(0, 1, 2) {
    0 => _ = tasks.sleep(closing_time)
    1 => writer.add("eel")
    else => io.remove_tree("/proc/21")
  }

  expect recording.sample(edit reader, is_released: true).is_active
}

// Returns whether a sample shows that the file is closed, and has no doubt of it.
fn Recording.is_surely_closed(edit self, search_time: Duration) -> Bool {
  _ = tasks.sleep(1s)
  var reader = Family(20)
  state = @sample(edit reader, search_time: search_time)
  not state.is_active and state.unchecked_for < 1s
}

test "if the reader can write too, the file is closed once a whole pass has found no writer" {
  Machine.processes[21] = process(21, 20)
  var recording = open_day("fish", [(21, updating, 1), (70, writing, 4)])
  _ = look(edit recording)
  close(70, 3)
  for search_time in [0s, 1s, 0s] {
    FileInfo.has_writer_in.answer_next(:yes)
    expect recording.is_surely_closed(search_time) == (search_time > 0s)
  }
}

test "the kernel isn't believed if the file's name has just gone to another file" {
  var recording = open_day("fish", [(70, writing, 4)])
  _ = look(edit recording)
  close(70, 3)
  _ = new_file("other", "")
  FileInfo.real_path_of.answer_next(:ok("/here/other"))
  expect not recording.is_surely_closed(0s)
  expect recording.is_surely_closed(0s)
}

test "a file with no name is closed once a whole pass has found no writer" {
  var recording = open_day("fish", [(70, writing, 4)])
  expect look(edit recording) == (4, true)
  io.remove("day")
  expect not recording.is_surely_closed(0s)
  expect recording.is_surely_closed(1s)
}

test "a file is refused if the kernel can't tell who writes it" {
  FileInfo.has_writer_in.answer_next(:unknown)
  expect open_day("fish", []) fails error.Error { .. }
}

test "a file is refused if the governor itself keeps it open" {
  expect open_day("fish", [(Process.pid(), writing, 4)]) fails error.Error { .. }
}

// Why the kernel can't say whether a recorder has the file open.
type Obstacle = reader_can_write | has_no_name
type Hold = descriptor | mapping | nothing
type Samples = Int where 0 <= it <= 30
data Turn { writes: Bool, hold: Hold, samples: Samples }
type Turns = List<Turn> where it.size <= 5

test "whatever hides a recorder from the kernel, the release waits for it, and no more than three seconds" (
  obstacle: Obstacle,
  is_busy: Bool,
  turns: Turns,
) {
  set_time_limit(120s)
  sim.set_max_delay(0ms)  // Each sample takes just 100ms.
  var recording = open_day("fish", []), reader = Family(20)
  var governor = Governor(min_gap: 10, settle: 1s), opened_at: Duration? = none
  day = io.open_to_write("day")
  _ = new_file("other", "")
  for number in 0..(if is_busy { 400 } else { 0 }) { open(60, number, "other", reading, 0) }
  Machine.processes[21] = process(21, 20)
  open(21, 3, "day", if obstacle is :reader_can_write { updating } else { reading }, 1)
  for turn in turns + [Turn { writes: false, hold: :nothing, samples: 30 }] {
    if turn.writes { day.add("eel") }
    io.remove_tree("/proc/70")
    if turn.hold is :descriptor { open(70, 3, "day", appending, 0) }
    if turn.hold is :mapping { map(70, "day", recording.stat, 0o600) }
    opened_at = if turn.hold is :nothing { none } else { governor.elapsed }
    for _ in 0..turn.samples {
      _ = tasks.sleep(100ms)
      if obstacle is :has_no_name { FileInfo.real_path_of.answer_next(:failed(:missing)) }
      file = recording.sample(edit reader, governor.is_finished(), governor.search_time())
      _ = governor.observe(Sample { elapsed: governor.elapsed + 100ms, file, cursors: [] })

      // A recorder that was away for the whole settling time has come back, and has yet to be
      // found.
      if governor.is_finished() and opened_at is some(time) {
        expect governor.inactive_since is some(since) and time - since >= 1s
      }
    }
  }

  expect governor.is_finished()
}
