import io
import sim
import system { FakeDisk }
import tasks
import unix { FakeMachine, FakeProcess, Machine }
import ./fake_proc { appending, close, map, new_file, open, process, reading, updating, writing }
import ./governor { Governor, Sample }
import ./probe { suspicious_zeros }

with Fs, Disk, FileInfo, FileControl = FakeDisk.new(),
  Process = FakeProcess.new(),
  Machine = FakeMachine.new()

// The fake kernel doesn't know of the descriptors in the fake /proc, so it says that there's no
// writer unless a test gives it another answer.
fn open_day(contents: Str, descriptors: [(Int, Str, Int)]) -> Recording {
  _ = new_file("day", contents)
  io.make_folders("/proc")
  for (pid, flags, position) in descriptors { open(pid, 3, "day", flags, position) }
  Recording.open("day")
}

// Returns what's available a second later, and whether the file is active. The reader's keeper has
// pid 20.
fn Recording.look(edit self) -> (Int, Bool) {
  _ = tasks.sleep(1s)
  var reader = Family(20)
  state = @sample(edit reader)
  (state.available, state.is_active)
}

test "the data ends at the slowest writer, and readers don't count" {
  var recording = open_day("fishSTALE", [(70, writing, 4), (71, updating, 6), (72, reading, 1)])
  expect recording.look() == (4, true)
  close(70, 3)
  expect recording.look() == (6, true)
  close(71, 3)
  expect recording.look() == (6, false)
}

test "a writer that appends is at the end, even before its first write" {
  var recording = open_day("fish", [(70, appending, 0)])
  expect recording.look() == (4, true)
}

test "a writer that comes later is found among many descriptors" {
  var recording = open_day("fishSTALE", [(70, writing, 9)])
  _ = new_file("other", "")
  for number in 0..2 * 32 { open(71, number, "other", writing, 0) }
  open(71, 10, "day", writing, 4)
  for _ in 0..4 { _ = recording.look() }
  expect recording.look() == (4, true)
}

test "a writer that only the kernel knows of keeps the file active, and adds no data" {
  var recording = open_day("fish", [])
  FileInfo.has_writer_in.answer_next(:yes)
  expect recording.look() == (0, true)
  expect recording.look() == (4, false)
}

test "a file that was written between two samples is active" {
  var recording = open_day("fish", [])
  expect recording.look() == (4, false)
  io.open_to_write("day").add("eel")
  expect recording.look() == (7, true)
  expect recording.look() == (7, false)
}

// A sample asks the machine about a writer just after it has read that writer's position. This
// machine has the recorder write at that moment.
type WritingMachine { day: io.File }

WritingMachine is Machine {
  forward memory, system, stay_awake

  fn process(self, _pid: Int) -> Machine.process {
    @day.write_at(4, "eel") catch e { panic("{e}") }
    :failed(:denied)
  }
}

test "a file that grows during a sample isn't taken to have reserved space" {
  var recording = open_day("fish", [(70, writing, 4)])
  with Machine = WritingMachine { day: io.open_to_write("day") } {
    expect recording.look() == (4, true)
  }

  close(70, 3)
  expect recording.look() == (7, true)
}

test "a reader that has the file open for writing isn't a writer" {
  Machine.processes[21] = process(21, 20)
  var recording = open_day("fish", [(21, updating, 1)])
  FileInfo.has_writer_in.answer_next(:yes)
  expect recording.look() == (4, false)
}

test "a reader that only reads doesn't hide a writer that only the kernel knows of" {
  Machine.processes[21] = process(21, 20)
  var recording = open_day("fish", [(21, reading, 1)])
  FileInfo.has_writer_in.answer_next(:yes)
  expect recording.look() == (0, true)
}

test "a reader's mapping explains the kernel's answer just if it's of this file, opened to write" {
  (name, mode, is_active) =
    each(("day", 0o600, false), ("day", 0o400, true), ("other", 0o600, true))
  Machine.processes[21] = process(21, 20)
  var recording = open_day("fish", [])
  map(21, name, if name == "day" { recording.stat } else { new_file(name, "") }, mode)
  FileInfo.has_writer_in.answer_next(:yes)
  expect recording.look().1 == is_active
}

test "after the release, a writer that only the kernel knows of has to stay, write or be alone" {
  Machine.processes[21] = process(21, 20)
  var recording = open_day("fish", []), reader = Family(20)
  for _ in 0..2 {
    FileInfo.has_writer_in.answer_next(:yes)
    expect not recording.sample(edit reader, is_released: true).is_active
    _ = tasks.sleep(closing_time)
    expect not recording.sample(edit reader, is_released: true).is_active
  }

  writer = io.open_to_write("day")
  expect not recording.sample(edit reader, is_released: true).is_active
  match each(0, 1, 2) {
    0 => _ = tasks.sleep(closing_time)
    1 => writer.add("eel")
    else => io.remove_tree("/proc/21")
  }

  expect recording.sample(edit reader, is_released: true).is_active
}

// Returns whether a sample shows that the file is closed, and has no doubt of it.
fn Recording.is_surely_closed(edit self, search_time: Duration) -> Bool {
  _ = tasks.sleep(1s)
  var reader = Family(20)
  state = @sample(edit reader, search_time: search_time)
  not state.is_active and state.unchecked_for < 1s
}

test "if the reader can write too, the file is closed once a whole pass has found no writer" {
  Machine.processes[21] = process(21, 20)
  var recording = open_day("fish", [(21, updating, 1), (70, writing, 4)])
  _ = recording.look()
  close(70, 3)
  for search_time in [0s, 1s, 0s] {
    FileInfo.has_writer_in.answer_next(:yes)
    expect recording.is_surely_closed(search_time) == (search_time > 0s)
  }
}

test "the kernel isn't believed if the file's name has just gone to another file" {
  var recording = open_day("fish", [(70, writing, 4)])
  _ = recording.look()
  close(70, 3)
  _ = new_file("other", "")
  FileInfo.real_path_of.answer_next(:ok("/here/other"))
  expect not recording.is_surely_closed(0s)
  expect recording.is_surely_closed(0s)
}

test "a file with no name is closed once a whole pass has found no writer" {
  var recording = open_day("fish", [(70, writing, 4)])
  expect recording.look() == (4, true)
  io.remove("day")
  expect not recording.is_surely_closed(0s)
  expect recording.is_surely_closed(1s)
}

test "a file is refused if the kernel can't tell who writes it" {
  FileInfo.has_writer_in.answer_next(:unknown)
  expect open_day("fish", []) fails error.Error { .. }
}

test "a file is refused if the governor itself keeps it open" {
  expect open_day("fish", [(Process.pid(), writing, 4)]) fails error.Error { .. }
}

test "a block of zeros at the end is noticed, and a few aren't" {
  zeros = each(4095, 4096)
  expect open_day("fish" + "\0".repeat(zeros), []).ends_in_zeros() == (zeros == 4096)
}

fn Recording.data_end(self) -> Size {
  @find_data_end(() => {})
}

// The recorder, which has pid 70, writes here and leaves its position just after.
fn write(at: Size, bytes: Str) {
  Disk.time += 1_000_000_000
  io.open_to_write("day").write_at(at, bytes)
  open(70, 3, "day", writing, at + bytes.size)
}

fn Recording.finish(edit self) {
  close(70, 3)
  while @look().1 {}
}

test "the data's end is found behind any amount of reserved space" {
  zeros = each(0, 1, block_size - 1, block_size, 2 * block_size + 1)
  contents = each("", "fish")
  expect open_day(contents + "\0".repeat(zeros), []).data_end() == contents.size
}

test "the data's end counts a write that was under way at the last sample" {
  var recording = open_day("fish", [(70, writing, 4)])
  io.open_to_write("day").add("eel")
  expect recording.look() == (4, true)
  recording.finish()
  expect recording.data_end() == 7
}

test "the data's end counts a write into reserved zeros that was under way at the last sample" {
  var recording = open_day("fish" + "\0".repeat(2 * suspicious_zeros), [(70, writing, 4)])
  io.open_to_write("day").write_at(4, "eel")
  _ = recording.look()
  recording.finish()
  expect recording.data_end() == 7
}

test "an old recording in the reserved space isn't data, unless it may have been written over" {
  var recording = open_day("fishSTALE", [(70, writing, 4)])
  _ = recording.look()
  write(4, "eel")
  is_seen = each(true, false)
  if is_seen { _ = recording.look() }
  recording.finish()
  expect recording.data_end() == if is_seen { 7 } else { 9 }
}

test "a write into an old recording counts if it starts after the writer was seen" {
  var recording = open_day("fishSTALE", [(70, writing, 4)])
  _ = recording.look()
  write(4, "trout")
  open(70, 3, "day", writing, 4)
  _ = recording.look()
  recording.finish()
  expect recording.data_end() == 9
}

test "data that was available isn't taken for reserved space after an update of the header" {
  var recording = open_day("4fish", [])
  expect recording.look() == (5, false)
  write(0, "5")
  for _ in 0..3 { _ = recording.look() }
  expect recording.look() == (1, true)
  recording.finish()
  expect recording.data_end() == 5
}

test "a write into an old recording counts if it comes just after the position was read" {
  var recording = open_day("fishSTALE", [(70, writing, 4)])
  Disk.time += 1_000_000_000
  with Machine = WritingMachine { day: io.open_to_write("day") } { _ = recording.look() }
  recording.finish()
  expect recording.data_end() == 9
}

test "a long silence after the writer isn't reserved space if the file ends in data" {
  var recording = open_day("fish", [(70, writing, 4)])
  io.open_to_write("day").write_at(4 + block_size, "eel")
  _ = recording.look()
  recording.finish()
  expect recording.data_end() == 7 + block_size
}

test "the data's end counts the furthest writer" {
  var recording = open_day("fish..eelSTALE", [(70, writing, 4), (71, writing, 9)])
  _ = recording.look()
  close(71, 3)
  recording.finish()
  expect recording.data_end() == 9
}

test "reserved space isn't searched if nothing was written after the writer was seen" {
  var recording = open_day("fish" + "\0".repeat(2 * block_size), [(70, writing, 4)])
  _ = recording.look()
  recording.finish()
  expect recording.find_data_end(() => panic("one read is enough")) == 4
}

test "the data's end isn't guessed if the file has been cut short since the last sample" {
  recording = open_day("fish", [])
  io.open_to_write("day").resize(2)
  expect recording.data_end() fails io.Error { reason: :changed, .. }
}

type Count = Int where 1 <= it <= 6
type Step = sound(Count) | silence(Count) | reserve(Count) | update_header | sample

test "whenever the samples fall, the data ends after the last sound" (steps: List<Step>) {
  var recording = open_day("H", [(70, writing, 1)]), recorded: Size = 1, last_sound = 1
  for step in steps {
    match step {
      :sound(count) | :silence(count) => {
        write(recorded, (if step is :sound(_) { "7" } else { "\0" }).repeat(count))
        recorded += count
        if step is :sound(_) { last_sound = recorded }
      }
      :reserve(count) => {
        file = io.open_to_write("day")
        file.resize(file.size() + count)
      }
      :update_header => write(0, "H")
      :sample => _ = recording.look()
    }
  }

  recording.finish()
  expect recording.data_end() == last_sound
}

// How a recorder shows at a sample: by its position, only to the kernel, or not at all.
type Showing = located | hidden | closed
type Act = record(Count) | reserve(Count) | fill_with_zeros(Count) | show(Showing)

test "whatever the file held before, the reader is only let into what has been recorded since" (
  old_size: Count,
  is_emptied: Bool,
  acts: List<Act>,
) {
  var recording = open_day("Y".repeat(3 * old_size), []), nobody = Family(none)
  var governor = Governor(min_gap: 0, settle: 1h), recorded: Size = 0, position: Size = 0
  _ = governor.observe(Sample { elapsed: 0s, file: recording.sample(edit nobody), cursors: [] })
  if is_emptied { io.open_to_write("day").resize(0) }
  for act in acts {
    Disk.time += 1_000_000_000
    match act {
      :record(count) => {
        io.open_to_write("day").write_at(recorded, "T".repeat(count))
        recorded += count
        position = recorded
      }
      :reserve(count) => {
        file = io.open_to_write("day")
        file.resize(file.size() + 3 * count)
      }
      :fill_with_zeros(count) => {
        io.open_to_write("day").write_at(recorded, "\0".repeat(count))
        position = recorded + count
      }
      :show(showing) => {
        if showing is :located { open(70, 3, "day", writing, position) } else { close(70, 3) }
        _held = if showing is :closed { io.open("day") } else { io.open_to_write("day") }
        _ = tasks.sleep(1s)
        file = recording.sample(edit nobody)
        _ = governor.observe(Sample { elapsed: 0s, file, cursors: [] })
        if governor.may_run() { expect file.available <= recorded }

        // Nor is it kept out of what's known to be recorded.
        if showing is :located and 0 < recorded == position { expect governor.may_run() }
      }
    }
  }
}

// Why the kernel can't say whether a recorder has the file open.
type Obstacle = reader_can_write | has_no_name
type Hold = descriptor | mapping | nothing
type Samples = Int where 0 <= it <= 30
data Turn { writes: Bool, hold: Hold, samples: Samples }
type Turns = List<Turn> where it.size <= 5

test "whatever hides a recorder from the kernel, the release waits for it, and no more than three seconds" (
  obstacle: Obstacle,
  is_busy: Bool,
  turns: Turns,
) {
  set_time_limit(120s)
  sim.set_max_delay(0ms)  // Each sample takes just 100ms.
  var recording = open_day("fish", []), reader = Family(20)
  var governor = Governor(min_gap: 10, settle: 1s), opened_at: Duration? = none
  day = io.open_to_write("day")
  _ = new_file("other", "")
  for number in 0..(if is_busy { 400 } else { 0 }) { open(60, number, "other", reading, 0) }
  Machine.processes[21] = process(21, 20)
  open(21, 3, "day", if obstacle is :reader_can_write { updating } else { reading }, 1)
  for turn in turns + [Turn { writes: false, hold: :nothing, samples: 30 }] {
    if turn.writes { day.add("eel") }
    io.remove_tree("/proc/70")
    if turn.hold is :descriptor { open(70, 3, "day", appending, 0) }
    if turn.hold is :mapping { map(70, "day", recording.stat, 0o600) }
    opened_at = if turn.hold is :nothing { none } else { governor.elapsed }
    for _ in 0..turn.samples {
      _ = tasks.sleep(100ms)
      if obstacle is :has_no_name { FileInfo.real_path_of.answer_next(:failed(:missing)) }
      file = recording.sample(edit reader, governor.is_finished(), governor.search_time())
      _ = governor.observe(Sample { elapsed: governor.elapsed + 100ms, file, cursors: [] })

      // A recorder that was away for the whole settling time has come back, and has yet to be
      // found.
      if governor.is_finished() and opened_at is some(time) {
        expect governor.inactive_since is some(since) and time - since >= 1s
      }
    }
  }

  expect governor.is_finished()
}

const unit = 64 << 10

type Units = Int where 1 <= it <= 8
type Place = Int where 0 <= it <= 7
type Move = append(Units) | reserve(Units, ends_in_space: Bool) | fill(Place) | sample
type Moves = List<Move> where it.size <= 16

// This recorder's position is always at the end, and it fills what it has reserved before it goes
// on.
test "in whatever order a recorder fills the space behind it, none is available before that" (
  moves: Moves,
) {
  var recording = open_day("H".repeat(unit), [(70, writing, unit)])
  var size: Size = unit, unwritten = List<Size>(), has_reserved = false
  for move in moves + [Move.sample, Move.sample] {
    match move {
      :append(count) if unwritten.is_empty() => {
        write(size, "T".repeat(count * unit))
        size += count * unit
      }
      :reserve(count, ends_in_space) if unwritten.is_empty() => {
        write(size + count * unit - 1, if ends_in_space { " " } else { "\0" })
        for index in 0..count { unwritten.push(size + index * unit) }
        size += count * unit
        has_reserved = true
      }
      :fill(place) if not unwritten.is_empty() =>
        io.open_to_write("day").write_at(unwritten.remove(place % unwritten.size), "T".repeat(unit))
      :sample => {
        available = recording.look().0
        expect available <= (unwritten.first() else size)

        // A recorder that only writes in order isn't waited for.
        if not has_reserved { expect available == size }
      }
      else => {}
    }
  }
}

test "a silence counts once a mebibyte follows it, or the recording is finished" {
  silence = "H".repeat(unit) + "\0".repeat(unit) + "T"
  var recording = open_day(silence, [(70, writing, silence.size)]), nobody = Family(none)
  expect recording.look() == (0, true)
  write(silence.size, "T".repeat((1 << 20) - 1))
  for _ in 0..4 { expect recording.look() == (0, true) }
  is_finished = each(true, false)
  if is_finished { recording.finish() } else { write(recording.stat.size, "T") }
  state = recording.sample(edit nobody, is_released: is_finished)
  expect state.available == state.size
}

test "a header that has yet to be filled in doesn't hold the reader" {
  day = "\0".repeat(64 << 10) + "T".repeat(unit)
  var recording = open_day(day, [(70, writing, day.size)])
  expect recording.look() == (day.size, true)
}

test "a recorder that goes back from its last byte, and records in order, is followed" {
  var recording = open_day("\0".repeat(4 * unit) + " ", [(70, writing, 4 * unit + 1)])
  expect recording.look() == (0, true)
  write(0, "T".repeat(2 * unit))
  expect recording.look() == (2 * unit, true)
}
