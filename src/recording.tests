import io
import system { FakeDisk }
import tasks
import unix { FakeMachine, FakeProcess, Machine }
import ./fake_day { WritingMachine, finish, look, open_day, write }
import ./fake_proc { close, open, reading, updating, writing }
import ./governor { Governor, Sample }

with Fs, Disk, FileInfo, FileControl = FakeDisk.new(),
  Process = FakeProcess.new(),
  Machine = FakeMachine.new()

test "the data ends at the slowest writer, and readers don't count" {
  var recording = open_day("fishSTALE", [(70, writing, 4), (71, updating, 6), (72, reading, 1)])
  expect look(edit recording) == (4, true)
  close(70, 3)
  expect look(edit recording) == (6, true)
  close(71, 3)
  expect look(edit recording) == (6, false)
}

test "a file that was written between two samples is active" {
  var recording = open_day("fish", [])
  expect look(edit recording) == (4, false)
  io.open_to_write("day").add("eel")
  expect look(edit recording) == (7, true)
  expect look(edit recording) == (7, false)
}

test "a file that grows during a sample isn't taken to have reserved space" {
  var recording = open_day("fish", [(70, writing, 4)])
  with Machine = WritingMachine { day: io.open_to_write("day") } {
    expect look(edit recording) == (4, true)
  }

  close(70, 3)
  expect look(edit recording) == (7, true)
}

test "a block of zeros at the end is noticed, and a few aren't" {
  zeros = each(4095, 4096)
  expect open_day("fish" + "\0".repeat(zeros), []).ends_in_zeros() == (zeros == 4096)
}

type Count = Int where 1 <= it <= 6

// How a recorder shows at a sample: by its position, only to the kernel, or not at all.
type Showing = located | hidden | closed
type Act = record(Count) | reserve(Count) | fill_with_zeros(Count) | show(Showing)

test "whatever the file held before, the reader is only let into what has been recorded since" (
  old_size: Count,
  is_emptied: Bool,
  acts: List<Act>,
) {
  var recording = open_day("Y".repeat(3 * old_size), []), nobody = Family(none)
  var governor = Governor(min_gap: 0, settle: 1h), recorded: Size = 0, position: Size = 0
  _ = governor.observe(Sample { elapsed: 0s, file: recording.sample(edit nobody), cursors: [] })
  if is_emptied { io.open_to_write("day").resize(0) }
  for act in acts {
    Disk.time += 1_000_000_000
    match act {
      :record(count) => {
        io.open_to_write("day").write_at(recorded, "T".repeat(count))
        recorded += count
        position = recorded
      }
      :reserve(count) => {
        file = io.open_to_write("day")
        file.resize(file.size() + 3 * count)
      }
      :fill_with_zeros(count) => {
        io.open_to_write("day").write_at(recorded, "\0".repeat(count))
        position = recorded + count
      }
      :show(showing) => {
        if showing is :located { open(70, 3, "day", writing, position) } else { close(70, 3) }
        _held = if showing is :closed { io.open("day") } else { io.open_to_write("day") }
        _ = tasks.sleep(1s)
        file = recording.sample(edit nobody)
        _ = governor.observe(Sample { elapsed: 0s, file, cursors: [] })
        if governor.may_run() { expect file.available <= recorded }

        // Nor is it kept out of what's known to be recorded.
        if showing is :located and 0 < recorded == position { expect governor.may_run() }
      }
    }
  }
}

const unit = 64 << 10

type Units = Int where 1 <= it <= 8
type Place = Int where 0 <= it <= 7
type Move = append(Units) | reserve(Units, ends_in_space: Bool) | fill(Place) | sample
type Moves = List<Move> where it.size <= 16

// This recorder's position is always at the end, and it fills what it has reserved before it goes
// on.
test "in whatever order a recorder fills the space behind it, none is available before that" (
  moves: Moves,
) {
  var recording = open_day("H".repeat(unit), [(70, writing, unit)])
  var size: Size = unit, unwritten = List<Size>(), has_reserved = false
  for move in moves + [Move.sample, Move.sample] {
    match move {
      :append(count) if unwritten.is_empty() => {
        write(size, "T".repeat(count * unit))
        size += count * unit
      }
      :reserve(count, ends_in_space) if unwritten.is_empty() => {
        write(size + count * unit - 1, if ends_in_space { " " } else { "\0" })
        for index in 0..count { unwritten.push(size + index * unit) }
        size += count * unit
        has_reserved = true
      }
      :fill(place) if not unwritten.is_empty() =>
        io.open_to_write("day").write_at(unwritten.remove(place % unwritten.size), "T".repeat(unit))
      :sample => {
        available = look(edit recording).0
        expect available <= (unwritten.first() else size)

        // A recorder that only writes in order isn't waited for.
        if not has_reserved { expect available == size }
      }
      else => {}
    }
  }
}

test "a silence counts once a mebibyte follows it, or the recording is finished" {
  silence = "H".repeat(unit) + "\0".repeat(unit) + "T"
  var recording = open_day(silence, [(70, writing, silence.size)]), nobody = Family(none)
  expect look(edit recording) == (0, true)
  write(silence.size, "T".repeat((1 << 20) - 1))
  for _ in 0..4 { expect look(edit recording) == (0, true) }
  is_finished = each(true, false)
  if is_finished { finish(edit recording) } else { write(recording.stat.size, "T") }
  state = recording.sample(edit nobody, is_released: is_finished)
  expect state.available == state.size
}

test "a header that has yet to be filled in doesn't hold the reader" {
  day = "\0".repeat(64 << 10) + "T".repeat(unit)
  var recording = open_day(day, [(70, writing, day.size)])
  expect look(edit recording) == (day.size, true)
}

test "a recorder that goes back from its last byte, and records in order, is followed" {
  var recording = open_day("\0".repeat(4 * unit) + " ", [(70, writing, 4 * unit + 1)])
  expect look(edit recording) == (0, true)
  write(0, "T".repeat(2 * unit))
  expect look(edit recording) == (2 * unit, true)
}
