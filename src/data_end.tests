import system { FakeDisk }
import unix { FakeMachine, FakeProcess, Machine }
import ./fake_day { WritingMachine, finish, look, open_day, write }
import ./fake_proc { close, open, writing }
import ./probe { suspicious_zeros }
import ./recording { Recording }

with Fs, Disk, FileInfo, FileControl = FakeDisk.new(),
  Process = FakeProcess.new(),
  Machine = FakeMachine.new()

fn end_of(recording: Recording) -> Size {
  recording.find_data_end(() => {})
}

test "the data's end is found behind any amount of reserved space" {
  zeros = each(0, 1, block_size - 1, block_size, 2 * block_size + 1)
  contents = each("", "fish")
  expect end_of(open_day(contents + "\0".repeat(zeros), [])) == contents.size
}

test "the data's end counts a write that was under way at the last sample" {
  var recording = open_day("fish", [(70, writing, 4)])
  io.open_to_write("day").add("eel")
  expect look(edit recording) == (4, true)
  finish(edit recording)
  expect end_of(recording) == 7
}

test "the data's end counts a write into reserved zeros that was under way at the last sample" {
  var recording = open_day("fish" + "\0".repeat(2 * suspicious_zeros), [(70, writing, 4)])
  io.open_to_write("day").write_at(4, "eel")
  _ = look(edit recording)
  finish(edit recording)
  expect end_of(recording) == 7
}

test "an old recording in the reserved space isn't data, unless it may have been written over" {
  var recording = open_day("fishSTALE", [(70, writing, 4)])
  _ = look(edit recording)
  write(4, "eel")
  is_seen = each(true, false)
  if is_seen { _ = look(edit recording) }
  finish(edit recording)
  expect end_of(recording) == if is_seen { 7 } else { 9 }
}

test "a write into an old recording counts if it starts after the writer was seen" {
  var recording = open_day("fishSTALE", [(70, writing, 4)])
  _ = look(edit recording)
  write(4, "trout")
  open(70, 3, "day", writing, 4)
  _ = look(edit recording)
  finish(edit recording)
  expect end_of(recording) == 9
}

test "data that was available isn't taken for reserved space after an update of the header" {
  var recording = open_day("4fish", [])
  expect look(edit recording) == (5, false)
  write(0, "5")
  for _ in 0..3 { _ = look(edit recording) }
  expect look(edit recording) == (1, true)
  finish(edit recording)
  expect end_of(recording) == 5
}

test "a write into an old recording counts if it comes just after the position was read" {
  var recording = open_day("fishSTALE", [(70, writing, 4)])
  Disk.time += 1_000_000_000
  with Machine = WritingMachine { day: io.open_to_write("day") } { _ = look(edit recording) }
  finish(edit recording)
  expect end_of(recording) == 9
}

test "a long silence after the writer isn't reserved space if the file ends in data" {
  var recording = open_day("fish", [(70, writing, 4)])
  io.open_to_write("day").write_at(4 + block_size, "eel")
  _ = look(edit recording)
  finish(edit recording)
  expect end_of(recording) == 7 + block_size
}

test "the data's end counts the furthest writer" {
  var recording = open_day("fish..eelSTALE", [(70, writing, 4), (71, writing, 9)])
  _ = look(edit recording)
  close(71, 3)
  finish(edit recording)
  expect end_of(recording) == 9
}

test "reserved space isn't searched if nothing was written after the writer was seen" {
  var recording = open_day("fish" + "\0".repeat(2 * block_size), [(70, writing, 4)])
  _ = look(edit recording)
  finish(edit recording)
  expect recording.find_data_end(() => panic("one read is enough")) == 4
}

test "the data's end isn't guessed if the file has been cut short since the last sample" {
  recording = open_day("fish", [])
  io.open_to_write("day").resize(2)
  expect end_of(recording) fails io.Error { reason: :changed, .. }
}

type Count = Int where 1 <= it <= 6
type Step = sound(Count) | silence(Count) | reserve(Count) | update_header | sample

test "whenever the samples fall, the data ends after the last sound" (steps: List<Step>) {
  var recording = open_day("H", [(70, writing, 1)]), recorded: Size = 1, last_sound = 1
  for step in steps {
    match step {
      :sound(count) | :silence(count) => {
        write(recorded, (if step is :sound(_) { "7" } else { "\0" }).repeat(count))
        recorded += count
        if step is :sound(_) { last_sound = recorded }
      }
      :reserve(count) => {
        file = io.open_to_write("day")
        file.resize(file.size() + count)
      }
      :update_header => write(0, "H")
      :sample => _ = look(edit recording)
    }
  }

  finish(edit recording)
  expect end_of(recording) == last_sound
}
