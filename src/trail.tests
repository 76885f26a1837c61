import io
import system { FakeDisk }
import unix { FakeMachine, FakeProcess }
import ./fake_proc { new_file }
import ./fake_reader { at }

with Fs, Disk, FileInfo, FileControl = FakeDisk.new(),
  Process = FakeProcess.new(),
  Machine = FakeMachine.new()

const far = 200_000

fn open_day() -> Recording {
  _ = new_file("day", "7".repeat(far + 1))
  io.make_folders("/proc")
  Recording.open("day")
}

fn Trail.see(edit self, recording: Recording, position: Size, is_active: Bool = true) -> Bool {
  @follow(recording, is_active, at(position))
}

fn change(offset: Size) { io.open_to_write("day").write_at(offset, "8") }

test "a change is noticed once, just after the header or just behind the reader" {
  (offset, is_noticed) =
    each((65_535, false), (65_536, true), (far - 4096, true), (far - 1, true), (far, false))
  recording = open_day()
  var trail = Trail()
  for position in [10, 100_000, far] { expect not trail.see(recording, position) }
  change(offset)
  expect trail.see(recording, far) == is_noticed
  expect not trail.see(recording, far)
}

test "a change is noticed even if the reader has moved on or gone back since" {
  recording = open_day()
  var trail = Trail()
  for position in [100_000, 0] { expect not trail.see(recording, position) }
  change(99_999)
  expect trail.see(recording, each(0, far))
}

test "a change that comes just after the file was seen closed is noticed at the next sample" {
  recording = open_day()
  var trail = Trail()
  expect not trail.see(recording, 100_000)
  change(header_size)
  expect not trail.see(recording, far, is_active: false)
  expect trail.see(recording, far)
}

test "what follows the header may change until the reader has passed it" {
  recording = open_day()
  var trail = Trail()
  expect not trail.see(recording, header_size)
  change(header_size)
  expect not trail.see(recording, far)
}
