// Records the file `day` on a fake disk, and takes samples of it.
import io
import system { FakeDisk }
import tasks
import unix { Machine }
import ./fake_proc { close, new_file, open, writing }
import ./family { Family }
import ./recording { Recording }

with Fs, Disk, FileInfo, FileControl = FakeDisk.new()

// The fake kernel doesn't know of the descriptors in the fake /proc, so it says that there's no
// writer unless a test gives it another answer.
pub fn open_day(contents: Str, descriptors: [(Int, Str, Int)]) -> Recording {
  _ = new_file("day", contents)
  io.make_folders("/proc")
  for (pid, flags, position) in descriptors { open(pid, 3, "day", flags, position) }
  Recording.open("day")
}

// Returns what's available a second later, and whether the file is active. The reader's keeper has
// pid 20.
pub fn look(edit recording: Recording) -> (Int, Bool) {
  _ = tasks.sleep(1s)
  var reader = Family(20)
  state = recording.sample(edit reader)
  (state.available, state.is_active)
}

// The recorder, which has pid 70, writes here and leaves its position just after.
pub fn write(at: Size, bytes: Str) {
  Disk.time += 1_000_000_000
  io.open_to_write("day").write_at(at, bytes)
  open(70, 3, "day", writing, at + bytes.size)
}

pub fn finish(edit recording: Recording) {
  close(70, 3)
  while look(edit recording).1 {}
}

// A sample asks the machine about a writer just after it has read that writer's position. This
// machine has the recorder write at that moment.
pub data WritingMachine { day: io.File }

pub WritingMachine is Machine {
  forward memory, system, stay_awake

  fn process(self, _pid: Int) -> Machine.process {
    @day.write_at(4, "eel") catch e { panic("{e}") }
    :failed(:denied)
  }
}
