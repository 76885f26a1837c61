import exec { FakeExec, FakeStreams, Scripts }
import system { FakeDisk }
import unix { FakeProcess }

with Fs, Disk, FileInfo, FileControl = FakeDisk.new(), Process = FakeProcess.new()
with Exec, Scripts = FakeExec.new(), Net = FakeStreams.new()

test "output that fills the memory isn't taken to be whole" {
  io.make_folders("/dev/shm")
  spool = Spool(appends: false)
  spool.file.add("fish")
  expect spool.has_overflowed(3) and not spool.has_overflowed(4)
  Disk.free_space.answer_next(:ok(0))
  expect spool.has_overflowed(4)
}
