import system { FakeDisk }
import unix { FakeMachine, FakeProcess }
import ./fake_proc { new_file, process, set_state }

with Process, ProcessControl = FakeProcess.new()
with Fs, Disk, FileInfo, FileControl = FakeDisk.new(), Machine = FakeMachine.new()

const keeper = 20

// Starts a process, and then does what's done at a sample that lets the reader run.
fn Reader.run_on_with(edit self, pid: Int, parent: Int) {
  Machine.processes[pid] = process(pid, parent)
  _ = @cursors(new_file("day", "fish"))
  @resume_stragglers()
}

fn new_reader() -> Reader {
  Machine.processes[keeper] = process(keeper, 1)
  Reader { family: Family(keeper) }
}

fn signaled() -> List<Int> { ProcessControl.signal_exact.calls.map(call => call.args.pid) }

test "each new member is resumed just once, and no stranger is" {
  var reader = new_reader()
  for (pid, parent) in [(21, keeper), (30, 1), (22, 21), (31, 30)] {
    reader.run_on_with(pid, parent)
  }

  expect signaled() == [21, 22]
}

test "a stopped member is resumed again just if it has a child that isn't stopped" {
  parent_state = each("T", "S", "t")
  child_state = each("T", "S", "Z")
  var reader = new_reader()
  reader.run_on_with(21, keeper)
  reader.run_on_with(22, 21)
  set_state(21, keeper, parent_state)
  set_state(22, 21, child_state)
  reader.resume_stragglers()
  expect signaled()
    == if parent_state == "T" and child_state != "T" { [21, 22, 21] } else { [21, 22] }
}

test "a new member that has gone, or is another user's, doesn't end the run" {
  var reader = new_reader()
  ProcessControl.signal_exact.answer_next(:failed(each(:missing, :denied)))
  reader.run_on_with(21, keeper)
  reader.run_on_with(22, keeper)
  expect signaled() == [21, 22]
}

test "a new member that can't be resumed for another reason isn't left stopped in silence" {
  var reader = new_reader()
  ProcessControl.signal_exact.answer_next(:failed(:other))
  expect reader.run_on_with(21, keeper) fails error.Error { .. }
}
