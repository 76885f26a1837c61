import io
import system { FakeDisk }
import unix { FakeMachine, FakeProcess }
import ./fake_proc { new_file, open, process, reading, set_state }

with Process = FakeProcess.new()
with Fs, Disk, FileInfo, FileControl = FakeDisk.new(), Machine = FakeMachine.new()

fn start(processes: [(Int, Int)]) {
  for (pid, parent) in processes { Machine.processes[pid] = process(pid, parent) }
}

fn Family.pids(edit self) -> List<Int> { @members().map(member => member.pid) }

test "the family is the keeper's descendants, and not the governor's other children" {
  start([(1, 0), (10, 1), (11, 10), (12, 11), (20, 10), (21, 20), (15, 21), (22, 20)])
  var family = Family(20), not_started = Family(none)
  expect family.pids() == [21, 15, 22]
  expect not_started.pids() == []
}

test "a pid that's reused by a stranger leaves the family" {
  start([(20, 1), (21, 20)])
  var family = Family(20)
  expect family.pids() == [21]
  io.remove_tree("/proc/21")
  expect family.pids() == []
  start([(21, 1)])
  expect family.pids() == []
}

test "only the members' descriptors are the family's" {
  start([(20, 1), (21, 20), (30, 1)])
  file = new_file("day", "fish")
  for pid in [20, 21, 30] { open(pid, 3, "day", reading, pid) }
  var family = Family(20)
  expect family.openings(file).map(opening => opening.position) == [21]
}

// The governor's terminal is 5.
fn is_waiting(state: Str, terminal: Int, signal: Int, is_hidden: Bool, is_paused: Bool) -> Bool {
  start([(Process.pid(), 1), (20, 1), (21, 20)])
  set_state(Process.pid(), 1, "R", terminal: 5)
  set_state(21, 20, state, terminal, signal, is_hidden)
  var family = Family(20)
  family.waits_for_terminal(is_paused)
}

test is_waiting {
  "T", 5, 21, false, false => true
  "T", 5, 22, false, true  => true
  "T", 5, 19, false, false => false
  "T", 6, 21, false, false => false
  "Z", 5, 21, true, false  => false
  "T", 5, 0, false, false  => false
  "T", 5, 0, true, false   => true
  "T", 5, 0, true, true    => false
}

type Choice = Int where 0 <= it <= 40

test "a parent comes before its children, whatever their pids" (
  births: List<(Choice, Choice, Bool)>,
) {
  start([(20, 1)])
  var family = Family(20), born: List<Int> = [20]
  for (number, parent, is_sampled) in births {
    if born.has(2 + number) { continue }
    start([(2 + number, born[parent % born.size])])
    born.push(2 + number)
    if is_sampled { _ = family.members() }
  }

  members = family.members()
  expect members.size == born.size - 1
  for index, member in members {
    expect member.parent == 20 or members[..index].any(earlier => earlier.pid == member.parent)
  }
}
