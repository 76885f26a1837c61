// Finds the reader's processes: the command, and all that it has started.
import system { Stat }
import unix { Machine, Process }
import ./proc { Opening }

// The start time tells a process from a later one that has its pid. The parent is the one that it
// had when it was found.
pub data Member { pid: Int, start_time: Int, parent: Int } where pid > 1

pub type Family {
  // The runtime's process that starts the command and adopts its orphans. The members are its
  // descendants. It's none until the reader has started.
  keeper: Int? = none,
  // The processes seen so far, with none for those that aren't members. Each follows its parent.
  seen: Map<Int, Member?> = Map(),
  // What `members` last found.
  pub readonly latest: List<Member> = [],
}

// `strangers` are the processes that were there before the keeper. Looking into them all would be
// slow, and the reader is running meanwhile.
pub fn Family.new(keeper: Int?, strangers: Set<Int> = Set()) -> Family {
  var family = Family { keeper }
  for pid in strangers { family.seen[pid] = none }
  family
}

pub fn Family.has(edit self, pid: Int) -> Bool { @look_up(pid) is not none }

// A parent always comes before its children.
pub fn Family.members(edit self) -> List<Member> {
  claim if succeeds { @latest == result }

  pids = if @keeper is none { [] } else { proc.pids() }
  alive = Set.of(pids)
  @seen.retain((pid, _) => alive.has(pid))

  for pid in pids { _ = @look_up(pid) }
  members = @seen.filter_map((_, member) => member)
  @latest = members
  members
}

pub fn Family.openings(edit self, file: Stat) -> List<Opening> {
  var openings = List<Opening>()
  for member in @members() { openings.append(proc.openings(member.pid, file)) }

  openings
}

// Says whether a member has the file open for writing, by a descriptor or by a mapping.
pub fn Family.can_write(edit self, file: Stat) -> Bool {
  @openings(file).any(opening => opening.writes)
    or @latest.any(member => proc.keeps_open_by_mapping(member.pid, file))
}

// Returns those of the latest members that are stopped, though they have a child that isn't.
pub fn Family.stopped_parents(self) -> List<Member> {
  var stopped = List<Member>(), parents = Set<Int>()
  for member in @latest {
    status = proc.status(member.pid) else continue
    if status.is_stopped { stopped.push(member) } else { parents.add(status.parent) }
  }

  stopped.filter(member => parents.has(member.pid))
}

// Says whether a member has been stopped for using the governor's terminal, as one in a background
// process group is. While the reader is paused, a stop that's unexplained is the governor's own.
pub fn Family.waits_for_terminal(edit self, is_paused: Bool) -> Bool {
  terminal = proc.status(Process.pid())?.terminal else 0
  terminal != 0 and @members().any(member => {
    status = proc.status(member.pid) else return false
    status.is_stopped and status.terminal == terminal and match status.stop_signal {
      some(signal) => signal is :ttin | :ttou
      none => not is_paused and (status.is_hidden or proc.has_opened_terminal(member.pid))
    }
  })
}

fn Family.look_up(edit self, pid: Int) -> Member? {
  keeper = try @keeper
  if pid <= 1 { return none }
  if @seen.get(pid) is some(known) { return known }
  :ok(process) = Machine.process(pid) else return none

  is_member = process.parent == keeper or @has(process.parent)

  // If the parent has just exited, the process has a new one, which the next sample will find.
  if not is_member and process.parent > 1 and not @seen.has(process.parent) {
    if parent_of(pid) != process.parent { return none }
  }

  member: Member? = if is_member {
    Member { pid, start_time: try process.start_time, parent: process.parent }
  } else {
    none
  }

  @seen[pid] = member
  member
}

// Returns none if the process has gone or is hidden from this user.
pub fn parent_of(pid: Int) -> Int? {
  if pid > 0 and Machine.process(pid) is :ok(process) { process.parent } else { none }
}
