// Starts, pauses and resumes the reader.
import error
import exec
import system { Stat }
import tasks
import unix { ProcessControl, SignalKind, Terminal }
import ./family { Family, Member }
import ./pace { Cursor }
import ./proc
import ./streams { Streams }

// The longest that a pause waits for parents to stop, before it stops their children anyway.
const halting_time = 1s

pub type Ending = exited(Int) | killed(Int)

// Dropping a Reader kills all of its processes, and so does the governor's death.
pub type Reader {
  child: exec.Child? = none,
  pub family: Family = Family(none),
  pub readonly is_paused: Bool = false,
  pub readonly pauses: Int = 0,
  // The members that have had their first SIGCONT from `resume_stragglers`.
  greeted: Set<Member> = Set(),
}

pub fn Reader.new() -> Reader { Reader {} }

pub fn Reader.has_started(self) -> Bool { @child is not none }

pub fn Reader.has_exited(self) -> Bool { @child is some(child) and Exec.has_ended(child) }

// The members can outlive the runtime's process that keeps them, if someone kills that.
pub fn Reader.is_gone(edit self) -> Bool {
  claim if succeeds and result and @has_started() {
    Exec.has_ended returned true and proc.is_alive never returned true
  }

  if @has_started() and not @has_exited() { return false }
  not @family.members().any(member => proc.is_alive(member.pid))
}

pub fn Reader.start(edit self, command: Command, edit streams: Streams) {
  claim if succeeds { @has_started() }
  claim Reader.pause never called and Reader.resume never called
  claim streams.output.hold() == (old streams).output.hold()

  // It gets the governor's own streams, apart from a terminal's input, and what a second run calls
  // for. No file is opened for it here.
  claim before exec.start(_, given) {
    given.error is :inherit and match (old streams).output.sink {
      :own => given.output is :inherit
      :pipe(_) => given.output is :pipe
      :spool(_) => given.output is :conn(_)
    }
  }

  claim before exec.start(_, given) {
    any Terminal.is_terminal(stream) returned is_terminal {
      stream == :input
        and if is_terminal {
          given.input is :discard
        } else {
          match (old streams).input.source {
            :own => given.input is :inherit
            :file(_) => if (old streams).input.is_second_run {
              given.input is :conn(_)
            } else {
              given.input is :inherit
            }
            :stream(_) => given.input is :pipe
          }
        }
    }
  }

  options = exec.Start {
    // Outside the terminal's process group, reading from it would stop the reader for good.
    input: if Terminal.is_terminal(:input) { :discard } else { streams.input.for_reader() },
    output: streams.output.for_reader(),
    error: :inherit,
    passes_inherited_fds: true,
    // The reader hasn't exited until all that it started has.
    group: :tree(forever),
  }

  strangers = Set.of(proc.pids())
  child = match exec.start(command, options) {
    :started(started) => started
    :not_runnable => fail error.other("the reader isn't a program, or lacks a #! line")
    :failed(reason) => fail error.other("the reader didn't start: {reason}")
  }

  streams.connect(child)
  @child = child

  // The governor may have other children, if a shell started them and then turned into it.
  keeper = proc.pids()
    .first_where(pid => not strangers.has(pid) and family.parent_of(pid) == Process.pid())
  @family = Family(keeper, strangers)
  _ = @family.members()
}

pub fn Reader.cursors(edit self, file: Stat) -> List<Cursor> {
  // Every descriptor that can read is followed, and no other.
  claim if succeeds {
    last Family.openings returned openings
      and result == openings
        .filter(each => each.reads)
        .map(each => Cursor { descriptor: each.descriptor, position: each.position })
  }

  readable = @family.openings(file).filter(opening => opening.reads)
  readable.map(opening => Cursor { descriptor: opening.descriptor, position: opening.position })
}

// Call this at each sample, even if the reader is paused already, since someone else may have
// resumed it, or it may have started a process just as it was paused.
//
// A parent that found its child stopped might take that for the child's end, as a shell with job
// control does. So parents are paused first and resumed last, and the group comes after them all.
pub fn Reader.pause(edit self) {
  claim if succeeds and @has_started() { @is_paused and has_signaled_all(:stop) }
  claim after Reader.signal_group returned _ { ProcessControl.signal_exact never called }

  // No other signal is sent.
  claim Exec.signal never called
  claim before ProcessControl.signal_group(_, sent) { sent == :stop }
  claim before ProcessControl.signal_exact(_, _, sent) { sent == :stop }

  if not @has_started() { return }
  if not @is_paused { @pauses += 1 }
  @is_paused = true

  // Those that are known can't wait for a search, and may start others meanwhile.
  deadline = Clock.monotonic() + halting_time
  pause_in_order(@family.latest, deadline)
  pause_in_order(@family.members(), deadline)
  @signal_group(:stop)
}

pub fn Reader.resume(edit self) {
  claim if succeeds and old @is_paused { has_signaled_all(:cont) }
  claim after Reader.signal_group returned _ { ProcessControl.signal_exact never called }

  // No other signal is sent.
  claim Exec.signal never called
  claim before ProcessControl.signal_group(_, sent) { sent == :cont }
  claim before ProcessControl.signal_exact(_, _, sent) { sent == :cont }

  // If it fails, it's still known to be needed.
  claim @is_paused == fails

  if not @is_paused { return }
  members = @family.members()
  for member in reverse members { send(member, :cont) }
  @signal_group(:cont)
  @is_paused = false
}

// The signal has gone to each member that was found, and to the group. A member that this user may
// not signal was never passed over.
spec fn has_signaled_all(kind: SignalKind) -> Bool {
  Family.members returned _
    and (after Family.members returned members {
      every member in members {
        ProcessControl.signal_exact(member.pid, member.start_time, kind) called
      }
    })
    and Reader.signal_group(kind: kind) returned _
    and ProcessControl.signal_exact never returned :failed(:denied)
}

// Resumes the members that a pause may have left stopped even after it's over:
// - If a whole pause falls within one fork, Linux passes the group's SIGSTOP on to the child, but
//   not its SIGCONT. That child is born stopped, so each member gets a SIGCONT once it has been
//   found.
// - A wrapper such as script(1) stops itself when it hears that its child was stopped, which is
//   only once it has been resumed.
// Any other that's stopped is left so, since a second governor may be holding it.
pub fn Reader.resume_stragglers(edit self) {
  claim if succeeds {
    last Family.stopped_parents returned wrappers and every member in @family.latest {
      ((old @greeted).has(member) and not wrappers.has(member))
        or ProcessControl.signal_exact(member.pid, member.start_time, :cont) called
    }
  }

  claim if succeeds { @greeted == Set.of(@family.latest) }
  claim before ProcessControl.signal_exact(_, _, sent) { sent == :cont }

  stopped_parents = @family.stopped_parents()
  for member in @family.latest {
    if @greeted.has(member) and not stopped_parents.has(member) { continue }
    answer = ProcessControl.signal_exact(member.pid, member.start_time, :cont)

    // One that has become another user's, as under sudo, has been running.
    if answer is :failed(reason) and reason is not :denied { check_has_gone(reason) }
  }

  @greeted = Set.of(@family.latest)
}

// This can't miss a new process, unless it has left the group, as `timeout` does.
fn Reader.signal_group(self, kind: SignalKind) {
  claim if succeeds and @has_started() {
    any Exec.pid returned group {
      group <= 1 or ProcessControl.signal_group(group, kind) called
    }
  }

  child = @child else return
  group = Exec.pid(child)
  if group <= 1 { return }

  // Exec.signal only asks the keeper to send it, so it could arrive after later ones to the
  // members. A member that can't be signaled has been reported already.
  if ProcessControl.signal_group(group, kind) is :failed(reason) and reason is not :denied {
    check_has_gone(reason)
  }
}

// A parent that's waiting for news would still get it if it were slow to stop.
fn pause_in_order(members: [Member], deadline: MonotonicTime) {
  claim if succeeds {
    every member in members {
      ProcessControl.signal_exact(member.pid, member.start_time, :stop) called
    }
  }

  claim if succeeds { ProcessControl.signal_exact never returned :failed(:denied) }

  var unconfirmed = Map<Int, Member>()
  for member in members {
    if unconfirmed.swap_remove(member.parent) is some(parent) {
      while not proc.has_halted(parent.pid) and Clock.monotonic() < deadline {
        _ = tasks.sleep(50us)
        send(parent, :stop)  // Someone may have resumed it, as a governor around this one would.
      }
    }

    send(member, :stop)
    unconfirmed[member.pid] = member
  }
}

fn send(member: Member, kind: SignalKind) {
  if ProcessControl.signal_exact(member.pid, member.start_time, kind) is :failed(reason) {
    check_has_gone(reason)
  }
}

fn check_has_gone(reason: system.FsError) {
  if reason is not :missing | :closed { fail error.other("the reader can't be signaled: {reason}") }
}

pub fn Reader.wait(self) -> Ending {
  claim (result == :exited(0)) == (exec.wait_for_end returned :exited(0))

  child = @child else panic("only a reader that has exited is waited for")
  match exec.wait_for_end(child) {
    :exited(code) => :exited(code)
    :killed(signal) => :killed(signal)
    :gone | :timed_out => panic("the reader is waited for once, and nothing cancels that")
  }
}

// Sends SIGTERM, and doesn't wait. The runtime passes it on to the members that have left the
// group, and a second one could spoil their cleanup.
pub fn Reader.terminate(self) {
  claim if @has_started() { Exec.signal(kind: :term, group: true) called }

  // If it fails, whatever is left is still killed in the end.
  if @child is some(child) { _ = Exec.signal(child, :term, true) }
}

pub fn Reader.kill(edit self) {
  claim if succeeds and @has_started() { Exec.signal(kind: :kill, group: true) called }
  claim if succeeds {
    last Family.members returned members and every member in members {
      ProcessControl.signal_exact(member.pid, member.start_time, :kill) called
    }
  }

  if @child is some(child) and Exec.signal(child, :kill, true) is :failed(reason) {
    check_has_gone(reason)
  }

  for member in @family.members() { send(member, :kill) }
}

// Ends the reader before its time. It has `grace` to clean up, between SIGTERM and SIGKILL, and can
// only do that once it's resumed.
pub fn Reader.shut_down(edit self, grace: Duration, edit streams: Streams) {
  claim before exec.stop(_, _, _) { Reader.resume called }
  claim if @has_started() { Exec.signal(kind: :kill, group: true) called }

  @resume() catch _ {}  // It's killed in the end, even if it stays paused.
  if @child is some(child) {
    _ = streams.carry_during(() => exec.stop(child, :term, grace))
  }
}
