// Writes the log on a thread of its own. A write can wait for any time, as after Ctrl-S, at a full
// pipe or on a disk that hangs, and the samples have to go on meanwhile.
import cores
import exec
import net
import printf
import tasks { Notify }
import time
import unix { Process, Stderr, Terminal }

const retry_interval = 100ms

// The lines that have yet to be written, oldest first.
pub type Lines { waiting: Deque<Text> = Deque(), is_open: Bool = true, notify: Notify }

pub fn Lines.new() -> Lines { Lines { notify: Notify() } }

fn Lines.add(edit self, take line: Text) {
  @waiting.push_back(line)
  @notify.wake_all()
}

fn Lines.first(self) -> Text? { copy @waiting.first() }

fn Lines.remove_first(edit self) {
  _ = @waiting.pop_front()
  @notify.wake_all()
}

fn Lines.close(edit self) {
  @is_open = false
  @notify.wake_all()
}

fn Lines.is_closed(self) -> Bool { not @is_open }

fn Lines.changes(self) -> Notify { @notify }

pub locked port Backlog = Lines { add, first, remove_first, close, is_closed, changes }

// Runs `body`, which may log. It doesn't return or fail until every line has been written.
pub inline fn write_during<R, E>(body: concurrent fn() -> R fails E) -> R {
  (_, answer) = tasks.all(write_on_second_core, () => {
    answer = body()
    Backlog.close()
    answer
  })

  answer
}

// Core 0 is the thread that takes the samples.
fn write_on_second_core() {
  cores.each(2, core => {
    if core == 1 { write_lines() }
  })
}

pub fn log(message: Str) {
  Backlog.add(
    "{time.format_ms(Clock.now())} keep-behind: {printf.replace_control_chars(message)}\n"
  )
}

// Waits until the lines so far have been written, but for no longer than `limit`.
pub fn flush(limit: Duration) {
  _ = Backlog.changes().wait_until(limit, () => Backlog.first() is none)
}

// A line that can't be written, as on a full disk, is tried again until the body has ended. If the
// body fails, the waits here are canceled, and the lines that are left are still written.
fn write_lines() {
  terminal = own_terminal()
  loop {
    _ = Backlog.changes().wait_until(() => Backlog.first() is not none or Backlog.is_closed())
    line = Backlog.first() else return
    is_last_try = Backlog.is_closed() or tasks.is_canceled()
    must_wait = not is_last_try and terminal is some(stream) and is_stopped_by_writing(stream)
    if not must_wait and (Stderr.write(line) is :done or is_last_try) {
      Backlog.remove_first()
    } else {
      _ = Backlog.changes().wait_until(retry_interval, () => Backlog.is_closed())
    }
  }
}

fn own_terminal() -> net.ConnId? {
  if Terminal.is_terminal(:error) and Exec.standard_stream(:error) is :ok(stream) {
    stream
  } else {
    none
  }
}

// After `stty tostop`, a background job that writes to its terminal is stopped, with all its
// threads.
fn is_stopped_by_writing(terminal: net.ConnId) -> Bool {
  Exec.modes(terminal) is :ok(modes)
    and modes.has(:tostop)
    and Exec.foreground(terminal) is :ok(group)
    and group != Process.identity().process_group
}
