// Carries the streams that the reader doesn't get straight from the governor. That's only done
// while the governor waits, so that no sample is late because of it.
import error
import tasks
import ./output { Output }

pub data Streams { output: Output }

// With no `hold`, the reader has the governor's own streams.
pub fn Streams.new(hold: Size?) -> Streams { Streams { output: Output(hold) } }

pub inline fn Streams.carry_during<R: Owned>(edit self, wait: concurrent fn() -> R) -> R {
  if @output.pipe is none { wait() } else { tasks.race(() => @carry(), wait).1 }
}

// Goes on until it's canceled.
fn Streams.carry(edit self) {
  loop {
    _ = @output.collect()
    if Net.wait_for_any([@output.pipe].filter_map(pipe => pipe), []) is not :ready(_) { return }

    // A reader that prints without a break would never make it wait.
    if tasks.sleep(0s) is not :woke { return }
  }
}

pub fn Streams.check(self) {
  claim fails == @output.has_failed

  if @output.has_failed { fail error.other("the reader's output can't be read") }
}
