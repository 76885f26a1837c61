// Carries the streams that the reader doesn't get straight from the governor. That's only done
// while the governor waits, so that no sample is late because of it.
import error
import exec
import tasks
import ./input { Input }
import ./output { Output }

// A reader can print tens of megabytes to a spool in this time.
const spool_interval = 20ms

pub data Streams { input: Input, output: Output }

// With no `hold`, the reader has the governor's own streams.
pub fn Streams.new(hold: Size?) -> Streams {
  claim if hold is none { succeeds and result.input.source is :own }
  claim if succeeds { result.output.hold() == hold }

  limit = hold else return Streams { input: Input(), output: Output() }
  Streams { input: Input.repeatable(), output: Output.holding(limit) }
}

// Call this once the reader has started.
pub fn Streams.connect(edit self, reader: exec.Child) {
  @input.connect(reader)
  @output.connect(reader)
}

// Call this once the first run has gone.
pub fn Streams.start_over(edit self) {
  @input.rewind()
  @output = Output()
}

pub inline fn Streams.carry_during<R: Owned>(edit self, wait: concurrent fn() -> R) -> R {
  if @input.pipe is none and not @output.needs_carrying() { return wait() }
  tasks.race(() => @carry(), wait).1
}

// Goes on until it's canceled.
fn Streams.carry(edit self) {
  loop {
    _ = @output.collect()
    @output.check_spool()
    @input.feed()
    var (to_read, to_write) = @input.awaited()
    if @output.sink is :pipe(some(pipe)) { to_read.push(pipe) }
    _ = tasks.limit_waits(spool_interval, () => Net.wait_for_any(to_read, to_write))

    // This sees the cancel, even if the reader reads or prints without a break.
    if tasks.sleep(0s) is not :woke { return }
  }
}

pub fn Streams.check(self) {
  claim fails == (@input.has_failed or @output.has_failed)

  if @input.has_failed { fail error.other("can't read standard input") }
  if @output.has_failed { fail error.other("the reader's output can't be held") }
}
