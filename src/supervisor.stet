// The loop that takes samples, and does what the governor decides.
import error
import io
import tasks
import time
import ./governor { Event, Governor, Sample, Verdict }
import ./reader { Reader }
import ./recording { Recording }
import ./report { Outcome }

const status_interval = 1m

pub data Settings { min_gap: Size, interval: Duration, settle: Duration }

type Supervisor {
  recording: Recording,
  governor: Governor,
  reader: Reader = Reader(),
  started_at: MonotonicTime,
  next_status: Duration = 0s,
}

// Runs `command` behind the writers of the file at `path`, until it exits.
pub fn run(path: Path, command: Command, settings: Settings) -> Outcome {
  var supervisor = Supervisor {
    recording: Recording.open(path),
    governor: Governor(settings.min_gap, settings.settle),
    started_at: Clock.monotonic(),
  }

  loop {
    supervisor.step(path, command)
    if supervisor.governor.verdict is some(verdict) { return supervisor.conclude(verdict) }
    _ = tasks.sleep(settings.interval)
  }
}

fn Supervisor.step(edit self, path: Path, command: Command) {
  events = @governor.observe(@sample())

  // The reader is paused before anything is logged, since writing the log may take a while.
  if @governor.verdict is none {
    if @governor.may_run() { @reader.resume() } else { @reader.pause() }
  }

  for event in events { @log_event(event) }
  if @governor.elapsed >= @next_status {
    log(report.status(@governor))
    @next_status = @governor.elapsed + status_interval
  }

  if @governor.may_run() and not @reader.has_started() { @start_reader(path, command) }
}

// The order matters, as Sample explains.
fn Supervisor.sample(edit self) -> Sample {
  file = @recording.sample(edit @reader.family)
  cursors = @reader.cursors(@recording.stat)
  has_exited = @reader.has_exited()
  Sample { elapsed: Clock.monotonic() - @started_at, file, cursors, has_exited }
}

fn Supervisor.start_reader(edit self, path: Path, command: Command) {
  // The reader probably opens the file by that name, and nothing would guard it in another file.
  if not @recording.is_at(path) {
    fail error.other("{path.display()} was moved or replaced before the reader could start")
  }

  log("starting the reader")
  @reader.start(command)
}

fn Supervisor.log_event(self, event: Event) {
  log(report.event(event, @governor))
  if event is :finished and @recording.ends_in_zeros() {
    log("the file ends in zeros, which may be reserved space that was never written")
  }
}

fn Supervisor.conclude(self, verdict: Verdict) -> Outcome {
  ending = @reader.wait()
  outcome = report.outcome(verdict, ending)
  log(report.ending(ending, @reader.pauses))
  log(report.time_gained(@governor.time_gained, outcome))
  log(outcome.summary)
  outcome
}

fn log(message: Str) {
  io.print_error("{time.format_ms(Clock.now())} keep-behind: {message}")
}
