// The loop that takes samples, and does what the governor decides.
part interruptions, second_run

import error
import sockets { SignalQueue }
import tasks
import unix { ProcessControl, SignalKind }
import ./family { Family }
import ./governor { Event, FileState, Governor, Sample }
import ./logbook { Backlog, Lines, log }
import ./output { Output }
import ./proc { Opening }
import ./reader { Reader }
import ./recording { Recording }
import ./report { Outcome }
import ./streams { Streams }
import ./trail { Trail }
import ./writers { Lookout }

const status_interval = 1m

// How long the reader's start or its held output may wait for the log, so as to come after its
// lines.
const start_delay = 100ms

// How long a reader that's stopped before its time has to clean up.
const grace = 5s

// A reader that waits for the terminal has to be gone within three seconds. It's found within two
// of these intervals, and then has a shorter time to clean up.
const terminal_interval = 250ms
const terminal_grace = 1s

pub data Settings {
  min_gap: Size,
  max_gap: Size?,
  interval: Duration,
  settle: Duration,
  // How much of the first run's output may be held. With none, there's no second run.
  hold: Size?,
}

data WaitsForTerminal {}

WaitsForTerminal is Shown {
  fn text(self) -> Text {
    "the reader was waiting for the terminal, where it can't ask for anything"
  }
}

// How a run ends, once its reader has started.
data End { outcome: Outcome, interruption: SignalKind? = none }

table Stage    | if_given_up: Outcome {
  first_run    | :cut_short  // Another may follow.
  printing     | :output_lost
  between_runs | :not_rerun
  last_run     | :cut_short  // This is the second, or the only one without --rerun.
}

type Supervisor {
  stage: Stage,
  recording: Recording,
  governor: Governor,
  reader: Reader = Reader(),
  streams: Streams,
  trail: Trail = Trail(),
  // These are as they were before the first run.
  shared_openings: List<Opening>,
  started_at: MonotonicTime,
  next_status: Duration = 0s,
  next_terminal_check: MonotonicTime = MonotonicTime.distant_past(),
}

// Runs `command` behind the writers of the file at `path`, until it exits. It only fails if the
// reader never started.
pub fn run(path: Path, command: Command, settings: Settings) -> Outcome {
  claim before supervise(_, _, given, _) { given == settings }
  claim if succeeds {
    any supervise returned end { result == end.outcome }
  }

  // The runtime only lets the governor live for five seconds once it has asked to end by a signal.
  // So by then, a reader that has started has to be gone and its verdict logged.
  claim before Reader.shut_down(_, _, _) { not Signals.exit_with_signal called }
  claim before log(_) { not Signals.exit_with_signal called }

  sockets.receive_signals(caught_signals, signals => {
    with Backlog = Lines() {
      end = logbook.write_during(() => supervise(path, command, settings, signals)) catch e {
        if e is Interrupted(stop) { Signals.exit_with_signal(stop.signal) }
        fail e
      }

      if end.interruption is some(signal) { Signals.exit_with_signal(signal) }
      end.outcome
    }
  })
}

fn supervise(path: Path, command: Command, settings: Settings, signals: SignalQueue) -> End {
  claim before Supervisor.watch(watcher, _, _, interval, _) {
    interval == settings.interval
      and if Supervisor.start_again called {
        any Supervisor.start_again(starter, _, _, _) returned _ {
          watcher.governor == starter.governor
        }
      } else {
        watcher.governor == Governor(settings.min_gap, settings.settle, settings.max_gap)
      }
  }

  // The result is judged by the governor that saw the reader exit, or else the reader is stopped.
  claim before Supervisor.conclude(judge, _) {
    last Supervisor.watch(watcher, _, _, _, _) returned _ and judge.governor == watcher.governor
  }

  claim if succeeds {
    (last Supervisor.conclude returned outcome and result.outcome == outcome)
      or (result.outcome.exit_code == 3 and Reader.shut_down called)
  }

  // The log ends with the outcome, and the time that the last run has gained.
  claim if succeeds {
    any Supervisor.announce(_, outcome) returned _ { outcome == result.outcome }
  }

  claim before Supervisor.announce(announcer, _) {
    Supervisor.give_up called
      or (last Supervisor.conclude(judge, _) returned _ and announcer.governor == judge.governor)
  }

  claim Supervisor.announce.calls.size <= 1
  claim after Supervisor.announce returned _ { log never called }

  // There's a second run just if the first calls for one, and never a third.
  claim Supervisor.start_again.calls.size <= 1 and Reader.start.calls.size <= 2
  claim before Supervisor.start_again(_, _, _, _) {
    settings.hold is not none
      and last Supervisor.conclude(judge, _) returned outcome
      and report.calls_for_rerun(outcome, judge.governor.run.start.is_early)
  }

  claim if succeeds and settings.hold is not none and not Supervisor.give_up called {
    Supervisor.start_again called
      or every Supervisor.conclude(judge, _) returned outcome {
        not report.calls_for_rerun(outcome, judge.governor.run.start.is_early)
      }
  }

  claim before Reader.start(_, _, _) { not Supervisor.give_up called }

  // The last run is never left before its end.
  claim if succeeds and not Supervisor.give_up called {
    last Supervisor.conclude(judge, _) returned _ and judge.governor.run.verdict is not none
  }

  // Rule 13. A run's output is held just if another may follow it. It's only printed if none does,
  // and all of it has been before the exit code can be 0.
  claim before Reader.start(_, _, streams) {
    Supervisor.conclude called or streams.output.hold() == settings.hold
  }

  claim never uses Stdout except [Supervisor.print_output]
  claim Supervisor.print_output never called or Supervisor.start_again never called
  claim before Supervisor.print_output(printer, _) {
    last Supervisor.conclude(judge, _) returned outcome
      and (outcome is :complete
        or (outcome is :reader_failed and not judge.governor.run.start.is_early))
      and printer.streams.output == judge.streams.output
      and not (printer.streams.output.is_dropped or printer.streams.output.has_failed)
  }

  claim if succeeds and settings.hold is not none and result.outcome.exit_code != 3 {
    Supervisor.print_output returned _ or Supervisor.start_again returned _
  }

  // Without --rerun, the reader's input is the governor's own too.
  claim before Reader.start(_, _, streams) {
    settings.hold is not none or streams.input.source is :own
  }

  // Nothing here waits for standard error, since a running reader would be on its own meanwhile.
  claim never uses Log

  recording = Recording.open(path)
  streams = Streams(settings.hold)
  var supervisor = Supervisor {
    stage: if settings.hold is none { :last_run } else { :first_run },
    shared_openings: if settings.hold is none { [] } else { recording.shared_openings() },
    recording,
    governor: Governor(settings.min_gap, settings.settle, settings.max_gap),
    streams,
    started_at: Clock.monotonic(),
  }

  end = {
    supervisor.watch(path, command, settings.interval, signals)
    var outcome = supervisor.conclude(signals)
    if supervisor.stage is :first_run {
      if report.calls_for_rerun(outcome, supervisor.governor.run.start.is_early) {
        log(outcome.summary)
        supervisor.start_again(path, command, signals)
        supervisor.watch(path, command, settings.interval, signals)
        outcome = supervisor.conclude(signals)
      } else {
        supervisor.print_output(signals)
      }
    }

    End { outcome }
  } catch e {
    if not supervisor.reader.has_started() and supervisor.stage is not :between_runs { fail e }
    interruption: SignalKind? = if e is Interrupted(stop) { stop.signal } else { none }
    time_to_clean_up = if e is WaitsForTerminal(_) { terminal_grace } else { grace }
    End { outcome: supervisor.give_up("{e}", time_to_clean_up), interruption }
  }

  supervisor.announce(end.outcome)
  end
}

fn Supervisor.watch(
  edit self,
  path: Path,
  command: Command,
  interval: Duration,
  signals: SignalQueue,
) {
  // It goes on until the reader has exited, unless that's a first run that's of no more use.
  claim if succeeds { @governor.run.verdict is not none or @is_spoiled() }
  claim @stage == old @stage
  claim Reader.start.calls.size <= if (old @reader).has_started() { 0 } else { 1 }
  claim before Supervisor.rest(supervisor, _, _) {
    supervisor.stage is not :first_run
      or not (supervisor.governor.run.has_had_risk or supervisor.streams.output.is_dropped)
  }

  // What the reader printed just before its exit isn't left in the pipe.
  claim if succeeds and @governor.run.verdict is not none {
    after Supervisor.step returned _ { Output.collect_rest returned _ }
  }

  claim if succeeds {
    not (@streams.input.has_failed or @streams.output.has_failed)
  }

  // It waits between samples as the governor says.
  claim before Supervisor.rest(_, wait, _) {
    last Supervisor.step(supervisor, _, _) returned _ and wait == supervisor.governor.wait(interval)
  }

  loop {
    invariant Reader.start.calls.size
      == if @reader.has_started() and not (old @reader).has_started() { 1 } else { 0 }
    invariant if (old @reader).has_started() { @reader.has_started() }
    invariant @streams.output.hold() == (old @streams.output).hold()

    @step(path, command)
    if @governor.run.verdict is not none { @streams.output.collect_rest() }
    @streams.check()
    if @governor.run.verdict is not none or @is_spoiled() { return }
    @rest(@governor.wait(interval), signals)
  }
}

fn Supervisor.is_spoiled(self) -> Bool {
  @stage is :first_run and (@governor.run.has_had_risk or @streams.output.is_dropped)
}

// Waits until the next sample is due. That may be a long time, so it looks meanwhile whether the
// reader is waiting for the terminal.
fn Supervisor.rest(edit self, wait: Duration, signals: SignalQueue) {
  // It waits for just that long, in short parts, unless it's suspended.
  claim before SignalQueue.next(_, part) {
    part.micros() == min(micros_left(wait), terminal_interval.micros())
  }

  claim if succeeds { Supervisor.suspend called or micros_left(wait) <= 0 }

  // A reader that's found waiting for the terminal is given up on.
  claim if succeeds { Family.waits_for_terminal never returned true }
  claim @streams.output.hold() == (old @streams.output).hold()

  var left = wait
  while left > 0s {
    invariant left.micros() == micros_left(wait)
    invariant @streams.output.hold() == (old @streams.output).hold()

    part = min(left, terminal_interval)
    if heed(@streams.carry_during(() => signals.next(part))) is :suspend {
      @suspend()
      return
    }

    left -= terminal_interval
    now = Clock.monotonic()
    if now >= @next_terminal_check {
      if @reader.family.waits_for_terminal(@reader.is_paused) { fail WaitsForTerminal {} }
      @next_terminal_check = now + terminal_interval
    }
  }
}

spec fn micros_left(wait: Duration) -> Int {
  wait.micros() - terminal_interval.micros() * SignalQueue.next.calls.size
}

fn Supervisor.step(edit self, path: Path, command: Command) {
  // The governor gets each sample, and nothing else changes it.
  claim before Governor.observe(state, sample) {
    state == old @governor and last Supervisor.sample returned taken and sample == taken
  }

  claim Supervisor.sample.calls.size <= 1
  claim @streams.output.hold() == (old @streams.output).hold()
  claim if succeeds {
    any Governor.observe(state, _) returned _ { state == @governor }
  }

  // The reader is only started, resumed or paused as the governor has just decided.
  claim before Reader.start(_, _, _) { has_decided(may_run: true) }
  claim before Reader.resume(_) { has_decided(may_run: true) }
  claim before Reader.resume_stragglers(_) { has_decided(may_run: true) }
  claim before Reader.pause(_) { has_decided(may_run: false) }

  // Each decision is carried out, and before anything is logged.
  claim if succeeds and @governor.run.verdict is none {
    if @governor.may_run() {
      Reader.resume returned _ and Reader.resume_stragglers returned _ and @reader.has_started()
    } else {
      Reader.pause returned _
    }
  }

  claim before Reader.pause(_) { not log called }

  // Every event is logged.
  claim if succeeds { Supervisor.log_events returned _ }
  claim before Supervisor.log_events(_, events) {
    last Governor.observe returned found and events == found
  }

  events = @governor.observe(@sample(path))
  if @governor.run.verdict is none {
    if @governor.may_run() {
      @reader.resume()
      @reader.resume_stragglers()
    } else {
      @reader.pause()
    }
  }

  @log_events(events)
  @log_progress()
  if @governor.may_run() and not @reader.has_started() { @start_reader(path, command) }
}

spec fn has_decided(may_run: Bool) -> Bool {
  any Governor.observe(state, _) returned _ { state.may_run() == may_run }
}

fn Supervisor.sample(edit self, path: Path) -> Sample {
  // The file is looked at before the reader, as Sample requires.
  claim Recording.sample.calls.size <= 1
  claim before Recording.sample(_, _, is_released, _) {
    is_released == (old @governor).is_finished()
  }

  claim before Reader.cursors(_, file) {
    any Recording.sample(recording, _, _, _) returned _ { file == recording.stat }
  }

  claim before Reader.has_exited(_) { Reader.cursors returned _ }

  // A file that takes the name just before the reader exits isn't missed.
  claim before Recording.check_name(_, _) { Reader.has_exited returned _ }
  claim if succeeds {
    last Recording.check_name returned name and result.name == name
  }

  // The sample has just what was seen.
  claim if succeeds {
    last Recording.sample returned file
      and result.file
        == FileState { ..file, is_active: file.is_active or Lookout.has_writer_now returned true }
  }

  // No exit is in time on the word of a search that's out of date.
  claim if succeeds
      and result.has_exited
      and result.file.unchecked_for > 0s
      and not result.file.is_active {
    Lookout.has_writer_now returned false
  }

  claim if succeeds {
    last Reader.cursors returned cursors and result.cursors == cursors
  }

  claim if succeeds {
    last Trail.follow(_, _, is_active, cursors) returned answer
      and (last Recording.sample returned file and is_active == file.is_active)
      and cursors == result.cursors
      and result.is_overwritten == answer
  }

  claim if succeeds {
    last Reader.has_exited returned answer and result.has_exited == answer
  }

  claim if succeeds {
    last Clock.monotonic returned now and result.elapsed == now - @started_at
  }

  sampled = @recording.sample(edit @reader.family, @governor.is_finished(), @governor.search_time())
  cursors = @reader.cursors(@recording.stat)
  is_overwritten = @trail.follow(@recording, sampled.is_active, cursors)
  has_exited = @reader.has_exited()
  name = @recording.check_name(path)
  file = if has_exited { @recording.confirm_at_exit(sampled) } else { sampled }
  Sample { elapsed: @elapsed(), file, cursors, is_overwritten, has_exited, name }
}

fn Supervisor.elapsed(self) -> Duration { Clock.monotonic() - @started_at }

fn Supervisor.start_reader(edit self, path: Path, command: Command) {
  // The reader probably opens the file by that name, and nothing would guard it in another file.
  if not @recording.is_at(path) {
    fail error.other("{path.display()} was moved or replaced before the reader could start")
  }

  log(if @stage is :between_runs { "starting the reader again" } else { "starting the reader" })
  logbook.flush(start_delay)
  @reader.start(command, edit @streams)
}

fn Supervisor.log_events(self, events: [Event]) {
  claim if succeeds {
    every event in events {
      any log(line) returned _ { line == report.event(event, @governor) }
    }
  }

  for event in events {
    log(report.event(event, @governor))
    if event is :finished and @recording.ends_in_zeros() {
      log("the file ends in zeros, which may be reserved space that was never written")
    }
  }
}

fn Supervisor.log_progress(edit self) {
  if @governor.elapsed >= @next_status {
    log(report.status(@governor))
    @next_status = @governor.elapsed + status_interval
  }
}

fn Supervisor.give_up(edit self, reason: Str, time_to_clean_up: Duration) -> Outcome {
  @reader.shut_down(time_to_clean_up, edit @streams)
  log(reason)
  @stage.if_given_up
}

fn Supervisor.conclude(self, signals: SignalQueue) -> Outcome {
  // The result is judged by the end that's found. The search can be slow, so it may be left out,
  // but only if every end within the file would give the same outcome.
  spec is_judged = @governor.run.verdict is not none and not @streams.output.is_dropped
  claim if not is_judged { succeeds and result.exit_code == 3 }
  claim if succeeds and is_judged {
    any Reader.wait returned how {
      (any Recording.find_data_end returned end { result == report.outcome(@governor, how, end) })
        or (not Recording.find_data_end called and every end in 0..=@governor.file.size {
          result == report.outcome(@governor, how, end)
        })
    }
  }

  if @streams.output.is_dropped { return :overflowed }
  if @governor.run.verdict is none { return :cut_short }
  ending = @reader.wait()
  log(report.ending(ending, @reader.pauses))

  var data_end = @governor.file.size
  if report.outcome(@governor, ending, data_end) is :stopped_short {
    data_end = @recording.find_data_end(() => heed_after_exit(signals.next(0s)))
  }

  outcome = report.outcome(@governor, ending, data_end)
  if outcome is :stopped_short { log(report.shortfall(@governor, data_end)) }
  outcome
}

// Prints the held output of a first run that counts. Whoever reads it may be slow, so signals are
// heeded meanwhile.
fn Supervisor.print_output(edit self, signals: SignalQueue) {
  claim if succeeds { Output.print(old @streams.output) returned _ }
  claim Output.print.calls.size <= 1

  @stage = :printing
  logbook.flush(start_delay)
  (problem, interruption) = tasks.race(
    () => {
      @streams.output.print() catch e { return some(e.reason) }
      none
    },
    () => wait_for_interruption(signals),
  )

  if interruption is some(found) { fail found }
  if problem is some(reason) { fail error.other("can't write to standard output: {reason}") }
}

fn Supervisor.announce(self, outcome: Outcome) {
  claim has_logged(outcome, @governor.run.time_gained)

  log(report.time_gained(@governor.run.time_gained, outcome))
  log(outcome.summary)
}

// The log has the time gained, and its last line is the outcome.
spec fn has_logged(outcome: Outcome, time_gained: Duration) -> Bool {
  (any report.time_gained(time, how) returned text {
    time == time_gained and how == outcome and log(text) called
  })
    and last log(line) returned _
    and line == outcome.summary
}
