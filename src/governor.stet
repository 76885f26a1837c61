// Decides from each sample whether the reader may run, and in the end whether its result can be
// trusted. It uses no ports.
import ./pace { Cursor, Pace }

// Nothing is urgent while the reader is held, which for a quick one is most of the day.
pub const paused_interval = 100ms

pub data FileState {
  size: Size,
  available: Size,
  // Whether it's open for writing, or has changed since the previous sample.
  is_active: Bool,
  // Whether the available data may be an old recording, which an unseen writer is replacing.
  may_be_old: Bool = false,
  // If the kernel can't say who has the file open, a writer that opened it up to this long ago may
  // have yet to be found.
  unchecked_for: Duration = 0s,
}

// Whether another file has taken the recording's name.
pub type Name =
  | not_taken  // It leads to the recording, or to nothing.
  | rotated    // It's taken, but the recording has another.
  | lost       // It's taken, and the recording has none.

// The file has to be looked at before the reader. A reader that's short of the sample's data has
// then been short of it all along, and one that hasn't exited has outlived the file's state.
pub data Sample {
  elapsed: Duration,  // since the governor started
  file: FileState,
  cursors: List<Cursor>,
  // Whether bytes that the reader had passed have changed since the previous sample.
  is_overwritten: Bool = false,
  has_exited: Bool = false,
  // This is looked at last, so that it follows all that the reader was seen to do.
  name: Name = :not_taken,
}

// A reason to think that the reader may have reached the end before the recording was finished.
pub type Risk =
  | caught_up(end: Size)  // It's at or past where the data ended at the previous sample.
  | closed_file           // Nothing shows how far it got before it closed the file.
  | overwritten           // What it has passed has changed, so it was ahead of the recorder.
  | never_moved           // It ran early, and has exited without being seen to read.

pub type Verdict = complete | doubtful | incomplete

// What a sample showed that's worth a line in the log.
pub type Event = gap_grew | gap_capped | finished | reopened | replaced | risk(Risk)

// When the reader has been let run, which decides how strictly it's judged. A run only ever moves
// down this table.
pub table Start    | is_early: Bool {
  not_yet          | false
  after_finish     | false  // It has only run on a finished recording.
  before_reopening | true   // So it seemed, but the recording has been reopened since.
  while_unfinished | true   // It was let run on a recording that was known not to be finished.
}

// What's known of one run of the reader. A second run begins with none of it.
pub type RunState {
  pub readonly start: Start = :not_yet,
  // How long the reader has run while the recording wasn't finished.
  pub readonly time_gained: Duration = 0s,
  pub readonly has_opened_file: Bool = false,
  // Whether a file has taken the recording's name that the reader may have read, or should have.
  pub readonly is_replaced: Bool = false,
  // What the latest sample showed, so that a risk that lasts is only reported once.
  pub readonly risk: Risk? = none,
  pub readonly has_had_risk: Bool = false,
  // This is none until the reader has exited.
  pub readonly verdict: Verdict? = none,
}

pub type Governor {
  pub readonly run: RunState = RunState {},
  // A second run keeps this gap, but not its positions. The fields that follow it last all day.
  pub readonly pace: Pace,
  // How long the file has to be inactive for the recording to be finished.
  pub readonly settle: Duration,
  pub readonly elapsed: Duration = 0s,
  pub readonly file: FileState = FileState { size: 0, available: 0, is_active: true },
  pub readonly inactive_since: Duration? = none,
  // A writer that has had the file open since this time would have been found by now.
  pub readonly checked_until: Duration = 0s,
  // Whether the file has been active with data that's known to be new. Until then it may hold an
  // old recording, which is either about to be replaced or is finished and just has to settle.
  pub readonly has_had_new_data: Bool = false,
  // The furthest that the data has reached. Unlike what's available, this doesn't fall while a
  // writer goes back to update a header.
  pub readonly known_end: Size = 0,
  // Whether it has been reported that the ceiling keeps the gap narrower.
  pub readonly has_reported_cap: Bool = false,
}

pub fn Governor.new(min_gap: Size, settle: Duration, max_gap: Size? = none) -> Governor {
  claim not result.has_reported_cap

  Governor { settle, pace: Pace(min_gap, max_gap) }
}

pub fn Governor.is_finished(self) -> Bool {
  @inactive_since is some(since) and @checked_until - since >= @settle
}

// Returns how long the next sample may search for writers, if that's all that the release waits
// for. It has to be brief while the reader runs, or the sample would be late.
pub fn Governor.search_time(self) -> Duration {
  has_settled = @inactive_since is some(since) and @elapsed - since >= @settle
  if @is_finished() or not has_settled { 0s } else if @may_run() { 2ms } else { paused_interval }
}

// Says whether the reader may run until the next sample.
pub fn Governor.may_run(self) -> Bool {
  claim result
    == (@is_finished() or (@has_had_new_data and @file.available - @pace.position > @pace.gap()))

  // The fastest burst yet seen wouldn't take the reader to the end.
  claim if result and not @is_finished() {
    @pace.position + @pace.largest_advance < @file.available
  }

  @is_finished() or (@has_had_new_data and @pace.position + @pace.gap() < @file.available)
}

// Says whether the reader may have taken an earlier end for the real one, as a reader does that
// only asks for the file's size when it opens it.
pub fn Governor.is_short_of(self, data_end: Size) -> Bool {
  @run.start.is_early and @pace.furthest + @pace.gap() < data_end
}

// Returns the time until the next sample. A quick reader would cross the first gap in one whole
// interval, so the wait starts at a millisecond. It grows slowly enough for the gap to keep up: as
// the reader is seen to advance, or failing that, as time passes. That goes on after the release,
// or a reader that started early could finish unseen, and seem to have stopped short.
pub fn Governor.wait(self, interval: Duration) -> Duration {
  claim if @may_run() { result <= interval }

  if not @may_run() { return max(interval, paused_interval) }
  if @is_finished() and not @run.start.is_early { return interval }
  min(interval, 1ms * (1 + max(@pace.advances / 3, @run.time_gained.seconds())))
}

pub fn Governor.observe(edit self, sample: Sample) -> List<Event> {
  claim @file == sample.file and @pace.cursors == sample.cursors
  claim @has_had_new_data
    == ((old @has_had_new_data) or (sample.file.is_active and not sample.file.may_be_old))
  claim every cursor in sample.cursors { cursor.position <= @pace.position }
  claim @pace.gap() >= (old @pace).gap()
  claim every now in sample.cursors {
    every before in old @pace.cursors {
      if before.descriptor == now.descriptor { @pace.gap() >= now.position - before.position }
    }
  }

  claim @pace.gap() >= @pace.position - old @pace.position

  // The recording is finished just when it has been inactive for the whole settling time, and no
  // writer that opened it in that time can have been overlooked.
  spec since = (old @inactive_since) else sample.elapsed
  claim @inactive_since == if sample.file.is_active { none } else { some(since) }
  claim @settle == old @settle and @elapsed == sample.elapsed
  spec checked_until = max(old @checked_until, sample.elapsed - sample.file.unchecked_for)
  claim @checked_until == checked_until
  spec is_finished = not sample.file.is_active and checked_until - since >= old @settle
  claim @is_finished() == is_finished

  // An exit is only in time if the recording was finished at the samples on both sides of it.
  spec had_finished = (old self).is_finished()
  claim @run.verdict
    == if not sample.has_exited {
      none
    } else if not (had_finished and @is_finished()) {
      some(Verdict.incomplete)
    } else if @run.has_had_risk {
      some(Verdict.doubtful)
    } else {
      some(Verdict.complete)
    }

  // A reader that's seen where the data may have ended is at risk, and that's never forgotten.
  spec has_started = (old @run.start) is not :not_yet or (old self).may_run()
  spec is_early = has_started and not (had_finished and is_finished)
  spec end = min(old @known_end, sample.file.size)
  claim (@run.start is not :not_yet) == has_started
    and @known_end == max(end, sample.file.available)
  claim if is_early {
    every cursor in sample.cursors {
      if cursor.position >= end { @run.risk is some(:caught_up(_)) }
    }
  }

  // Each risk is raised just when its own reason holds.
  spec was_running_early = (old self).may_run() and not had_finished
  spec has_run_early = (old @run.start) is :while_unfinished or was_running_early
  claim (@run.start is :while_unfinished) == has_run_early
  claim @run.has_opened_file == ((old @run.has_opened_file) or not sample.cursors.is_empty())
  claim @run.risk
    == if is_early and @pace.position >= end {
      some(Risk.caught_up(end))
    } else if is_early and (old @run.has_opened_file) and sample.cursors.is_empty() {
      some(Risk.closed_file)
    } else if is_early and sample.is_overwritten {
      some(Risk.overwritten)
    } else if sample.has_exited and has_run_early and @pace.furthest == 0 {
      some(Risk.never_moved)
    } else {
      none
    }

  // A risk is reported when it's new, and again if the reader gets further. No other is.
  claim if @run.risk is some(risk)
      and (@run.risk != old @run.risk or @pace.position > old @pace.position) {
    result.has(:risk(risk))
  }

  claim every event in result {
    if event is :risk(risk) { @run.risk == risk }
  }

  claim @run.has_had_risk == ((old @run.has_had_risk) or @run.risk is not none)

  // A new file only goes unreported if the reader already had the recording, and that still exists.
  spec is_harmless =
    sample.name is :not_taken or (sample.name is :rotated and old @run.has_opened_file)
  claim @run.is_replaced == ((old @run.is_replaced) or (has_started and not is_harmless))
  claim result.has(:replaced) == (@run.is_replaced and not (old @run.is_replaced))

  // An early start is never forgotten, and the reader's reach is just what has been seen of it.
  claim @run.start.is_early == ((old @run.start.is_early) or is_early)
  claim @pace.furthest >= old @pace.furthest
  claim every cursor in sample.cursors { cursor.position <= @pace.furthest }
  claim @pace.furthest == old @pace.furthest
    or any cursor in sample.cursors { cursor.position == @pace.furthest }

  // Time is gained just while the reader is let run on an unfinished recording.
  claim @run.time_gained
    == if was_running_early {
      (old @run.time_gained) + (sample.elapsed - old @elapsed)
    } else {
      old @run.time_gained
    }

  // The release is reported, and so is taking it back.
  claim result.has(:finished) == (is_finished and not had_finished)
  claim result.has(:reopened) == (had_finished and not is_finished)

  // The ceiling is reported just the first time that it narrows the gap on an unfinished recording.
  claim result.count(event => event is :gap_capped)
    == if @is_capped() and not (old @has_reported_cap) { 1 } else { 0 }
  claim @has_reported_cap == ((old @has_reported_cap) or @is_capped())

  was_finished = @is_finished()
  old_gap = @pace.gap()
  if @may_run() { @run.note_running(sample.elapsed - @elapsed, was_finished) }

  // The recorder may have written all that's new only just now, so the reader is compared with
  // where the data ended before, or with the file's size if it has been cut short.
  previous_end = min(@known_end, sample.file.size)
  @follow_recording(sample.elapsed, sample.file)

  var events = @follow_reader(sample, previous_end, is_released: was_finished and @is_finished())
  @report_release(was_finished, edit events)
  if @pace.gap() > old_gap and not @is_finished() { events.push(:gap_grew) }
  @report_cap(edit events)
  events
}

// Takes a sample between two runs. It forgets the first run, apart from the gap that it has taught.
pub fn Governor.observe_between_runs(edit self, elapsed: Duration, file: FileState) -> List<Event> {
  // The second run is judged afresh, with the gap already learned.
  claim @pace == (old @pace).for_next_run() and @pace.gap() == (old @pace).gap()
  claim @run.start is :not_yet and not (@run.has_opened_file or @run.is_replaced)
  claim @run.risk is none
    and not @run.has_had_risk
    and @run.verdict is none
    and @run.time_gained == 0s

  // The recording is followed as ever.
  spec since = (old @inactive_since) else elapsed
  claim @inactive_since == if file.is_active { none } else { some(since) }
  claim @checked_until == max(old @checked_until, elapsed - file.unchecked_for)
  claim @file == file and @elapsed == elapsed and @settle == old @settle
  claim @known_end == max(min(old @known_end, file.size), file.available)
  claim @has_had_new_data == ((old @has_had_new_data) or (file.is_active and not file.may_be_old))
  claim result.has(:finished) == (@is_finished() and not (old self).is_finished())
  claim result.has(:reopened) == ((old self).is_finished() and not @is_finished())

  // The ceiling is only reported once for both runs.
  claim result.has(:gap_capped) == (@is_capped() and not (old @has_reported_cap))
  claim @has_reported_cap == ((old @has_reported_cap) or @is_capped())

  was_finished = @is_finished()
  @run = RunState {}
  @pace = @pace.for_next_run()
  @follow_recording(elapsed, file)

  var events = List<Event>()
  @report_release(was_finished, edit events)
  @report_cap(edit events)
  events
}

// Accounts for the time since the previous sample, for which the reader was let run.
fn RunState.note_running(edit self, time: Duration, is_finished: Bool) {
  if not is_finished {
    @start = :while_unfinished
    @time_gained += time
  } else if @start is :not_yet {
    @start = :after_finish
  }
}

fn Governor.follow_recording(edit self, elapsed: Duration, file: FileState) {
  @elapsed = elapsed
  @file = file
  @inactive_since = if file.is_active { none } else { @inactive_since else elapsed }
  @checked_until = max(@checked_until, elapsed - file.unchecked_for)
  if file.is_active and not file.may_be_old { @has_had_new_data = true }
  @known_end = max(min(@known_end, file.size), file.available)
}

// `is_released` is whether the recording was finished at both this sample and the one before.
fn Governor.follow_reader(
  edit self,
  sample: Sample,
  previous_end: Size,
  is_released: Bool,
) -> List<Event> {
  advance = @pace.observe(sample.cursors)
  var events = List<Event>()
  if @run.start is not :not_yet
      and not @run.is_replaced
      and casts_doubt(sample.name, @run.has_opened_file) {
    events.push(:replaced)
    @run.is_replaced = true
  }

  if not sample.cursors.is_empty() { @run.has_opened_file = true }
  if @run.start is :after_finish and not is_released { @run.start = :before_reopening }
  risk = @find_risk(sample, previous_end, is_released)
  if risk is some(found) {
    if risk != @run.risk or advance > 0 { events.push(:risk(found)) }
    @run.has_had_risk = true
  }

  @run.risk = risk
  @run.verdict = if sample.has_exited { judge(is_released, @run.has_had_risk) } else { none }
  events
}

fn Governor.report_release(self, was_finished: Bool, edit events: List<Event>) {
  if @is_finished() != was_finished {
    events.push(if was_finished { :reopened } else { :finished })
  }
}

fn Governor.report_cap(edit self, edit events: List<Event>) {
  if @is_capped() and not @has_reported_cap {
    events.push(:gap_capped)
    @has_reported_cap = true
  }
}

// Says whether the ceiling keeps the gap narrower on an unfinished recording.
fn Governor.is_capped(self) -> Bool {
  spec widened = 4 * max(@pace.earlier_advance, @pace.largest_advance)
  claim result
    == (not @is_finished()
      and @pace.max_gap is some(ceiling)
      and widened > max(ceiling, @pace.min_gap))

  not @is_finished() and @pace.gap() < @pace.full_gap()
}

fn Governor.find_risk(self, sample: Sample, previous_end: Size, is_released: Bool) -> Risk? {
  if @run.start is not :not_yet and not is_released {
    if @pace.position >= previous_end { return :caught_up(previous_end) }
    if @run.has_opened_file and @pace.cursors.is_empty() { return :closed_file }
    if sample.is_overwritten { return :overwritten }
  }

  if sample.has_exited and @run.start is :while_unfinished and @pace.largest_advance == 0 {
    :never_moved
  } else {
    none
  }
}

table casts_doubt(name: Name, had_opened_file: Bool) -> Bool {
  :not_taken | _     => false
  :rotated   | true  => false
  :rotated   | false => true
  :lost      | _     => true
}

table judge(is_released: Bool, has_had_risk: Bool) -> Verdict {
  false | _     => :incomplete
  true  | true  => :doubtful
  true  | false => :complete
}
