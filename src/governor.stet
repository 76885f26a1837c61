// Decides from each sample whether the reader may run. It uses no ports.
import ./pace { Cursor, Pace }

pub data FileState {
  size: Size,
  available: Size,
  // Whether it's open for writing, or has changed since the previous sample.
  is_active: Bool,
}

pub data Sample {
  elapsed: Duration,  // since the governor started
  file: FileState,
  cursors: List<Cursor>,
}

// What a sample showed that's worth a line in the log.
pub type Event = gap_grew | finished | reopened

pub type Governor {
  // How long the file has to be inactive for the recording to be finished.
  pub readonly settle: Duration,
  pub readonly pace: Pace,
  pub readonly elapsed: Duration = 0s,
  pub readonly file: FileState = FileState { size: 0, available: 0, is_active: true },
  pub readonly inactive_since: Duration? = none,
  // How long the reader has run while the recording wasn't finished.
  pub readonly time_gained: Duration = 0s,
}

pub fn Governor.new(min_gap: Size, settle: Duration) -> Governor {
  Governor { settle, pace: Pace(min_gap) }
}

pub fn Governor.is_finished(self) -> Bool {
  @inactive_since is some(since) and @elapsed - since >= @settle
}

// Says whether the reader may run until the next sample.
pub fn Governor.may_run(self) -> Bool {
  claim result == (@is_finished() or @file.available - @pace.position > @pace.gap())

  // The fastest burst yet seen wouldn't take the reader to the end.
  claim if result and not @is_finished() {
    @pace.position + @pace.largest_advance < @file.available
  }

  @is_finished() or @pace.position + @pace.gap() < @file.available
}

pub fn Governor.observe(edit self, sample: Sample) -> List<Event> {
  claim @file == sample.file and @pace.cursors == sample.cursors
  claim every cursor in sample.cursors { cursor.position <= @pace.position }
  claim @pace.gap() >= (old @pace).gap()
  claim every now in sample.cursors {
    every before in old @pace.cursors {
      if before.descriptor == now.descriptor { @pace.gap() >= now.position - before.position }
    }
  }

  claim @pace.gap() >= @pace.position - old @pace.position

  // The recording is finished just when it has been inactive for the whole settling time.
  spec since = (old @inactive_since) else sample.elapsed
  claim @inactive_since == if sample.file.is_active { none } else { some(since) }
  claim @is_finished() == (not sample.file.is_active and sample.elapsed - since >= old @settle)

  was_finished = @is_finished()
  old_gap = @pace.gap()
  if @may_run() and not was_finished { @time_gained += sample.elapsed - @elapsed }

  @elapsed = sample.elapsed
  @file = sample.file
  @inactive_since = if sample.file.is_active { none } else { @inactive_since else sample.elapsed }
  _ = @pace.observe(sample.cursors)

  var events = List<Event>()
  if @is_finished() != was_finished {
    events.push(if was_finished { :reopened } else { :finished })
  }

  if @pace.gap() > old_gap and not @is_finished() { events.push(:gap_grew) }
  events
}
