// Words the log, and chooses the exit code.
import printf
import ./governor { Event, Governor }
import ./pace { Pace }
import ./reader { Ending }

pub table Outcome | exit_code: u8 | summary: Str {
  complete        | 0             | "COMPLETE: the reader stayed behind until the recording was finished"
  reader_failed   | 1             | "FAILED: the reader stayed behind, but didn't succeed"
  incomplete      | 3             | "INCOMPLETE: the reader exited before the recording was finished"
  cut_short       | 3             | "INCOMPLETE: the reader was stopped before it had finished"
  overflowed      | 3             | "INCOMPLETE: the reader printed more than --hold allows, or than there was room for"
  output_lost     | 3             | "INCOMPLETE: the reader's output wasn't all written"
  not_rerun       | 3             | "INCOMPLETE: the reader's second run never started"
  doubtful        | 4             | "DOUBTFUL: the reader may have reached the end before the recording was finished"
  stopped_short   | 4             | "DOUBTFUL: the reader may have read only a part of the recording"
  replaced        | 4             | "DOUBTFUL: another file took the recording's name while the reader ran"
}

// A reader that meets the end often fails, so the verdict comes before its own exit code.
pub fn outcome(state: Governor, ending: Ending, data_end: Size) -> Outcome {
  // A result only passes if the reader started on the whole recording, or was seen near its end,
  // and no other file has taken its place.
  spec has_reached_end = data_end - state.pace.furthest <= state.pace.gap()
  spec is_whole = (has_reached_end or not state.run.start.is_early) and not state.run.is_replaced
  spec has_succeeded = state.run.verdict == :complete and ending == :exited(0)
  claim (result.exit_code == 0) == (has_succeeded and is_whole)
  claim (result.exit_code == 3) == (state.run.verdict == :incomplete)
  claim (result.exit_code == 4)
    == (state.run.verdict == :doubtful or (has_succeeded and not is_whole))

  verdict = state.run.verdict else panic("there's only an outcome once the reader has exited")
  match verdict {
    :incomplete => :incomplete
    :doubtful => :doubtful
    :complete if ending is not :exited(0) => :reader_failed
    :complete if state.is_short_of(data_end) => :stopped_short
    :complete => if state.run.is_replaced { :replaced } else { :complete }
  }
}

// A reader that fails on a finished recording would only fail again.
pub fn calls_for_rerun(first: Outcome, has_started_early: Bool) -> Bool {
  claim result == (first.exit_code is 3 | 4 or (first.exit_code == 1 and has_started_early))

  if first is :reader_failed { has_started_early } else { first is not :complete }
}

pub fn event(happened: Event, state: Governor) -> Text {
  position = state.pace.position.with_commas()
  match happened {
    :gap_grew => "the gap is now {size(state.pace.gap())}, after an advance of {size(state.pace.largest_advance)}"
    :gap_capped => cap(state.pace)
    :finished => "the recording is finished at {size(state.file.size)}, so the reader is released"
    :reopened => "the recording is being written again, so the reader is held back again"
    :replaced => "the recording has been replaced: its name now leads to another file"
    :risk(:caught_up(end)) => "the reader may have reached the end: it's at byte {position}, and the data was known to reach byte {end.with_commas()}"
    :risk(:closed_file) => "the reader may have reached the end: it has closed the file, and was last seen at byte {position}"
    :risk(:overwritten) => "the reader may have reached the end: it's at byte {position}, and some of what it had passed has since been recorded over"
    :risk(:never_moved) => "the reader may have reached the end: it was never seen to move, so it's too quick or reads by mmap or pread"
  }
}

fn cap(pace: Pace) -> Text {
  kept = "--max-gap has kept the gap at {size(pace.gap())}, where it would have been {size(pace.full_gap())}"
  if pace.max_gap is some(ceiling) and ceiling < pace.gap() {
    "{kept}, but can't take it below the largest advance"
  } else {
    kept
  }
}

pub fn status(state: Governor) -> Text {
  "{size(state.pace.position)} read, {size(state.file.available)} available in a file of {size(state.file.size)}, gap {size(state.pace.gap())}"
}

pub fn ending(how: Ending, pauses: Int) -> Text {
  after = "after {pauses.with_noun("pause", "pauses")}"
  match how {
    :exited(code) => "the reader exited with code {code}, {after}"
    :killed(signal) => "the reader was killed by signal {signal}, {after}"
  }
}

pub fn shortfall(state: Governor, data_end: Size) -> Text {
  "the reader stopped short: it was seen no further than byte {state.pace.furthest.with_commas()}, and the data ends at byte {data_end.with_commas()}"
}

pub fn time_gained(time: Duration, how: Outcome) -> Text {
  // Time is only shown as gained outright if the result is complete.
  claim if how.exit_code == 0 { result == "time gained: {duration(time)}" }
  claim if how.exit_code == 4 {
    result == "time gained: {duration(time)}, if the result is whole"
  }

  claim if how.exit_code is 1 | 3 { result.starts_with("time gained: none") }

  match how {
    :complete => "time gained: {duration(time)}"
    :doubtful | :stopped_short | :replaced =>
      "time gained: {duration(time)}, if the result is whole"
    :incomplete | :cut_short | :overflowed | :output_lost | :not_rerun | :reader_failed =>
      "time gained: none, since the reader has to run again"
  }
}

fn size(bytes: Int) -> Text { printf.format_size(bytes, :binary) }

fn duration(time: Duration) -> Text {
  seconds = time.seconds()
  if seconds < 60 { return "{time.round_down(1ms)}" }
  minutes = "{seconds / 60 % 60}m {seconds % 60}s"
  if seconds < 3600 { minutes } else { "{seconds / 3600}h {minutes}" }
}

test duration {
  0s       => "0s"
  1.23456s => "1.234s"
  60s      => "1m 0s"
  26h + 7s => "26h 0m 7s"
}
