// Claims about a whole run, in terms of its samples and not of the governor's own state. The
// program doesn't call this module.
import ./governor { Governor, Sample }
import ./report

// The samples of a run whose recording gets finished.
pub data Run {
  min_gap: Size,
  max_gap: Size? = none,
  settle: Duration,
  samples: List<Sample>,
  closed: Size,  // The file is closed and unchanged from this sample on.
  // This sample has been checked for writers up to the settling time after that one.
  settled: Size,
}

// Rule 9: a reader that's seen to stay behind and get to the end, and succeeds, gets COMPLETE.
pub proof fn a_good_reader_is_never_flagged(run: Run, data_end: Size) {
  require run.is_valid() and run.keeps_its_data() and run.keeps_its_name()
  require run.stays_behind() and run.gets_near(data_end) and run.exits_after_settling()

  claim report.outcome(replay(run), :exited(0), data_end) == :complete
}

// A reader of a recording that was finished all along may do as it likes.
pub proof fn a_late_reader_is_never_flagged(run: Run, data_end: Size) {
  require run.is_valid() and run.keeps_its_name() and run.exits_after_settling()
  require every sample in run.samples { not sample.file.is_active }

  claim report.outcome(replay(run), :exited(0), data_end) == :complete
}

spec fn Run.is_valid(self) -> Bool {
  @closed <= @settled < @samples.size
    and @samples[@settled].elapsed
        - @samples[@settled].file.unchecked_for
        - @samples[@closed].elapsed
      >= @settle
    and (every index in @closed..@samples.size { not @samples[index].file.is_active })
    and every later, sample in @samples {
      every earlier in 0..=later { 0s <= @samples[earlier].elapsed <= sample.elapsed }
    }
}

// The recorder doesn't close the file before it has some data, and never cuts any off or records
// over what the reader has passed.
spec fn Run.keeps_its_data(self) -> Bool {
  every later, sample in @samples {
    (sample.file.is_active or sample.file.available > 0)
      and not sample.is_overwritten
      and every earlier in 0..later { @samples[earlier].file.available <= sample.file.size }
  }
}

// No other file takes the name, unless the recording has another and the reader already had it
// open.
spec fn Run.keeps_its_name(self) -> Bool {
  every later, sample in @samples {
    sample.name is :not_taken
      or (sample.name is :rotated
        and any earlier in 0..later { not @samples[earlier].cursors.is_empty() })
  }
}

// Until the recording has settled, the reader doesn't close the file, and is only seen inside data
// that an earlier sample showed.
spec fn Run.stays_behind(self) -> Bool {
  every later, sample in @samples {
    if later <= @settled {
      (later == 0 or @samples[later - 1].cursors.is_empty() or not sample.cursors.is_empty())
        and every cursor in sample.cursors {
          any earlier in 0..later { cursor.position < @samples[earlier].file.available }
        }
    }
  }
}

// The reader is seen to have moved, and to be within even the smallest gap of `data_end`.
spec fn Run.gets_near(self, data_end: Size) -> Bool {
  any sample in @samples {
    any cursor in sample.cursors { cursor.position >= max(data_end - @min_gap, 1) }
  }
}

spec fn Run.exits_after_settling(self) -> Bool {
  last = @samples.size - 1
  @settled < last and every index, sample in @samples { sample.has_exited == (index == last) }
}

// Returns the governor as the run leaves it.
pub fn replay(run: Run) -> Governor {
  proved require run.is_valid()

  // No more time is gained than the recording took to finish, and none on one that's never written.
  claim 0s <= result.run.time_gained <= run.samples[run.settled].elapsed
  spec is_old = every sample in run.samples { not sample.file.is_active }
  claim if is_old {
    result.run.time_gained == 0s and not result.run.start.is_early
  }

  spec is_safe = run.keeps_its_data() and run.stays_behind() and run.exits_after_settling()
  claim if is_safe and result.pace.furthest > 0 { result.run.verdict == :complete }
  claim if is_old and run.exits_after_settling() { result.run.verdict == :complete }
  claim if run.keeps_its_name() { not result.run.is_replaced }
  claim result.pace.min_gap == run.min_gap and result.pace.max_gap == run.max_gap
  claim every sample in run.samples {
    every cursor in sample.cursors { cursor.position <= result.pace.furthest }
  }

  Run { min_gap, max_gap, settle, samples, closed, settled } = run
  var state = Governor(min_gap, settle, max_gap)
  for at, sample in samples {
    // The governor follows the samples, and has released the reader by the time they've settled.
    invariant state.elapsed == if at == 0 { 0s } else { samples[at - 1].elapsed }
    invariant if at == 0 {
      state.pace.cursors.is_empty()
    } else {
      state.pace.cursors == samples[at - 1].cursors
    }

    invariant if state.inactive_since is some(since) { 0s <= since <= state.elapsed }
    invariant if at > closed {
      state.inactive_since is some(since) and since <= samples[closed].elapsed
    }

    invariant if at > settled { state.is_finished() }
    invariant 0s <= state.run.time_gained <= min(state.elapsed, samples[settled].elapsed)

    // No position is forgotten.
    invariant every index in 0..at {
      every cursor in samples[index].cursors { cursor.position <= state.pace.furthest }
    }

    invariant state.file.available <= state.known_end

    // A reader that has been seen with the file is remembered, so a rotation after that is
    // harmless.
    invariant every index in 0..at {
      samples[index].cursors.is_empty() or state.run.has_opened_file
    }

    // An old recording's reader only starts once it's released.
    invariant if is_old {
      not (state.has_had_new_data or state.run.start.is_early or state.run.has_had_risk)
        and state.run.time_gained == 0s
    }

    invariant if is_old and state.run.start is not :not_yet { state.is_finished() }

    // So it has no risks, and its exit is in time.
    invariant if is_old and run.exits_after_settling() and at == samples.size {
      state.run.verdict == :complete
    }

    // The known end covers all the data so far, so a reader inside it is never at risk.
    invariant if is_safe {
      every index in 0..at { samples[index].file.available <= state.known_end }
    }

    invariant if is_safe {
      every index in at..samples.size { state.known_end <= samples[index].file.size }
    }

    invariant if is_safe and (state.run.start is not :not_yet or state.inactive_since is not none) {
      state.known_end > 0
    }

    invariant if is_safe and at <= settled and state.pace.cursors.is_empty() {
      not state.run.has_opened_file and state.pace.position == 0
    }

    invariant if is_safe and at < samples.size { not state.run.has_had_risk }
    invariant if is_safe and at == samples.size and state.pace.furthest > 0 {
      state.run.verdict == :complete
    }

    _ = state.observe(sample)
  }

  state
}
