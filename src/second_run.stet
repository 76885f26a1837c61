// Sees the first run off, and starts the reader again once the recording is finished.
part of supervisor

fn Supervisor.start_again(edit self, path: Path, command: Command, signals: SignalQueue) {
  // Rule 14. The file is looked at after the first run has gone, since that may have changed it.
  claim before Reader.start(_, _, _) {
    last Supervisor.step_between_runs(supervisor) returned true
      and supervisor.governor.is_finished()
  }

  claim before Reader.start(_, _, _) { not (old @reader).has_started() or has_seen_first_run_go() }
  claim before Reader.start(_, _, streams) {
    streams.output.sink is :own
      and streams.input.is_second_run
      and streams.input.sent == 0
      and not streams.input.has_failed
  }

  claim Reader.start.calls.size <= 1
  claim if succeeds { @stage == :last_run and @reader.has_started() }

  // The first run has the whole of its time to clean up.
  claim before Supervisor.see_off(_, is_overdue) {
    Reader.terminate returned _
      and any Supervisor.elapsed returned then {
        last Supervisor.elapsed returned now and (not is_overdue or now - then >= 5s)
      }
  }

  log("the reader will run again")
  @stage = :between_runs
  @streams.output.drop()
  @reader.terminate()
  terminated_at = @elapsed()

  // The samples go on while it cleans up, so that the recording can settle meanwhile.
  loop {
    invariant @reader.has_started() == (old @reader).has_started() or has_seen_first_run_go()

    @see_off(is_overdue: @elapsed() - terminated_at >= grace)
    @rest(governor.paused_interval, signals)
    if @step_between_runs() { break }
  }

  // The second run would go on from where the first left off, and a part would pass for the whole.
  openings = @recording.shared_openings()
  if @shared_openings.first_where(was => not openings.has(was)) is some(moved) {
    fail error.other(
      "the first run has moved descriptor {moved.descriptor.number} in the recording, and only standard input can be read again"
    )
  }

  @start_reader(path, command)
  @stage = :last_run
}

spec fn has_seen_first_run_go() -> Bool {
  any Reader.is_gone(reader) returned true { reader.has_started() }
}

// What's left of the first run can only clean up if it isn't paused, as it is after Ctrl-Z.
fn Supervisor.see_off(edit self, is_overdue: Bool) {
  claim Reader.kill called == is_overdue

  if is_overdue {
    @reader.kill()
  } else {
    @reader.resume()
    @reader.resume_stragglers()
  }
}

// Takes a sample, and returns whether the second run may start.
fn Supervisor.step_between_runs(edit self) -> Bool {
  claim before Recording.sample(_, _, _, _) { Reader.is_gone returned _ }
  claim Reader.is_gone.calls.size <= 1
  claim before Governor.observe_between_runs(state, _, file) {
    state == old @governor and last Recording.sample returned found and file == found
  }

  claim if succeeds {
    any Governor.observe_between_runs(state, _, _) returned _ { state == @governor }
  }

  claim if succeeds {
    result == (Reader.is_gone returned true and @governor.is_finished())
  }

  claim if succeeds and result {
    @streams.output.sink is :own
      and @streams.input.is_second_run
      and @streams.input.sent == 0
      and not @streams.input.has_failed
  }

  is_gone = @reader.is_gone()
  if is_gone {
    @reader = Reader()
    @trail = Trail()
    @streams.start_over()
    @recording.forget_reader()
  }

  @streams.check()
  file = @recording.sample(edit @reader.family, @governor.is_finished(), @governor.search_time())
  events = @governor.observe_between_runs(@elapsed(), file)
  @log_events(events)
  @log_progress()
  is_gone and @governor.is_finished()
}
