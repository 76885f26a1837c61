// What the governor does about the signals that it gets. Ctrl-Z suspends it, and the others end it.
part of supervisor

const caught_signals: List<SignalKind> = [:term, :int, :hup, :quit, :tstp]

data Interrupted { signal: SignalKind }

Interrupted is Shown {
  fn text(self) -> Text { "interrupted by SIG{@signal.name.upper_ascii()}" }
}

type Reaction = carry_on | suspend

// Fails if the signal is an interruption.
fn heed(received: SignalKind?) -> Reaction {
  match received {
    none => :carry_on
    some(:tstp) => :suspend
    some(signal) => fail Interrupted { signal }
  }
}

// Once the reader has exited, there's nothing to pause first.
fn heed_after_exit(received: SignalKind?) {
  if heed(received) is :suspend { suspend_self() }
}

// Call this once the reader has exited. It returns none if it's canceled.
fn wait_for_interruption(signals: SignalQueue) -> Interrupted? {
  loop {
    signal = try signals.next()
    heed_after_exit(signal) catch interruption { return interruption }
  }
}

// Ctrl-Z doesn't reach the reader's process group, which would run on with nothing to hold it back.
fn Supervisor.suspend(edit self) {
  claim before suspend_self() { Reader.pause returned _ }
  claim Reader.resume never called

  @reader.pause()
  suspended_at = Clock.monotonic()
  suspend_self()

  // The reader didn't run meanwhile, so this time mustn't count as gained.
  @started_at += Clock.monotonic() - suspended_at
}

fn suspend_self() {
  pid = Process.pid()

  // The first process of a container can't stop itself.
  if pid > 1 and ProcessControl.signal(pid, :stop) is :failed(reason) {
    log("can't suspend: {reason}")
  }
}
