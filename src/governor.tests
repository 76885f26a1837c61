import ./fake_reader { at }

fn new_governor() -> Governor { Governor(min_gap: 10, settle: 2s) }

fn recording(available: Size) -> FileState { FileState { size: 1000, available, is_active: true } }
fn closed(available: Size) -> FileState { FileState { size: 1000, available, is_active: false } }

// Takes a sample, a second after the previous one.
fn Governor.next(edit self, file: FileState, cursors: List<Cursor>) -> List<Event> {
  @observe(Sample { elapsed: @elapsed + 1s, file, cursors })
}

fn Governor.exit(edit self, file: FileState) -> List<Event> {
  @observe(Sample { elapsed: @elapsed + 1s, file, cursors: [], has_exited: true })
}

// Returns a governor whose reader is running at byte 1 of 100, and which needs no time to settle.
fn under_way() -> Governor {
  var governor = Governor(min_gap: 10, settle: 0s)
  _ = governor.next(recording(100), [])
  _ = governor.next(recording(100), at(1))
  governor
}

test "the reader doesn't start until there's more than a gap of data" {
  var governor = new_governor()
  expect not governor.may_run()
  _ = governor.next(recording(10), [])
  expect not governor.may_run()
  _ = governor.next(recording(11), [])
  expect governor.may_run()
}

test "a burst widens the gap, and the reader is paused until the recorder is that far ahead" {
  var governor = new_governor()
  _ = governor.next(recording(100), [])
  expect governor.next(recording(100), at(20)) == [:gap_grew]
  expect not governor.may_run()
  expect governor.next(recording(101), at(20)) == []
  expect governor.may_run()
}

test "the reader is released once the file has stayed closed for the settling time" {
  var governor = new_governor()
  for file in [closed(5), closed(5), recording(5), closed(5), closed(5)] {
    expect governor.next(file, []) == []
    expect not governor.may_run()
  }

  expect governor.next(closed(5), []) == [:finished]
  expect governor.next(closed(5), at(5)) == []
  expect governor.may_run()
}

test "a file that's closed from the start settles before the reader starts" {
  var governor = new_governor()
  for _ in 0..2 {
    _ = governor.next(closed(500), [])
    expect not governor.may_run()
  }

  _ = governor.next(closed(500), [])
  expect governor.may_run()
  _ = governor.exit(closed(500))
  expect governor.run.verdict == :complete
}

test "the reader is held back again if the recording is reopened" {
  var governor = Governor(min_gap: 10, settle: 0s)
  expect governor.next(closed(5), []) == [:finished]
  expect governor.next(recording(6), at(1)) == [:reopened]
  expect not governor.may_run()
}

test "the time gained leaves out waiting, pauses and what follows the release" {
  var governor = Governor(min_gap: 10, settle: 0s)
  _ = governor.next(recording(0), [])
  _ = governor.next(recording(12), [])
  _ = governor.next(recording(12), at(1))
  _ = governor.next(recording(12), at(2))
  _ = governor.next(recording(12), at(2))
  _ = governor.next(closed(12), at(2))
  _ = governor.next(closed(12), at(9))
  expect governor.run.time_gained == 2s
}

test "samples are close together at first, and spread out as the reader advances" {
  var governor = new_governor(), waits = List<Duration>()
  for position in 0..10 {
    _ = governor.observe(Sample { elapsed: 0s, file: recording(100), cursors: at(position) })
    waits.push(governor.wait(3ms))
  }

  expect waits == [1ms, 1ms, 1ms, 2ms, 2ms, 2ms, 3ms, 3ms, 3ms, 3ms]
}

test "samples are far apart while the reader is held" {
  expect new_governor().wait(10ms) == 100ms
  expect new_governor().wait(1s) == 1s
}

test "samples stay close together after the release, if the reader started early" {
  var early = under_way(), late = Governor(min_gap: 10, settle: 0s)
  _ = early.next(closed(100), at(2))
  _ = late.next(closed(100), [])
  expect early.wait(10ms) == 3ms and late.wait(10ms) == 10ms
}

test "samples spread out even if the reader never moves" {
  var governor = new_governor()
  for _ in 0..10 { _ = governor.next(recording(100), []) }
  expect governor.wait(10ms) == 10ms
}

test "a reader that stays behind and outlives the recording is complete" {
  var governor = under_way()
  _ = governor.next(closed(100), at(2))
  expect governor.next(closed(100), at(100)) == []
  expect governor.run.verdict is none
  expect governor.exit(closed(100)) == []
  expect governor.run.verdict == :complete
}

test "an exit is incomplete unless it surely came after the recording was finished" {
  var governor = under_way()
  expect governor.exit(each(recording(100), closed(100))).has(:risk(:closed_file))
  expect governor.run.verdict == :incomplete
}

test "an exit is incomplete if the recording has been reopened" {
  var governor = under_way()
  _ = governor.next(closed(100), at(2))
  _ = governor.exit(recording(100))
  expect governor.run.verdict == :incomplete
}

test "a reader may have reached the end even if the recorder has moved on since" {
  var governor = under_way()
  expect governor.next(recording(900), at(100)) == [:risk(:caught_up(100)), :gap_grew]
  expect governor.next(recording(950), at(900)) == [:risk(:caught_up(900)), :gap_grew]
  expect governor.next(closed(950), at(900)) == [:finished]
  _ = governor.exit(closed(950))
  expect governor.run.verdict == :doubtful
}

test "a risk that lasts is reported once" {
  var governor = under_way()
  expect governor.next(recording(100), []) == [:risk(:closed_file)]
  expect governor.next(recording(200), []) == []
}

test "a writer that goes back to its header pauses the reader, but casts no doubt" {
  var governor = under_way()
  expect governor.next(recording(0), at(2)) == []
  expect not governor.may_run()
  expect governor.next(recording(100), at(2)) == []
}

test "cutting the file short behind the reader is a risk" {
  var governor = under_way()
  emptied = FileState { size: 0, available: 0, is_active: true }
  expect governor.next(emptied, at(1)) == [:risk(:caught_up(0))]
}

test "recording over what the reader has passed is a risk, though it's far from the end" {
  var governor = under_way()
  sample = Sample { elapsed: 3s, file: recording(100), cursors: at(1), is_overwritten: true }
  expect governor.observe(sample) == [:risk(:overwritten)]
  _ = governor.next(closed(100), at(2))
  _ = governor.exit(closed(100))
  expect governor.run.verdict == :doubtful
}

test "a reader that got to the end while released is at risk if the recording is reopened" {
  var governor = under_way()
  _ = governor.next(closed(100), at(2))
  _ = governor.next(closed(100), at(100))
  expect governor.next(recording(200), at(100)) == [:risk(:caught_up(100)), :reopened]
}

test "a reader that's first seen with the file as it's rotated may have opened the new one too" {
  var governor = new_governor()
  _ = governor.next(recording(100), [])
  sample = Sample { elapsed: 2s, file: recording(100), cursors: at(1), name: :rotated }
  expect governor.observe(sample) == [:replaced]
  expect governor.observe(sample) == [] and governor.run.is_replaced
}

// Returns a governor that's ready for the second run. The first caught up, and left a gap of 396.
fn after_a_bad_start() -> Governor {
  var governor = under_way()
  expect governor.next(recording(100), at(100)).has(:risk(:caught_up(100)))
  expect governor.observe_between_runs(10s, recording(900)) == []
  expect governor.observe_between_runs(20s, recording(900)) == []
  expect governor.observe_between_runs(30s, closed(900)) == [:finished]
  governor
}

test "the second run has none of the first's flags, positions or time" {
  var governor = after_a_bad_start()
  _ = governor.exit(closed(900))
  expect governor.run.verdict == :complete and governor.run.time_gained == 0s
  expect governor.pace.furthest == 0 and not governor.is_short_of(900)
}

test "if the recorder comes back, the second run is held by the gap that the first has taught" {
  var governor = after_a_bad_start()
  expect governor.next(recording(397), at(1)) == [:reopened]
  expect not governor.may_run()
  expect governor.next(recording(398), at(1)) == []
  expect governor.may_run()
}

test "the gap that's learned from the longest seek is kept" {
  var governor = under_way()
  _ = governor.next(recording(100), at(1 << 56))
  _ = governor.observe_between_runs(10s, recording(100))
  expect governor.pace.gap() == (4 << 56) - 4
}

test "a ceiling lets the reader run sooner" {
  var governor = Governor(min_gap: 10, settle: 0s, max_gap: 80)
  _ = governor.next(recording(90), [])
  _ = governor.next(recording(140), at(60))
  expect not governor.may_run()
  _ = governor.next(recording(141), at(60))
  expect governor.may_run()
}

test "the ceiling applies to the second run, but not below an advance of the first's" {
  (first, second, gap) = each((5, 60, 80), (60, 5, 80), (100, 60, 100), (100, 120, 120))
  var governor = Governor(min_gap: 10, settle: 0s, max_gap: 80)
  _ = governor.next(recording(900), at(first))
  _ = governor.observe_between_runs(10s, closed(900))
  _ = governor.next(recording(900), at(second))
  expect governor.pace.gap() == gap
}

test "the ceiling is reported once, when it first keeps the gap narrower" {
  var governor = Governor(min_gap: 10, settle: 0s, max_gap: 80)
  _ = governor.next(recording(900), [])
  expect governor.next(recording(900), at(20)) == [:gap_grew]
  expect governor.next(recording(900), at(41)) == [:gap_capped]
  expect governor.next(recording(900), at(100)) == []
  expect governor.next(recording(900), at(200)) == [:gap_grew]
  expect governor.observe_between_runs(10s, recording(900)) == []
  expect governor.observe_between_runs(20s, closed(900)) == [:finished]
  expect governor.next(recording(900), at(60)) == [:reopened]
}

// Returns a governor whose ceiling has only narrowed the gap after the release.
fn capped_after_release() -> Governor {
  var governor = Governor(min_gap: 10, settle: 0s, max_gap: 80)
  _ = governor.next(closed(900), [])
  expect governor.next(closed(900), at(60)) == []
  governor
}

test "a ceiling that's reached after the release is reported if the recording is reopened" {
  var first = capped_after_release()
  expect first.next(recording(900), at(60)) == [:reopened, :gap_capped]

  var between = capped_after_release()
  expect between.observe_between_runs(10s, recording(900)) == [:reopened, :gap_capped]
  expect between.observe_between_runs(20s, recording(900)) == []

  var second = capped_after_release()
  expect second.observe_between_runs(10s, closed(900)) == []
  expect second.next(recording(900), at(1)) == [:reopened, :gap_capped]
}

test "a reader that's never seen to move is doubtful, unless it started after the finish" {
  is_early = each(true, false)
  var governor = Governor(min_gap: 10, settle: 0s)
  _ = governor.next(recording(if is_early { 100 } else { 5 }), [])
  _ = governor.next(closed(100), [])
  expect governor.exit(closed(100)).has(:risk(:never_moved)) == is_early
  expect governor.run.verdict == if is_early { Verdict.doubtful } else { Verdict.complete }
}

type Amount = Int where 0 <= it <= 40
data Interval { written: Amount, burst: Amount }

// This is the gap as README.md gives it, for a `--min-gap` of 10.
fn modeled_gap(largest_advance: Int, max_gap: Size?) -> Int {
  gap = max(10, 4 * largest_advance)
  if max_gap is some(ceiling) and ceiling < gap { max(ceiling, largest_advance) } else { gap }
}

test "a reader whose bursts stay within the gap never reaches the end" (
  intervals: List<Interval>,
  headroom: Amount?,
) {
  max_gap: Size? = headroom.map(bytes => 10 + bytes)
  var governor = Governor(min_gap: 10, settle: 2s, max_gap: max_gap)
  var written = 0, position = 0, largest = 0
  for interval in intervals {
    // The worst order is for the reader to go first.
    if governor.may_run() {
      advance = min(interval.burst, modeled_gap(largest, max_gap))
      largest = max(largest, advance)
      position += advance
      expect position < written
    }

    written += interval.written
    _ = governor.next(recording(written), at(position))
    expect governor.may_run() == (written - position > modeled_gap(largest, max_gap))
  }
}

// With no burst, the sample is between two runs.
data Look { is_active: Bool, burst: Amount? }

test "a ceiling only ever narrows the gap, in any run, and is reported once" (
  looks: List<Look>,
  headroom: Amount,
) {
  var capped = Governor(min_gap: 10, settle: 0s, max_gap: 10 + headroom)
  var free = Governor(min_gap: 10, settle: 0s)
  var position = 0, largest = 0, reports = 0, was_narrower = false
  for look in looks {
    file = if look.is_active { recording(900) } else { closed(900) }
    position = look.burst.map(burst => position + burst) else 0
    largest = max(largest, look.burst else 0)
    (events, free_events) = if look.burst is none {
      (
        capped.observe_between_runs(capped.elapsed, file),
        free.observe_between_runs(free.elapsed, file),
      )
    } else {
      (capped.next(file, at(position)), free.next(file, at(position)))
    }

    expect free.pace.gap() == modeled_gap(largest, none) and not free_events.has(:gap_capped)
    expect capped.pace.gap() == modeled_gap(largest, 10 + headroom)
    expect max(10, largest) <= capped.pace.gap() <= free.pace.gap()

    if look.is_active and capped.pace.gap() < free.pace.gap() { was_narrower = true }
    reports += events.count(event => event is :gap_capped)
    expect reports == if was_narrower { 1 } else { 0 }
  }
}

// This reader stops reading at the first end that it meets, and exits a while later.
test "a result that lacks some of the recording is never complete" (
  intervals: List<Interval>,
  exit_delay: Amount,
  headroom: Amount?,
) {
  max_gap: Size? = headroom.map(bytes => 10 + bytes)
  var governor = Governor(min_gap: 10, settle: 0s, max_gap: max_gap)
  var written = 0, position = 0, delay: Int? = none
  var cursors = List<Cursor>(), was_warned = false
  for step in 0..intervals.size + 50 {
    interval = intervals.get(step)
    if governor.may_run() and delay is none {
      burst = interval?.burst else written + 1
      if position + burst > written { delay = exit_delay }
      position = min(position + burst, written)
      cursors = if delay is none or exit_delay % 2 == 0 { at(position) } else { [] }
    }

    written += interval?.written else 0
    file = FileState { size: written, available: written, is_active: interval is not none }
    events = if delay == 0 { governor.exit(file) } else { governor.next(file, cursors) }
    if events.any(event => event is :risk(_)) { was_warned = true }
    if delay == 0 { break }
    delay = delay.map(left => left - 1)
  }

  expect governor.run.verdict is not none
  if position < intervals.sum(interval => interval.written) {
    expect governor.run.verdict != :complete and was_warned
  }
}
