import ./pace { Descriptor }

fn new_governor() -> Governor { Governor(min_gap: 10, settle: 2s) }

fn recording(available: Size) -> FileState { FileState { size: 1000, available, is_active: true } }
fn closed(available: Size) -> FileState { FileState { size: 1000, available, is_active: false } }

fn at(position: Size) -> List<Cursor> {
  [Cursor { descriptor: Descriptor { pid: 100, number: 3 }, position }]
}

// Takes a sample, a second after the previous one.
fn Governor.next(edit self, file: FileState, cursors: List<Cursor>) -> List<Event> {
  @observe(Sample { elapsed: @elapsed + 1s, file, cursors })
}

test "the reader doesn't start until there's more than a gap of data" {
  var governor = new_governor()
  expect not governor.may_run()
  _ = governor.next(recording(10), [])
  expect not governor.may_run()
  _ = governor.next(recording(11), [])
  expect governor.may_run()
}

test "a burst widens the gap, and the reader is paused until the recorder is that far ahead" {
  var governor = new_governor()
  _ = governor.next(recording(100), [])
  expect governor.next(recording(100), at(20)) == [:gap_grew]
  expect not governor.may_run()
  expect governor.next(recording(101), at(20)) == []
  expect governor.may_run()
}

test "the reader is released once the file has stayed closed for the settling time" {
  var governor = new_governor()
  for file in [closed(5), closed(5), recording(5), closed(5), closed(5)] {
    expect governor.next(file, []) == []
    expect not governor.may_run()
  }

  expect governor.next(closed(5), []) == [:finished]
  expect governor.next(closed(5), at(5)) == []
  expect governor.may_run()
}

test "the reader is held back again if the recording is reopened" {
  var governor = Governor(min_gap: 10, settle: 0s)
  expect governor.next(closed(5), []) == [:finished]
  expect governor.next(recording(6), at(1)) == [:reopened]
  expect not governor.may_run()
}

test "the time gained leaves out waiting, pauses and what follows the release" {
  var governor = Governor(min_gap: 10, settle: 0s)
  _ = governor.next(recording(0), [])
  _ = governor.next(recording(12), [])
  _ = governor.next(recording(12), at(1))
  _ = governor.next(recording(12), at(2))
  _ = governor.next(recording(12), at(2))
  _ = governor.next(closed(12), at(2))
  _ = governor.next(closed(12), at(9))
  expect governor.time_gained == 2s
}

type Amount = Int where 0 <= it <= 40
data Interval { written: Amount, burst: Amount }

test "a reader whose bursts stay within the gap never reaches the end" (intervals: List<Interval>) {
  var governor = new_governor(), written = 0, position = 0, largest = 0
  for interval in intervals {
    // The worst order is for the reader to go first.
    if governor.may_run() {
      advance = min(interval.burst, max(10, 4 * largest))
      largest = max(largest, advance)
      position += advance
      expect position < written
    }

    written += interval.written
    _ = governor.next(recording(written), at(position))
    expect governor.may_run() == (written - position > max(10, 4 * largest))
  }
}
