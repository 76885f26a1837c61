import ./fake_reader { at }
import ./governor { FileState, Sample }

// Takes a sample of a file that has no reserved space, a second after the previous one.
fn look(edit state: Governor, size: Size, is_active: Bool, position: Size?) {
  cursors = position.map(at) else []
  file = FileState { size, available: size, is_active }
  _ = state.observe(Sample { elapsed: state.elapsed + 1s, file, cursors })
}

fn exit_code(take state: Governor, ending: Ending = :exited(0)) -> u8 {
  _ = state.observe(Sample { elapsed: 1h, file: state.file, cursors: [], has_exited: true })
  outcome(state, ending, state.file.size).exit_code
}

type Amount = Int where 0 <= it <= 12
type Step = write(Amount) | close | read(Amount) | go_back(Amount)

// This reader stops wherever its steps run out, for no reason that the governor can see.
test "whatever a reader does, its result passes just if it started late or got near the end" (
  first: Amount,
  steps: List<Step>,
  last_steps: List<Amount>,
  headroom: Amount?,
) {
  max_gap: Size? = headroom.map(bytes => 10 + bytes)
  var state = Governor(min_gap: 10, settle: 0s, max_gap: max_gap)
  var size = 10 + first, is_active = true
  var position: Size? = none, furthest = 0, gap = 10, is_early = false
  for step in steps + [Step.close, Step.close] + last_steps.map(count => Step.read(count)) {
    if state.may_run() {
      if is_active { is_early = true }
      from = position else 0
      to = match step {
        :read(count) => min(from + count, size)
        :go_back(count) => max(from - count, 0)
        :write(_) | :close => from
      }

      position = to
      furthest = max(furthest, to)
      widened = 4 * (to - from)
      gap = max(gap, max(to - from, min(widened, max_gap else widened)))
    }

    if step is :write(count) {
      size += count
      is_active = true
      if position is not none { is_early = true }
    }

    if step is :close { is_active = false }
    look(edit state, size, is_active, position)
  }

  is_doubtful = state.run.has_had_risk or (is_early and furthest == 0)
  is_short = is_early and size - furthest > gap
  if not is_doubtful {
    expect exit_code(state) == if is_short { 4 } else { 0 }
    expect exit_code(state, :exited(7)) == 1
  } else if is_short {
    expect exit_code(state) == 4
  }
}

// Returns a governor whose reader started early, and was seen at these places after the finish.
fn seen_at(size: Size, positions: [Size], max_gap: Size? = none) -> Governor {
  var state = Governor(min_gap: 10, settle: 0s, max_gap: max_gap)
  look(edit state, 11, true, none)
  look(edit state, size, false, 1)
  for position in positions { look(edit state, size, false, position) }
  state
}

test "exactly a gap short is within it" {
  expect exit_code(seen_at(13, [3])) == 0
  expect exit_code(seen_at(14, [3])) == 4
}

test "the gap is the one at the exit" {
  expect exit_code(seen_at(51, [11])) == 0
  expect exit_code(seen_at(52, [11])) == 4
}

test "a gap that a ceiling keeps narrow is the one that the reader has to get within" {
  expect exit_code(seen_at(31, [11], max_gap: 20)) == 0
  expect exit_code(seen_at(32, [11], max_gap: 20)) == 4
}

test "a reader that gets near the end may go back to the header" {
  expect exit_code(seen_at(15, [3, 5, 0])) == 0
}

test "a reader started early if the recording is reopened, even if it's held until the finish" {
  var state = Governor(min_gap: 10, settle: 0s)
  look(edit state, 5, false, none)
  look(edit state, 6, true, 1)
  look(edit state, 100, false, 1)
  expect exit_code(state) == 4
}

test calls_for_rerun {
  :complete, true       => false
  :reader_failed, false => false
  :reader_failed, true  => true
  :incomplete, true     => true
  :overflowed, false    => true
  :doubtful, true       => true
  :stopped_short, true  => true
  :replaced, false      => true
}
