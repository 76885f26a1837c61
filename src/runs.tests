import ./fake_reader { cursor }
import ./governor { FileState }

fn sample(elapsed: Duration, available: Size, is_active: Bool, positions: [Size]) -> Sample {
  cursors = positions.map(position => cursor(3, position))
  Sample { elapsed, file: FileState { size: 1000, available, is_active }, cursors }
}

// Otherwise the claim could be true of no real run.
test "an ordinary run meets rule 9's conditions, even if the recorder goes back to its header" {
  samples: List<Sample> = [
    sample(0s, 0, true, []),
    sample(1s, 50, true, []),
    sample(2s, 90, true, [5]),
    sample(3s, 4, true, [10]),
    sample(4s, 90, false, [10]),
    sample(5s, 90, false, [15]),
    sample(6s, 90, false, [85]),
    Sample { ..sample(7s, 90, false, []), has_exited: true },
  ]
  run = Run { min_gap: 10, settle: 1s, samples, closed: 4, settled: 5 }
  claim run.is_valid() and run.keeps_its_data() and run.keeps_its_name()
  claim run.stays_behind() and run.gets_near(90) and run.exits_after_settling()
  expect report.outcome(replay(run), :exited(0), 90) == :complete
  expect replay(run).run.time_gained == 3s
}
