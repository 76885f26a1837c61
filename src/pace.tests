import ./fake_reader { cursor }

fn gap_after(samples: [List<Cursor>], max_gap: Size? = none) -> Int {
  var pace = Pace(min_gap: 10, max_gap: max_gap)
  for cursors in samples { _ = pace.observe(cursors) }
  pace.gap()
}

test "the gap starts at its minimum" {
  expect gap_after([]) == 10
  expect gap_after([[cursor(3, 2)]]) == 10
}

test "the gap is four times the fastest burst, however long ago that was" {
  expect gap_after([[cursor(3, 5)], [cursor(3, 105)], [cursor(3, 106)], [cursor(3, 106)]]) == 400
}

test "what was read before the first sample is an advance" {
  expect gap_after([[], [cursor(3, 50)]]) == 200
}

test "going back isn't an advance, but going forward again is" {
  expect gap_after([[cursor(3, 5)], [cursor(3, 10)], [cursor(3, 0)]]) == 20
  expect gap_after([[cursor(3, 5)], [cursor(3, 10)], [cursor(3, 0)], [cursor(3, 9)]]) == 36
}

test "a burst counts even behind another descriptor" {
  ahead = [cursor(3, 10), cursor(4, 0)]
  expect gap_after([[cursor(3, 5)], ahead, [cursor(3, 10), cursor(4, 8)]]) == 32
}

test "copying a descriptor, or reopening the file where it left off, isn't a burst" {
  expect gap_after([[cursor(3, 5)], [cursor(3, 10)], [cursor(3, 10), cursor(4, 10)]]) == 20
  expect gap_after([[cursor(3, 5)], [cursor(3, 10)], [], [cursor(4, 12)]]) == 20
}

test "a ceiling stops the widening, and leaves a gap that's under it alone" {
  (max_gap, gap) = each((80, 80), (239, 239), (240, 240), (1000, 240))
  expect gap_after([[cursor(3, 60)]], max_gap) == gap
  expect gap_after([[cursor(3, 2)]], max_gap) == 10
}

test "a ceiling doesn't take the gap below the largest advance" {
  expect gap_after([[cursor(3, 80)]], max_gap: 80) == 80
  expect gap_after([[cursor(3, 81)], [cursor(3, 82)]], max_gap: 80) == 81
}
