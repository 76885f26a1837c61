import unix { FakeStderr, FakeTerminal }

with Stderr = FakeStderr.new(), Terminal = FakeTerminal { attached: false }, Backlog = Lines()

data GaveUp {}

fn messages() -> List<Text> {
  Stderr.bytes.utf8_lossy().lines().map(line => copy (line.cut_last(' ').1 else ""))
}

test "each line is written once and in order, however the work ends" (
  waits: List<Bool>,
  fails_at_end: Bool,
) {
  write_during(() => {
    for number, does_wait in waits {
      log("{number}")
      if does_wait { _ = tasks.sleep(1ms) }
    }

    if fails_at_end { fail GaveUp {} }
  }) catch _ {}

  expect messages() == List.filled_by(waits.size, number => "{number}")
}

test "a line whose write fails is kept for later" {
  Stderr.write.answer_next(:failed(:full))
  write_during(() => {
    log("first")
    log("second")
    flush(1s)
  })

  expect messages() == ["first", "second"]
}
