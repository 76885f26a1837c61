import system { FakeStdout }

type Limit = Int where 0 <= it <= 40

test "output is printed unchanged if it fits, and otherwise none is kept" (
  chunks: List<List<u8>>,
  limit: Limit,
) with Stdout, Console = FakeStdout.new() {
  var output = Output { sink: :pipe(none), limit }, whole = List<u8>()
  for chunk in chunks {
    output.add(chunk)
    whole.extend(chunk)
  }

  output.print()
  expect output.is_dropped == (whole.size > limit)
  expect Stdout.out == if whole.size > limit { [] } else { whole }
}
