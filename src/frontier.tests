// Takes one sample of a file with these contents, and returns how much of it is available.
fn Frontier.sample(edit self, file: [u8], writers: Writers) -> Size {
  @observe(file.size, writers)
  @recheck(file.get(@available - 1))
  @confirm(file[@window_start()..@window_end])
  @available
}

fn available_in(file: [u8], writers: Writers) -> Size {
  var frontier = Frontier()
  frontier.sample(file, writers)
}

test "a file that only grows is all data" {
  expect available_in("fish", :at([4])) == 4
  expect available_in("fish", :closed) == 4
  expect available_in("", :at([0])) == 0
}

test "data ends at the writer, even if the reserved space holds an old recording" {
  expect available_in("fishSTALE", :at([4])) == 4
}

test "data ends at the slowest writer, and at the file's end" {
  expect available_in("fish....eel", :at([11, 4])) == 4
  expect available_in("fish", :at([900])) == 4
}

test "zeros behind the writer only count once something follows them" {
  expect available_in([7, 7, 0, 0], :at([4])) == 2
  expect available_in([7, 7, 0, 0], :closed) == 2
  expect available_in([7, 7, 0, 0, 7], :at([5])) == 5
}

test "nothing is added while the writer is hidden" {
  var frontier = Frontier()
  expect frontier.sample("fi", :at([2])) == 2
  expect frontier.sample("fish", :hidden) == 2
}

test "reserved space doesn't count after a close, and what's left after a cut does" {
  var frontier = Frontier()
  expect frontier.sample("fiSTALE", :at([2])) == 2
  expect frontier.sample("fishALE", :closed) == 2
  expect frontier.sample("fish", :closed) == 4
}

test "the data recovers as soon as the writer is back from its header" {
  var frontier = Frontier()
  expect frontier.sample("4fish", :at([5])) == 5
  expect frontier.sample("4fish", :at([1])) == 1
  expect frontier.sample("7fisheel", :at([8])) == 8
}

test "space that's cleared no longer counts, whoever is writing" {
  var frontier = Frontier()
  expect frontier.sample("fish", :closed) == 4
  expect frontier.sample([7, 0, 0, 0], each(Writers.hidden, :closed, :at([4]))) == 1
}

test "data is found behind a run of zeros that's longer than the window" {
  var file = List.filled(2 * window_size + 10, u8(0)), frontier = Frontier()
  file[4] = 7
  expect [0, 0, 5, 5].all(expected => frontier.sample(file, :at([file.size])) == expected)
}

type Count = Int where 1 <= it <= 6
type Step = write(Count) | write_silence(Count) | reserve(Count) | fill_with_zeros(Count) | sample

test "whatever the recorder does, only what it has recorded is available" (steps: List<Step>) {
  var file = List<u8>(), recorded = 0, last_sound = 0, frontier = Frontier()
  for step in steps {
    var position: Size = recorded
    match step {
      :write(count) | :write_silence(count) => {
        file.grow_to(recorded + count, 0)
        for at in recorded..recorded + count {
          file[at] = if step is :write(_) { 7 } else { 0 }
        }

        recorded += count
        if step is :write(_) { last_sound = recorded }
        continue
      }
      :reserve(count) => file.grow_by(count, 9)
      :fill_with_zeros(count) => {
        file.grow_to(recorded + count, 0)
        for at in recorded..recorded + count { file[at] = 0 }
        position = recorded + count
      }
      :sample => {}
    }

    // A sample may only finish the search that the one before it began.
    expect frontier.sample(file, :at([position])) <= recorded
    expect frontier.sample(file, :at([position])) == last_sound
  }
}
