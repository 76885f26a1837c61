# Notes

## Open questions
- **When have the writers closed the file for good?** Some recorders close it between blocks. The
  recording counts as finished once it has stayed closed and unchanged for `--settle`, which is 1s.
- **Are zeros at the end data?** They can't be told from reserved space, so they only count once
  something else follows them. A recording of nothing but zeros is safe, but gains no time.
- **What if the recorder leaves reserved space behind?** The spec says both to release the reader
  fully and never to count that space. The reader is released, and the log warns of the zeros.
- **How is a result flagged?** By the exit code and the log's last line. The governor doesn't know
  where the reader puts its result, and changes no file.
- **What if the reader may have reached the end, but exits after the recording is finished?** It may
  have stopped reading there, so its result is flagged as doubtful.

## Rules that must always hold
1. Unwritten space reserved at the file's end never counts as available data.
2. The gap is never less than the largest advance seen between samples.
3. Until the recording is finished, a reader that's seen within the gap is paused.
4. Once the recording is finished, the reader isn't held back.
5. If the reader exits before the recording is finished, its result is flagged as incomplete.
6. Any moment when the reader may have reached the end is logged, and its result isn't passed as
   complete.
7. The governor never changes the recording, and never leaves a paused reader behind.

## Other rules
- The file has to exist when the governor starts. It's followed if it's renamed, but if its name no
  longer leads to it when the reader is due to start, the run is refused.
- The reader starts once more than a gap of data is available. A file that's closed and unchanged
  from the start has to settle first.
- A seek forward is an advance like any other, so a long one makes the gap wide for the whole run.
- Samples start a millisecond apart, and spread out to `--interval`. While the reader is held they're
  at least 100ms apart. The log has a line of progress each minute.
- The search for new writers rests for a second between passes. A writer counts once it's found, and
  until the first one is, no more data counts.
- Bytes other than zeros count as data once every writer has passed them. So a recorder that's seen
  while it fills its space with another pattern, or that skips ahead, is taken at its word.
- While no writer is in sight, the kernel is asked by taking a lease for an instant. A recorder that
  reopens the file with O_NONBLOCK just then is told to try again.
- If the file is written again after the release, the reader is held back again.
- The reader has exited when all of its processes have. None of them counts as a writer.
- The reader gets the governor's standard input, unless that's a terminal.
- SIGINT, SIGTERM, SIGHUP and SIGQUIT give the reader SIGTERM and five seconds, log its result as
  incomplete, and end the governor by the same signal. If the governor is killed, so is the reader.
  Ctrl-Z suspends both.
