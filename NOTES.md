# Notes

## Open questions
- **When have the writers closed the file for good?** Some recorders close it between blocks. The
  recording counts as finished once it has stayed closed and unchanged for `--settle`, which is 1s.
- **Are zeros at the end data?** They can't be told from reserved space, so they only count once
  something else follows them. A recording of nothing but zeros is safe, but gains no time.
- **What if the recorder leaves reserved space behind?** The spec says both to release the reader
  fully and never to count that space. The reader is released, and the log warns of the zeros.
- **How is a result flagged?** By the exit code and the log's last line. The governor doesn't know
  where the reader puts its result, and changes no file.
- **What if the reader may have reached the end, but exits after the recording is finished?** It may
  have stopped reading there, so its result is flagged as doubtful.

## Rules that must always hold
1. Unwritten space reserved at the file's end never counts as available data.
2. The gap is never less than the largest advance seen between samples.
3. Until the recording is finished, a reader that's seen within the gap is paused.
4. Once the recording is finished, the reader isn't held back.
5. If the reader exits before the recording is finished, its result is flagged as incomplete.
6. Any moment when the reader may have reached the end is logged, and its result isn't passed as
   complete.
7. The governor never changes the recording, and never leaves a paused reader behind.
