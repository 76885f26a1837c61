# Reviews

## 2027-01-09, at 6ff5483

I ran the built program on live recordings, with the default options unless others are given. Below,
"the counter" is a Python loop that reads `day` at up to 200 MiB a second until it meets the end, and
prints how much it got. Data has no zeros unless that's said.

These gave the right result, or a rightly flagged one: md5sum, cat, wc, grep, gzip, zstd, tar and cp as
readers; the ticket's two cases in words; a ceiling below the advance, and the edges of each size and of
`--hold`; odd bytes in names, arguments and the environment; links, renames and a file cut short; header
updates; one governor inside another; `--rerun` with 200 MiB through both pipes, with `< day`, and with
closed or full streams; SIGINT, SIGTERM and SIGKILL; and a reader that asks at the terminal.

### Bugs, worst first

**1. A reader that opens the file to read and write is released while the recorder has it open, and a
part passes as COMPLETE.**
- Input: `day` has 30 MiB. The counter opens it with `r+b`, as Fortran does by default, and never writes.
  Forty times, 100ms apart, the recorder opens the file, appends 1 MiB and closes it. It then opens it
  once more, waits 5s with it open, and appends 30 MiB.
- Right: the reader is held until that last close, and prints 100. The file is never closed for more
  than 100ms before then. SPEC.md releases the reader once the writers have closed the file, and flags one
  that exits earlier (rule 5). With `rb`, that's what happened each time.
- Seen, in four runs of six: a second or so into the wait, "the recording is finished at 70.0 MiB". The
  reader printed 70, and the result was COMPLETE, with code 0.
- A shell loop of `head >> day` as the recorder did it too, in one run of five. So did `--settle 5s` with a
  wait of 20s, while another process had 4,000 files open. So did an `rb` reader, when `day` was removed
  during the run and the recorder wrote through a hard link.

**2. If the recorder starts again by removing the file, the abandoned recording passes as COMPLETE.**
- Input: the counter starts early, at 30 MiB a second. At 70 MiB the recorder closes `day`, removes it, at
  once creates it again, and writes 200 MiB at 30 MiB a second.
- Right: a flagged result. README.md says "If the recorder starts again behind the reader, the result is
  flagged", and it is when the file is cut short instead. What was read no longer exists under any name.
- Seen: the reader printed 70, and the result was COMPLETE, with code 0, while `day` was still being written.
  The log has nothing about it.
- It can also leave the reader loose on the new file. `day` has 40 MiB and is closed, and the reader is
  `sh -c 'sleep 2; cat day | wc -c'`. After 1.6s the recorder removes `day`, and writes a new one of
  100 MiB. The reader met its end at 44 MiB, and got COMPLETE, with code 0. Had the file been replaced
  just before the reader's start, NOTES.md says that the run would be refused.

**3. After a stretch of zeros, the reader is held for minutes behind data that's already written.**
- Input: the recorder has written 60 MiB of data and then 300 MiB of zeros, as for a silence, when the
  governor starts. Half a second later it goes on with data, at 5 MiB a second.
- Right: the reader starts within seconds. NOTES.md says that "bytes other than zeros count as data once
  every writer has passed them", and that zeros count once something else follows them.
- Seen: "0 B available in a file of 958.0 MiB" after two minutes, with the last 598 MiB all data. The reader
  started after 121s. Its result was whole, so only time is lost.
- In the middle of a run, 20s of zeros at 30 MiB a second kept the reader paused for more than 50s after
  the data came back. The log had "120.0 MiB available in a file of 1.8 GiB".
- A recorder that reserves 1 GiB, and opens the file for each block, gained no time in a recording of
  600 MiB that took a minute. The log had "0 B available" at the end of that minute.

### For the owner to decide
README.md or NOTES.md allows each of these. I saw each, and all but the last two end in COMPLETE.

- **The gap can excuse most of the recording.** A reader took the file's size, 103 MiB, and read that much in
  one call. That made the gap 412 MiB, so it passed on a recording of 400 MiB, and `--rerun` didn't run it
  again. Should one advance widen what a reader may leave unread?
- **A reader that's never seen at all passes on a small file.** One read all of a closed file of 2 MiB, and
  worked on for 3s. Meanwhile the recorder came back with 12 MiB more, and the log said so. The reader
  had really met the end, but it passed, with or without `--rerun`.
- **A recorder that's away for over a second is taken to have finished.** After a break of 2s, the result
  covered 70 MiB of 100. On an empty file whose recorder started 2s late, it covered nothing.
- **A second pass covers for the first.** `wc -c < day` and then the counter, in one command, printed 41 MiB
  and 140. A reader that sought the end for its size and came back wasn't noticed either.
- **A second run gets what's left of another descriptor.** With `--rerun` and `3< list`, it got none of the list.
- **The reader may count what isn't today's data.** After 100 MiB were recorded over yesterday's 200, it
  read 200, with no warning. With 40 MiB of reserved space left behind it read that too, with a warning.
- **Changes that aren't looked for.** A MiB was written over, 10 MiB into the file and behind the reader. In
  another run, 40 MiB were written by pwrite beyond a run of zeros, and left unread.
- **Any program that has the file open for writing holds the reader,** even an idle viewer at byte 0. The
  reader never started, and the log doesn't say which process it's waiting for.
- **Reserved space that's left behind delays the exit.** With 32 GiB of it, all a hole, that was 59s.

The known fault with SIGQUIT is still there: code 131 in four runs of twenty.
