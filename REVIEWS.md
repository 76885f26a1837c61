# Reviews

## 2027-01-09, at 6ff5483

I ran the built program on live recordings, with the default options unless others are given. Below,
"the counter" is a Python loop that reads `day` at up to 200 MiB a second until it meets the end, and
prints how much it got. Data has no zeros unless that's said.

These gave the right result, or a rightly flagged one: md5sum, cat, wc, grep, gzip, zstd, tar and cp as
readers; the ticket's two cases in words; a ceiling below the advance, and the edges of each size and of
`--hold`; odd bytes in names, arguments and the environment; links, renames and a file cut short; header
updates; one governor inside another; `--rerun` with 200 MiB through both pipes, with `< day`, and with
closed or full streams; SIGINT, SIGTERM and SIGKILL; and a reader that asks at the terminal.

### Bugs, worst first

**1. A reader that opens the file to read and write is released while the recorder has it open, and a
part passes as COMPLETE.**
- Input: `day` has 30 MiB. The counter opens it with `r+b`, as Fortran does by default, and never writes.
  Forty times, 100ms apart, the recorder opens the file, appends 1 MiB and closes it. It then opens it
  once more, waits 5s with it open, and appends 30 MiB.
- Right: the reader is held until that last close, and prints 100. The file is never closed for more
  than 100ms before then. SPEC.md releases the reader once the writers have closed the file, and flags one
  that exits earlier (rule 5). With `rb`, that's what happened each time.
- Seen, in four runs of six: a second or so into the wait, "the recording is finished at 70.0 MiB". The
  reader printed 70, and the result was COMPLETE, with code 0.
- A shell loop of `head >> day` as the recorder did it too, in one run of five. So did `--settle 5s` with a
  wait of 20s, while another process had 4,000 files open. So did an `rb` reader, when `day` was removed
  during the run and the recorder wrote through a hard link.

**2. If the recorder starts again by removing the file, the abandoned recording passes as COMPLETE.**
- Input: the counter starts early, at 30 MiB a second. At 70 MiB the recorder closes `day`, removes it, at
  once creates it again, and writes 200 MiB at 30 MiB a second.
- Right: a flagged result. README.md says "If the recorder starts again behind the reader, the result is
  flagged", and it is when the file is cut short instead. What was read no longer exists under any name.
- Seen: the reader printed 70, and the result was COMPLETE, with code 0, while `day` was still being written.
  The log has nothing about it.
- It can also leave the reader loose on the new file. `day` has 40 MiB and is closed, and the reader is
  `sh -c 'sleep 2; cat day | wc -c'`. After 1.6s the recorder removes `day`, and writes a new one of
  100 MiB. The reader met its end at 44 MiB, and got COMPLETE, with code 0. Had the file been replaced
  just before the reader's start, NOTES.md says that the run would be refused.

**3. After a stretch of zeros, the reader is held for minutes behind data that's already written.**
- Input: the recorder has written 60 MiB of data and then 300 MiB of zeros, as for a silence, when the
  governor starts. Half a second later it goes on with data, at 5 MiB a second.
- Right: the reader starts within seconds. NOTES.md says that "bytes other than zeros count as data once
  every writer has passed them", and that zeros count once something else follows them.
- Seen: "0 B available in a file of 958.0 MiB" after two minutes, with the last 598 MiB all data. The reader
  started after 121s. Its result was whole, so only time is lost.
- In the middle of a run, 20s of zeros at 30 MiB a second kept the reader paused for more than 50s after
  the data came back. The log had "120.0 MiB available in a file of 1.8 GiB".
- A recorder that reserves 1 GiB, and opens the file for each block, gained no time in a recording of
  600 MiB that took a minute. The log had "0 B available" at the end of that minute.

### For the owner to decide
README.md or NOTES.md allows each of these. I saw each, and all but the last two end in COMPLETE.

- **The gap can excuse most of the recording.** A reader took the file's size, 103 MiB, and read that much in
  one call. That made the gap 412 MiB, so it passed on a recording of 400 MiB, and `--rerun` didn't run it
  again. Should one advance widen what a reader may leave unread?
- **A reader that's never seen at all passes on a small file.** One read all of a closed file of 2 MiB, and
  worked on for 3s. Meanwhile the recorder came back with 12 MiB more, and the log said so. The reader
  had really met the end, but it passed, with or without `--rerun`.
- **A recorder that's away for over a second is taken to have finished.** After a break of 2s, the result
  covered 70 MiB of 100. On an empty file whose recorder started 2s late, it covered nothing.
- **A second pass covers for the first.** `wc -c < day` and then the counter, in one command, printed 41 MiB
  and 140. A reader that sought the end for its size and came back wasn't noticed either.
- **A second run gets what's left of another descriptor.** With `--rerun` and `3< list`, it got none of the list.
- **The reader may count what isn't today's data.** After 100 MiB were recorded over yesterday's 200, it
  read 200, with no warning. With 40 MiB of reserved space left behind it read that too, with a warning.
- **Changes that aren't looked for.** A MiB was written over, 10 MiB into the file and behind the reader. In
  another run, 40 MiB were written by pwrite beyond a run of zeros, and left unread.
- **Any program that has the file open for writing holds the reader,** even an idle viewer at byte 0. The
  reader never started, and the log doesn't say which process it's waiting for.
- **Reserved space that's left behind delays the exit.** With 32 GiB of it, all a hole, that was 59s.

The known fault with SIGQUIT is still there: code 131 in four runs of twenty.

## 2027-01-09, again, at 9409515

I ran the built program where the review above didn't look, and didn't try its bugs again. "The counter"
and the defaults are as above. Unless more is said, `day` has 40 MiB at the start, and the recorder keeps
it open and adds 60 more at 20 MiB a second.

These gave the right result, or a rightly flagged one: Node, Perl, sort, xz, strace, flock and xargs as
readers; a reader that renames, links or removes the file afterward; options and `--` among its arguments;
the edges of both durations; two governors whose readers only read; a terminal that hangs up, with and
without `nohup`; Ctrl-Z and `bg`; `--rerun` with 5 GiB through each pipe, and with a socket or a
non-blocking pipe for output; and 100,000 reopenings with O_NONBLOCK, of which none was refused. In 300
random runs, with seven kinds of recorder that write in order, code 0 always came with the right checksum.
Memory stayed at 3 MiB for 100s of a reader that forks without a break.

### Bugs, worst first

**1. If the recorder sizes its file by seeking, unwritten space is read as data, and passes as COMPLETE.**
- Input: the recorder makes `day` 200 MiB long by seeking to its last byte and writing a zero. It maps the
  file, and fills the two halves side by side, as two channels, each at 2 MiB a second. The governor starts
  a second later, and the reader counts the MiB that aren't zeros.
- Right: 200. README.md says that with a recorder that writes by mmap or pwrite "the reader waits until it's
  finished". That's what happens if the file is sized by ftruncate.
- Seen, in all four runs: the reader printed 147, and the result was COMPLETE, with code 0. It was started
  after 22s of the 50. One of the runs had `--rerun`, and in another the recorder used pwrite.
- One channel is enough if the last byte is a space instead of a zero. With 40 MiB written, the log had
  "200.0 MiB available", against rule 1. The recorder went on to 140 MiB, and the reader printed 45 or 46 and
  got COMPLETE, in all three runs. NOTES.md takes a recorder that skips ahead at its word, but SPEC.md says
  that reserved space never counts.

**2. A script with job control skips the step that's paused, and its wrong result passes as COMPLETE.**
- Input: the reader is `bash -c 'set -m; ./count > n; echo "total: $(cat n)"'`, where `count` is the counter.
- Right: "total: 100", as on a finished recording, or else a flagged result. Holding a reader back
  shouldn't change its answer.
- Seen, in every run, with or without `--rerun`: bash said "Stopped" and went on to its next command while
  the counter was still reading. The output was "total: ", and the result was COMPLETE, with code 0.
- It's the same with `./count > n & wait`, and with `bash -ic` under `script`. A script file that's run at a
  terminal did it without even saying "Stopped".

**3. Two governors on one recording wait for each other for good, if their readers open it to read and write.**
- Input: two governors are started a second apart, each with the counter, which opens `day` with `r+b` and
  never writes.
- Right: both print 100 soon after the recorder has closed the file, as they do with `rb`, and as one does
  alone. For two passes over the file, README.md says to "Give each its own governor".
- Seen, in all seven runs, with starts up to a second apart: neither reader was released. Three minutes after
  the recorder had closed the file, one log had "46.0 MiB read, 30.8 MiB available in a file of 100.0 MiB",
  with no word of why. The review above has an idle viewer that holds the reader, but that ends when the
  viewer does. Here nothing ends until a governor is interrupted.

**4. On a machine with many open files, a reader that opens the file to read and write is released minutes late.**
- Input: twenty idle processes have 1,000 descriptors each on /dev/null. The counter opens `day` with `r+b`,
  and never writes. The recorder was there before the governor, and closes the file after 3s.
- Right: the release comes about a second after the close, as it did with `rb`. NOTES.md says that the
  recording is finished once it has stayed closed and unchanged for `--settle`. README.md only warns that
  open files delay finding a recorder that starts later.
- Seen: the run took 132s, against 4s with `rb`. The result was whole, and the log said "time gained: 503ms".

**5. If the governor's helper process is killed, a reader in its own session is left paused.**
- Input: the reader is `setsid -w ./count`. While it's held, SIGKILL goes to the governor's child, which ps
  shows as `stet-exec`, or to both that and the governor.
- Right: none of the reader is left, as when the governor alone is killed. Rule 7 says that it never leaves
  a paused reader behind.
- Seen, both ways: the counter was still there, stopped, after the governor had gone. When only the helper
  was killed, the log said "the reader was killed by signal 9", and the exit code was 3.

### For the owner to decide
I saw each of these. README.md or NOTES.md allows the first five, and neither mentions the last two.

- **A question on standard input gets an empty answer at a terminal.** `read kind; grep -c "$kind" day` counted
  every line and got COMPLETE, though `coho` had been typed. NOTES.md says that a terminal isn't passed on,
  but README.md promises code 3 for a reader that asks "for anything at the terminal".
- **A new take can go unnoticed in a small file.** With `--min-gap 8K`, the recorder emptied 39 KiB of text
  and at once wrote 49 KiB of other text. The reader counted 6,420 old lines and 3,580 new ones, and got
  COMPLETE. Nothing in the first 64 KiB is watched, and here that's the whole recording.
- **`--rerun` eats a shell loop's list.** `ls a b c | while read f; do keep-behind --file $f --rerun cat $f; done`
  only did `a`, and said nothing of the rest. Without `--rerun` it did all three.
- **A reader that notes its progress in the file's header crawls.** On a finished recording of 20 MiB, one that
  takes under 2s alone took 139s, and was DOUBTFUL. With `--rerun` it took 279s, and was DOUBTFUL again.
- **A helper that the reader leaves running keeps the verdict back.** After `setsid sleep 60 &`, the count was
  done but the governor waited, and didn't say what for. With `--rerun`, interrupting it lost the output.
- **The terminal can stop the governor and leave the reader running.** In a background pipeline, the next
  command asked at the terminal, which stopped the whole job. The reader ran on unheld, and was DOUBTFUL.
- **The reader doesn't get variables whose names begin with `STET_`.** That's the way of Stet's library.
