# Notes

## Rules that must always hold
1. Unwritten space never counts as available data, whether it's at the file's end or behind the recorder,
   within the limit that README.md gives. A silence that the recorder seeks over is unwritten space too.
2. The gap is never less than the largest advance seen between samples, even if that's more than
   `--max-gap`.
3. Until the recording is finished, a reader that's seen within the gap is paused, unless it's being
   stopped for good.
4. Once the recording is finished, the reader isn't held back.
5. If the reader exits before the recording is finished, its result is flagged as incomplete.
6. Any moment when the reader may have reached the end is logged, and its result isn't passed as
   complete.
7. The governor never changes the recording, and never leaves a paused reader behind.
8. A reader that started early, and was never seen within the gap of the end of the finished
   recording's data, never gets exit code 0.
9. A reader that's seen to stay behind and read the whole recording, and succeeds, gets COMPLETE, except
   under rule 16. With `--rerun`, a first run's output also has to fit in `--hold`, and be written.
10. When SIGINT, SIGTERM, SIGHUP or SIGQUIT interrupts a reader that has started, and the log can be
    written, its last line is INCOMPLETE, and none of the reader's processes is left.
11. A log that can't be written never lets the reader reach the end.
12. The reader never waits at the terminal for good.
13. With `--rerun`, standard output never has a byte from a run that was dropped, and exit code 0 means
    that it has all the output of one COMPLETE run.
14. The second run never starts before the recording is finished, or while any of the first is left.
    There's never a third.
15. A ceiling never makes the gap wider than it would have been, or narrower than `--min-gap`.
16. If another file takes the recording's name between the reader's start and its exit, the log says
    "replaced", and the result isn't COMPLETE. That's unless the recording still has another name, and the
    reader was already seen to have it open. A recording that loses that other name before the exit is
    flagged too.
17. While a recorder keeps the file open for writing, the recording isn't finished, however the reader
    opened it.
18. None of the reader's processes finds that a pause has stopped its child, within README.md's limits.

## Other rules
- The recording is finished once it has stayed closed and unchanged for `--settle`.
- No more data counts once a blank has been found behind the writers, until README.md's rule for a
  silence is met, or the slowest writer goes back. That includes what came before the blank in the same
  sample. If the blank was in over 256 MiB of new data, the recorder has to go on by a 256th of that.
- Until the recording is finished, a silence also waits for at least five samples. Those that find no
  holes in the file have to outnumber those that find some by five.
- Zeros at the end only count as data once something else follows them. A recording of nothing but
  zeros is safe, but gains no time.
- A finished recording's blanks count as data if it's reopened, unless it has holes. Then a reader that
  has passed one is flagged.
- If the recorder leaves reserved space behind, the reader is released, and the log warns of the zeros.
- The finished recording's data ends at its last byte that isn't zero. If a MiB of zeros follows the
  furthest writer, the file ends in 4 KiB of zeros, and it hasn't changed since the writer was first
  seen there, all the rest is taken to be reserved, and isn't searched. Data that has been available
  never is.
- An old recording that follows the furthest writer is taken to be reserved too, if it filled the file
  when the governor started, and the file hasn't changed since the writer was first seen there. A write
  that was under way just then is missed, and so is one that leaves the file's time as it was.
  Otherwise the old bytes count toward the end.
- A recorder near the start of a file that was seen closed may be updating its header or recording over
  it. The reader is held behind it once it's found, but the bytes that were available still count as
  data. A reader that gets past the recorder into them is only flagged if a watched piece changes.
- The first 64 KiB are a header, which may change behind the reader. Two pieces of 4 KiB are watched:
  the one after the header, and the last that the reader has passed. If either changes, the result is
  doubtful.
- The reader's processes and descriptors are judged as one, by the furthest.
- A result is flagged by the exit code and the log's last line, and none of the user's files is changed.
- A reader that may have reached the end, but exits after the recording is finished, is doubtful.
- A reader that stops short and fails is FAILED. Only a run that would be COMPLETE is flagged as short.
- The file has to exist when the governor starts. It's followed if it's renamed, but if its name no
  longer leads to it when the reader is due to start, the run is refused.
- A replacement is logged once in a run, and stands even if the name is given back. It only changes a
  result that would be COMPLETE, and doesn't stop a first run.
- The reader starts once more than a gap of data is available, and the file can't just be holding an
  old recording: a writer has been found, or data has been added at its end. Failing that, the file has
  to settle first.
- A seek forward is an advance like any other, so a long one makes the gap wide for the whole run.
  `--max-gap` can bring that down to the seek's own length, but no further.
- The log names `--max-gap` once, at the first sample of an unfinished recording at which the gap is
  narrower than it would be without it. The gap needn't have grown. If the advance came after the
  release, the line only comes if the recording is reopened.
- Samples start a millisecond apart, and spread out to `--interval`. For a reader that started early,
  that goes on after the release. While the reader is held they're at least 100ms apart. The log has a
  line of progress each minute.
- The search for new writers rests for a second between passes. A writer counts once it's found, and
  until the first one is, no more data counts. While the reader is held, a pass takes about 3 seconds
  for each thousand descriptors that are open on the machine.
- Bytes other than zeros count as data once every writer has passed them, unless a blank is in the way.
  So a recorder that's seen while it fills its space with another pattern, or that skips ahead over an
  old recording, is taken at its word.
- While no writer is in sight, the kernel is asked by taking a lease for an instant. A recorder that
  reopens the file with O_NONBLOCK just then is told to try again.
- The kernel can't say whether a recorder has the file open if the reader has opened it for writing, or
  its name was removed. The release then also waits for a quick search of every process's descriptors
  and mappings, which begins once `--settle` is over. A recorder that comes back after that may take a
  while to be found, but it's looked for again at the reader's exit.
- If the file is written again after the release, the reader is held back again, and counts as having
  started early. Just opening it for writing does that too, though while the reader lives it may take
  100ms to count, since it could be the reader itself.
- A process, whether the reader's or a recorder, is followed for as long as any of its threads lives.
- The reader has exited when all of its processes have. None of them counts as a writer, but
  if one changes the file or its time, the file has to settle again.
- A pause stops each parent before its children, and waits up to a second in all for parents to stop.
  They're resumed in the opposite order. A parent can still get SIGCHLD, and hear that a child has gone on.
- Each of the reader's processes gets one extra SIGCONT, at the first sample that finds it and lets
  the reader run. That goes on after the release. One that this user may not signal goes without.
- While the reader may run, any of its processes that's stopped, but has a child that isn't, is resumed.
  Others that someone else has stopped are left so, until the next pause ends.
- The reader gets the governor's standard input, unless that's a terminal, and any other descriptors
  that the governor was started with.
- SIGINT, SIGTERM, SIGHUP and SIGQUIT give the reader's processes SIGTERM, and kill what's left of
  the reader five seconds later. The governor then ends by the same signal, and a second one doesn't
  hurry it. Under `nohup`, SIGHUP changes nothing. README.md gives a known fault with SIGQUIT.
- A reader that's waiting for the terminal is found within half a second, and killed a second after
  SIGTERM. After `stty tostop`, writing to the terminal counts too.
- Linux won't say why a process is stopped once its parent has collected that news, or if it's
  set-user-ID. At the governor's terminal, such a process is waiting if it has /dev/tty open or can't be
  looked into. So the run is given up even if someone else stopped it, since rule 12 outranks leaving it so.
- A reader that only polls the terminal, and hasn't changed its modes, is found once a line is typed.
- While the log is held up, its lines wait in memory, and the reader is governed and gains time as
  usual. The governor doesn't exit until they're written, even after a signal. A write that fails,
  as on a full disk, is tried again, so a line is only lost if that still fails when the run is over.
- If the governor is killed, so is the reader. Ctrl-Z suspends both.
- If the search for the data's end fails or is interrupted, the result is logged as incomplete.

## With --rerun
- The reader runs again if its first run is INCOMPLETE or DOUBTFUL, started early and FAILED, or printed
  more than `--hold`. It doesn't after an interruption, a wait at the terminal or a failure of the
  governor's own, even one that comes while the first run is being stopped.
- A first run that may have reached the end, or has printed too much, is logged as INCOMPLETE at once.
  Each of its processes gets SIGTERM, and what's left is killed five seconds later, not counting Ctrl-Z.
  If one can't be killed, there's no second run.
- Between the runs, samples are 100ms apart whatever the `--interval`, and the line of progress shows
  nothing as read.
- The second run keeps only the first's gap. It runs to its own end, and the exit code, the last line
  and the time gained are its own. If it can't start, the result is INCOMPLETE.
- `--max-gap` applies to both runs, and rule 2 counts the advances of both. The log's line about it comes
  once in all, which may be between the runs, or in the second for an advance of the first's.
- If the governor's standard output is a file, the first run prints to a nameless one in /dev/shm, which
  is opened to append just if that is. Otherwise it prints to a pipe. If no file can be made there, the
  run is refused. If /dev/shm fills up, that's like printing more than `--hold`. If the output reaches
  `ulimit -f`, the result is INCOMPLETE, with no second run.
- Held output is printed after the reader has exited and before the verdict. If that fails or is
  interrupted, the result is INCOMPLETE, and the part that was written stays.
- A file on standard input is opened again for the second run, to read only, where the first began.
  Any other input but a terminal or /dev/null reaches both runs through a pipe, as does a file that this
  user can't open. That's read up to 128 KiB ahead of the reader, even one that never reads it. If it
  can't be read, the result is INCOMPLETE.
- Other descriptors reach the second run as the first left them. If the first has moved one that's open
  on the recording, as after `3< day`, the second doesn't start, and the result is INCOMPLETE.
