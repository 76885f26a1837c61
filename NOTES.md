# Notes

## Rules that must always hold
README.md's limits say where the program is known to fall short of these.

1. Unwritten space never counts as available data, whether it's at the file's end or behind the recorder.
   A silence that the recorder seeks over is unwritten space too.
2. The gap is never less than `--min-gap`, or than the largest advance seen between samples in either run,
   even if that's more than `--max-gap`. A ceiling never makes it wider than it would have been.
3. Until the recording is finished, a reader that's seen within the gap is paused, unless it's being
   stopped for good. A log that can't be written never lets the reader reach the end.
4. The recording isn't finished while a recorder keeps the file open for writing, however the reader
   opened it. Once it's finished, the reader isn't held back.
5. If the reader exits before the recording is finished, its result is flagged as incomplete.
6. Any moment when the reader may have reached the end is logged, and its result isn't passed as
   complete.
7. The governor never changes the recording, and never leaves a paused reader behind.
8. A reader that started early, and was never seen within the gap of the end of the finished
   recording's data, never gets exit code 0.
9. A reader that's seen to stay behind and read the whole recording, and succeeds, gets COMPLETE, except
   under rule 10. With `--rerun`, a first run's output also has to fit in `--hold`, and be written.
10. If another file takes the recording's name between the reader's start and its exit, the log says
    "replaced", and the result isn't COMPLETE. That's unless the reader was already seen to have the
    recording open, and it keeps another name. One that loses that name before the exit is flagged too.
11. When SIGINT, SIGTERM, SIGHUP or SIGQUIT interrupts a reader that has started, and the log can be
    written, its last line is INCOMPLETE, and none of the reader's processes is left.
12. The reader never waits at the terminal for good.
13. With `--rerun`, standard output never has a byte from a run that was dropped, and exit code 0 means
    that it has all the output of one COMPLETE run.
14. The second run never starts before the recording is finished, or while any of the first is left.
    There's never a third.
15. None of the reader's processes finds that a pause has stopped its child.

## Other rules
### The data
- Zeros at the end only count as data once something else follows them, so a recording of nothing but
  zeros gains no time. If it's finished with 4 KiB of them, the reader is released, and the log warns.
- No more data counts once a blank has been found behind the writers, not even what came before it in the
  same sample, until it proves to be a silence or the slowest writer goes back. If the blank was in over
  256 MiB of new data, the recorder has to go on by a 256th of that, and not just a MiB. Until the
  recording is finished, the samples that find no holes also have to outnumber the others by five.
- A finished recording's blanks count as data if it's reopened, unless it has holes. Then a reader that
  has passed one is flagged.
- The finished recording's data ends at its last byte that isn't zero, leaving out reserved space. All that
  follows the furthest writer is taken to be reserved if the file hasn't changed since the writer was first
  seen there, and none of it has been available. It also has to be either a MiB of zeros in a file that
  ends in 4 KiB of them, or an old recording that filled the file when the governor started. If the search
  for the end fails or is interrupted, the result is INCOMPLETE.

### The writers
- The search for new writers rests for a second between passes. A writer counts once it's found, and the
  reader is then held behind it, even if it's only updating its header.
- While no writer is in sight, the kernel is asked by taking a lease for an instant. A recorder that
  reopens the file with O_NONBLOCK just then is told to try again.
- If the kernel can't say, the release waits for a search of every process's descriptors and mappings,
  which begins once `--settle` is over. A recorder that comes back after that may take a while to be
  found, but it's looked for again at the reader's exit.
- If the file is written again after the release, the reader is held back again, and counts as having
  started early. Just opening it for writing does that too, though while the reader lives it may take
  100ms to count, since it could be the reader itself.

### The reader
- The file has to exist when the governor starts. It's followed if it's renamed, but if its name no
  longer leads to it when the reader is due to start, the run is refused.
- The reader starts once more than a gap of data is available, and the file can't just be holding an
  old recording: a writer has been found, or data has been added at its end. Failing that, the file has
  to settle first.
- The reader's processes and descriptors are judged as one, by the furthest, and it has exited when they
  all have. None of them counts as a writer, but if one changes the file or just its time, the file has to
  settle again. A process, even a recorder, is followed for as long as any of its threads lives.
- Samples start a millisecond apart, and spread out to `--interval`. For a reader that started early,
  that goes on after the release. While the reader is held they're at least 100ms apart.
- A pause waits up to a second in all for parents to stop. A parent can still get SIGCHLD, and hear that
  a child has gone on.
- While the reader may run, even after the release, each of its processes gets one extra SIGCONT when it's
  first found, unless this user may not signal it. Any that's stopped, but has a child that isn't, is
  resumed too. One that someone else has stopped otherwise waits until the next pause ends.
- A reader that stops short and fails is FAILED, and so is one that fails on a replaced file. A replacement
  stands even if the name is given back, and doesn't stop a first run.

### Signals, the terminal and the log
- SIGINT, SIGTERM, SIGHUP and SIGQUIT give the reader's processes SIGTERM, and kill what's left five
  seconds later. The governor then ends by the same signal, and a second one doesn't hurry it. Under
  `nohup`, SIGHUP changes nothing. If the governor is killed, so is the reader. Ctrl-Z suspends both.
- A reader that's waiting for the terminal is found within half a second, and killed a second after
  SIGTERM. After `stty tostop`, writing to the terminal counts too. If Linux won't say why a process is
  stopped, rule 12 outranks leaving it so.
- The log has a line of progress each minute. A write that fails, as on a full disk, is tried again, so a
  line is only lost if that still fails when the run is over. Even after a signal, the governor waits for
  a log that's held up.
- The line about `--max-gap` comes even if the gap hasn't grown, and may come between the runs or in the
  second. For an advance after the release, it only comes if the recording is reopened.

### With --rerun
- A first run that isn't waited for is logged as INCOMPLETE at once. Its five seconds don't count a
  suspension by Ctrl-Z. If one of its processes can't be killed, there's no second run. Nor is there after
  an interruption or a failure that comes while it's being stopped.
- Between the runs, samples are 100ms apart whatever the `--interval`, and the line of progress shows
  nothing as read.
- The file in /dev/shm is opened to append just if the governor's standard output is. If it can't be made,
  the run is refused. If /dev/shm fills up, that's like printing more than `--hold`. If the output reaches
  `ulimit -f`, the result is INCOMPLETE, with no second run.
- Held output is printed before the verdict. If that fails or is interrupted, the result is INCOMPLETE,
  and the part that was written stays.
- A file on standard input is opened again to read only, where the first run began. Any other input but a
  terminal or /dev/null is treated as a pipe, and so is a file that this user can't open. If it can't be
  read, the result is INCOMPLETE.
