# Keep the Reader Behind

A program that starts on a recording that's still being written will quit when it catches up with the
recorder, and its result will cover only a part. `keep-behind` lets it start early all the same. It runs
the program, and pauses it whenever it gets near the end of the file. Once the recorder has closed the
file, the program runs freely. It's for Linux, and changes none of your files.

This page calls your program the *reader*, and `keep-behind` the *governor*. The *gap* is how far behind
the recorder the reader is kept.

## Running it
Build it with Stet, from this folder:

    stet build -o tmp/keep-behind

Give it the recording, and then the reader's own command line. Here a loop stands in for the
recorder, and a checksum for the analysis:

    for i in $(seq 100); do head -c 1M /dev/urandom; sleep 0.05; done > tmp/day.raw &
    sleep 1
    tmp/keep-behind --file tmp/day.raw md5sum tmp/day.raw

After about six seconds, that prints the checksum of the whole recording. The log's last line gives the
result, and so does the exit code:

    keep-behind: COMPLETE: the reader stayed behind until the recording was finished

Run it as the file's owner and the recorder's user, or as root. The file has to be on a local disk.
**A wrong result can still pass as COMPLETE,** so read [the limits](#limits) before you rely on one.

The reader gets the governor's standard output and error, its standard input unless that's a terminal,
and any other descriptors that it was started with. The log goes to standard error, and shows the gap as
it grows, any moment when the reader may have reached the end, and the time gained. That's how long the
reader ran before the recording was finished. If the log is held up, as by Ctrl-S or a full pipe, the
reader is governed as usual. The lines come out when it flows again, and the governor waits for that to
exit.

| Option | Default | |
|-|-|-|
| `--min-gap SIZE` | 16M | The smallest gap. Raise it if the reader's first burst can be larger, or lower it for a small file |
| `--max-gap SIZE` | none | A ceiling on the gap, which only a larger advance can pass. It can't be less than `--min-gap` |
| `--interval DURATION` | 10ms | The time between samples while the reader runs |
| `--settle DURATION` | 1s | How long the file has to stay closed. Raise it if the recorder closes it between blocks |
| `--rerun` | | Runs the reader again if an early start goes wrong |
| `--hold SIZE` | 256M | The most of the first run's output that `--rerun` holds in memory |

| Exit code | The result is |
|-|-|
| 0 | COMPLETE |
| 1 | FAILED: the reader stayed behind, but failed for a reason of its own |
| 2 | missing, since the reader was never started |
| 3 | INCOMPLETE: the reader exited before the recording was finished, or had to be stopped. With `--rerun`, also that held output was lost, or the second run never started |
| 4 | DOUBTFUL: it exited afterward, but may have reached the end before, or stopped short, or the file was replaced |

## How it works
Each sample reads the writers' and the reader's positions from /proc. The available data ends at the
slowest writer, less any zeros just before it, so reserved space doesn't count. The gap is four
times the reader's largest advance between two samples, unless `--max-gap` narrows it. A reader that's
within the gap gets SIGSTOP, along with all that it started, and SIGCONT when the recorder has moved on.
Parents are stopped first and resumed last, so a script with job control doesn't find its step stopped.

A reader that ran at all before the recording was finished also has to get to the end. The furthest
that it was seen has to be within the gap of the end of the finished recording's data. That's the gap
at its exit, and exactly a gap short is within it. Otherwise its result is DOUBTFUL, and the log says
that it stopped short, with both byte positions. A reader that first starts after the recording is
finished may read as little as it likes.

## Putting a ceiling on the gap
One large advance, such as a seek past the start, makes the gap four times that for the rest of the day.
After an advance of 60 MiB it's 240 MiB, and `--max-gap 80M` keeps it to 80. The log says so once, the
first time that the ceiling keeps the gap narrower on an unfinished recording. With `--rerun`, it applies
to both runs.

**The gap is still never less than the largest advance.** So after an advance of 100 MiB, `--max-gap 80M`
gives a gap of 100 MiB.

A low ceiling costs safety, so only use it for a reader that you know:
- The margin is what allows for a late sample, or a burst that's faster than any before. With less of
  it, the reader is likelier to reach the end. Its result is then flagged, and it has to run again.
- The same gap decides whether the reader stopped short. So a quick one that reads the rest and exits
  between two samples is likelier to be DOUBTFUL, though its result is whole.

## Running the reader again
With `--rerun`, a first run that's INCOMPLETE or DOUBTFUL, or started early and FAILED, is followed by
a second, as soon as the recording is finished and the first has gone. A first run that may have
reached the end, or prints more than `--hold`, isn't waited for: it gets SIGTERM, and five seconds to
clean up. The exit code, the time gained and the log's last line are the last run's. There's never a
third run, and no second after an interruption, a wait at the terminal or a failure of the governor's.

**A reader that writes its own files has to be safe to run twice.** The governor undoes nothing, so
one that adds to a table would add to it again, and may have been stopped halfway the first time.

Two things are kept in memory:
- **The first run's standard output,** up to `--hold` bytes. It's printed when the run is over, unless
  there's to be a second or the run was cut short. The second's goes straight through, and so does
  standard error in both. After `> out`, the first run prints to a nameless file in /dev/shm, which
  needs room for it, and for a moment the output takes twice its size. A reader that opens
  `> /dev/stdout` empties that file, as it would `out`. Otherwise it prints to a pipe, even at a terminal.
- **All that the first run is sent of a pipe on standard input,** with no limit, so that the second
  gets the same. The pipe is read up to 128 KiB ahead of the reader, whether or not it wants it. A file
  is opened again instead, and takes no memory. So use `< day` and not `cat day |`, which would give
  both runs the same part of the recording.

## Unwritten space
A recorder may reserve space behind its own position, as by seeking to the file's last byte, and fill it
later by mmap or pwrite. Until then that's zeros, and looks just like a silence. So there's one rule:
**the reader is kept out of a blank, 4 KiB of zeros, until the recorder has gone on for another MiB and
left it blank.** If the blank gets filled in, or the file has holes, the reader waits until the recording
is finished. So a silence that's written out only delays the reader briefly. One that's skipped by a seek
gains no more time that day, and nor does any silence on a disk that compresses.

## Limits
### A wrong result can pass
Each of these can end in COMPLETE, with code 0.

**The reader may stop early, or meet the end unseen.**
- A recorder that closes the file for longer than `--settle` is taken to have finished.
- A reader that stops within the gap of the end isn't noticed. The gap can be as wide as the recording:
  one that reads the first quarter in a single call, and stops there, can pass.
- A command that reads the file twice is judged by the pass that gets furthest. So in
  `sh -c 'count day; md5sum day'`, a count that stops short can pass. Give each its own governor.
- The samples can't see a reader that visits the end and comes back between two of them.
- In a file that ends in zeros, data that lies beyond a MiB of zeros isn't looked for, unless a writer
  was seen there. A reader that leaves it unread passes.

**The reader's own input or output may be spoiled.**
- A pause can cut short a write to a pipe, a socket or a terminal, with or without `--rerun`. Most
  programs then write the rest. One that doesn't check how much was taken, as with Python's `os.write`,
  loses it. Send such a reader's output to a file, with `> out`.
- At a terminal, the reader's standard input is empty. So a question there gets an empty answer, and the
  reader may go on with that. Give it the answer by a pipe or a file.
- With `--rerun`, a descriptor such as `3< list` or `<(command)` reaches the second run as the first left
  it. So the second only gets what the first hasn't read of it.
- The reader doesn't get variables whose names begin with `STET_`.
- A script with job control can find its step stopped, and go on without it, if the script itself takes
  over a second to stop, or someone else resumes it during a pause.

**Unwritten space may be read as data.**
- It's only looked for in spots. A run of zeros can be missed if it's shorter than 64 KiB, or than a
  five-hundredth of the recording so far. The first 64 KiB are a header, and aren't looked at.
- Space that holds anything but zeros, such as padding or an old recording, counts once the recorder's
  position has passed it.
- Space that the disk has allocated, as by fallocate or by writing zeros, is taken for a silence if the
  recorder goes on for a MiB beyond it before it starts to fill it. So is a hole, if it's smaller than
  64 KiB, or if several samples find as much allocated beyond the recorder's position and not yet filled.
  That takes space that's allocated in advance, or a recorder that's nearly always in mid-write.

**The recording may change unnoticed.**
- If the recorder starts again behind the reader, the result is flagged, but only by a spot check. That's
  of the 4 KiB after the first 64 KiB, and the last 4 KiB that were read, so a change anywhere else isn't
  noticed.
- A new take that fits in the first 64 KiB can pass unnoticed, since a header of that size may be updated
  freely.
- If the governor has seen yesterday's file closed, it takes all of it for data, even once the recorder
  starts on it. So a reader that gets ahead of the recorder is only caught by the spot check. Remove the
  old file, or start the recorder first.
- If the recorder writes over yesterday's file and doesn't cut it short, a last write can be missed. That's
  one that's still under way when the recorder is last seen, or leaves the file's time as it was. A reader
  that stops before that write passes.
- A file that has the recording's name only between two samples isn't noticed.
- If the reader opens the file for writing too, or the file's name is removed, only a search of /proc can
  show whether a recorder is left. That can't see another user's recorder, unless it's run as root.

### A run can be flagged, even if its result is whole
- A reader that asks for the file's size when it opens it, and reads just that much, can't usefully
  start early. If it's flagged, `--rerun` gives the whole result in a second run.
- A reader that starts early and means to read only a part is flagged. So is one that suddenly reads all
  the rest and exits between two samples.
- A reader that reads by mmap or pread has no position, and can't be held back. If it starts early, it's
  flagged unless its position is seen near the end all the same.
- A burst far beyond any before it can still cross the gap, and under a low `--max-gap`, so can one
  that's just beyond. The result is then flagged.
- If the terminal stops the governor's whole job, as when another command in its background pipeline
  asks a question, the reader can run on unheld. It's flagged if it meets the end.
- Updating a header of more than 64 KiB behind the reader can be flagged.
- If the recorder writes over yesterday's file and doesn't cut it short, the old bytes that are left may
  count as data. They always do if the governor has seen that file closed. A reader that leaves them
  unread is then flagged.
- If another file takes the recording's name while the reader runs, the log says "replaced", and a result
  that would be COMPLETE is DOUBTFUL, even if the reader did it. `--rerun` then refuses a second run, with
  code 3. Just removing the file changes nothing. Nor does replacing a recording that still has another
  name, once the reader has been seen to have it open.
- If the first run has moved a descriptor on the recording itself, as after `3< day`, there's no second
  run, and the result is INCOMPLETE.
- The reader can't ask for anything at the terminal itself, as one does for a password through /dev/tty.
  If it tries, the governor stops it within three seconds, logs that it was waiting for the terminal, and
  exits with code 3. One that only polls the terminal, with its echo still on, isn't found until you type
  a line.
- At a terminal, a process that someone else stops can be taken to be waiting for it, which ends the
  run in the same way. That's one that's set-user-ID, or has /dev/tty open and a parent that heard of
  the stop.

### A run can wait for good, or gain little time
- Two governors whose readers open the file to read and write wait for each other for good. An idle
  viewer that has it open for writing holds the reader too.
- A helper that the reader leaves running keeps the verdict back, until it has exited too.
- A reader that notes its progress in the recording crawls, since the file has to settle again after
  each change.
- A recorder that writes by mmap or pwrite doesn't move its position, so the reader usually waits until
  it's finished.
- After a long run of zeros, or with a recorder that reserves space and reopens the file for each block,
  little time may be gained.
- On a machine with thousands of open files, a recorder that starts after the governor takes a while to
  be found: about three seconds for each thousand. No time is gained until then.
- If the reader opens the file for writing too, or the file's name is removed, the search of /proc delays
  the release by a few tenths of a second, or longer among tens of thousands of open files.
- If the recorder leaves reserved space behind and the reader doesn't read it, the governor may have
  to, to find the data's end. That delays the exit by a second or two for each GiB.

### Shells and signals have some surprises
- `--rerun` eats the list of a `while read` loop, since it reads ahead on standard input. Give the governor
  `< /dev/null` there.
- A reader in its own session is left paused if the governor's helper process, which ps shows as
  `stet-exec`, is killed.
- If the governor was started with SIGQUIT ignored, as after a script's `&`, SIGQUIT still interrupts
  it. But it then sometimes exits with code 131, when it should end by the signal. A shell reports 131
  for both.

## What's proved and what's only tested
The compiler proves the statements in the next three lists. The last list has what's only tested.

Here the recording is *finished* once the samples have shown it closed and unchanged for `--settle`, and
the kernel or a search has found no writer at the end of that time. **That it really is closed is only
tested.**

**These hold of the governor's decisions,** for any samples:
- The gap is four times the largest advance between two samples, or `--min-gap` if that's more. It
  never shrinks during a run, or between the runs.
- With `--max-gap`, the gap stops growing at the ceiling, unless an advance of either run is larger. The
  gap is then that advance. A ceiling never widens the gap, or takes it below `--min-gap`.
- The ceiling is reported at just one sample in all: the first of an unfinished recording at which it
  keeps the gap narrower.
- The available data never passes the file's size or any writer that's seen, and never ends in a zero.
  Space that the writers were last seen short of doesn't count while they're out of sight. Nor does it
  once they've closed the file, unless the file has been cut shorter.
- A long run of zeros, as under "Unwritten space", is only let through once the recording is finished, or
  the data has gone on since a blank was found. This supposes that the file holds still during a sample.
- The reader isn't let run on an unfinished recording until a writer's position has been seen, or
  there's data beyond the smallest size that the file has had.
- Until the recording is finished, the decision for a reader within the gap is to pause it. Once the
  recording is finished, the decision is to let it run.
- An exit gets code 3, unless the recording was finished at the samples both before and after it.
- There are just four *risks*, or signs that the reader may have reached the end. A run that shows one
  can't get code 0. The first three only count until the reader is released:
  - It's seen at or past the furthest that the data was known to reach.
  - It was seen with the file open, and has closed it.
  - Data behind it is found to have been recorded over.
  - It was let run on a recording that was known to be unfinished, and exits without being seen to move.
- A reader that started before the recording was finished can't get code 0 if the furthest that it was
  seen is more than the gap short of the data's end. One that's never seen counts as being at byte 0.
  So code 0 doesn't prove that it read everything, and proves little if the gap is wide or the file small.
- Once the reader has started, a sample that shows another file under the name is reported once, and
  rules out code 0. That's unless the recording has another name, and an earlier sample showed it open.
- A good reader's result is COMPLETE. Until the recording is finished, a good reader keeps the file open,
  and is only seen inside data that was already available. It's seen to move to within `--min-gap` of
  the data's end, and it exits with success after the release. This supposes that the recorder cuts off
  no data and records over none, that some is available whenever the file is closed, and that it isn't
  replaced.
- Any reader that succeeds on a recording that was closed and unchanged all along gets COMPLETE too,
  unless it's replaced.
- The time gained is the sum of the times between samples for which the reader was let run on an
  unfinished recording. It's never more than the recording took to finish.

**These hold of what it does with its decisions:**
- A sample looks at the file's size, then its writers, then the reader's positions, then whether
  the reader has exited, and then the file's name. The size is read again if no writer is left.
  If only an earlier search says that the file is closed, an exit doesn't pass without a fresh look.
- Each decision to pause or resume is carried out. The signal is sent to the reader's group, and to
  each of its processes that's found. The only other pause is for Ctrl-Z.
  When the governor gives up on the reader, it resumes it and then kills it.
- While the reader may run, each of its processes that's newly found is sent SIGCONT too, since one
  that's forked across a pause can be born stopped. So is a wrapper that's found to have stopped
  itself, as `script` does.
- Each new risk, the release and the time gained are passed to the log, and the outcome comes last.
  What's logged between two runs is only tested.
- The exit code is the outcome's, unless a signal ends the governor. In that case, stopping the reader
  and logging are never left until after the governor has begun to end.
- The code that takes the samples and controls the reader never writes to standard error itself.
- Without `--rerun`, the reader is started with the governor's standard output, and its standard input
  unless that's a terminal.
- The result is judged by the end that's found in the finished file. The search is only skipped if
  no end within the file could change the outcome.
- If the file stays as it was at the last sample, that end is its last byte that isn't zero, short of
  any space that NOTES.md's rule takes to be reserved. It leaves out no data that has been available.
- The governor itself changes no file, apart from making and emptying one for held output. The limits in
  package.stet check at run time that it changes nothing outside /dev/shm.

**These hold with `--rerun`:**
- The reader is started again just if the first run is INCOMPLETE or DOUBTFUL, or started early and
  FAILED, unless the governor gives up. It's never started a third time.
- The second run only starts after the first was found to have gone, and a later sample showed that the
  recording was finished. It begins with the first's gap and ceiling, and none of its risks, positions
  or time.
- A first run isn't waited for once it has a risk or has printed too much. The last run is never left
  before its end, unless the governor gives up.
- The first run's output goes to a pipe or a file of the governor's, and the second's straight through.
  Exactly `--hold` bytes of it can be kept, and no more. They're only printed if the run is COMPLETE, or
  started late and FAILED, and never if there's a second run. If there's no second run and they weren't
  printed, the exit code is 3.
- What's said above of a good reader is about the judging of a first or only run. Its result is still
  INCOMPLETE if it prints more than `--hold`, or its output can't be written.

**The rest is only tested.** The proofs are about what the samples show, and not what happens between
them. If a call to the system fails, the governor gives up in place of the above. Only tests cover these:
- Finding the writers and the reader's processes, telling them apart, and reading their positions and
  states, through whichever threads they have left. That includes telling that no writer is left, and
  how old that knowledge is.
- That what the recorder writes becomes available, and how soon. So it isn't proved that any time is
  gained. After a long run of zeros, the reader can be held for minutes.
- Noticing that the reader is waiting for the terminal, and how soon.
- That a file in /dev/shm is kept near `--hold`, and only dropped if it's over that or out of room.
- That a blank which is filled in, or a file with holes, keeps the reader waiting.
- That space which is taken to be reserved really is. The limits have the cases where it may not be.
- Noticing that data was recorded over, or that another file has the recording's name.
- That a `--max-gap` below `--min-gap` is refused.
- That parents are stopped first and resumed last.
- That a signal has its effect, that a failure or an interruption leads to giving up, that the reader
  then gets its five seconds, and that it dies with the governor.
- That the held output is all that the first run printed, that it goes to a file after `> out`, that
  the second run gets the same input, and that a pipe isn't read far ahead. That a first run has its five
  seconds, and when it has really gone.
- The log's wording and writing, that the samples go on while it's held up, and that no line is lost.
- How far apart the samples are, and that a suspension gains no time. Nothing checks that the line of
  progress comes once a minute.

The tests in src/ use a fake /proc and modeled readers. The scripts in test/ use real processes, and
need Python 3 and util-linux. Those in slow/ need an idle machine, so they're run by hand. To check
a change, run `stet prove --thorough`, and then `stet test --thorough --scripts`.
