#!/usr/bin/env python3
"""--max-gap keeps one large advance from making the gap wide for the rest of the day."""
from second_run import *

FISH = "chinook 1\nsockeye 2\nchinook 3\nsockeye 4\nchinook 5\nsockeye 6\nchinook 7\n"

# It reads 20 bytes of the 70, and then stands in for a recorder that comes back with 10 more.
READS_A_PART = "exec 3< day; dd bs=20 count=1 <&3 2> /dev/null; sleep 0.3; "
READS_A_PART += "echo sockeye 8 >> day; sleep 1"

# Once the gap has grown, it reads on at 2 MB a second, like READER.
SKIPS = [sys.executable, "-c", """
import os, time
file = os.open("day", os.O_RDONLY)
os.symlink(f"/proc/{os.getpid()}", "reader")
os.symlink(f"reader/fdinfo/{file}", "cursor")
os.lseek(file, 6 << 20, os.SEEK_SET)
while "the gap is now" not in open("log").read():
    time.sleep(0.01)
total = 0
while block := os.read(file, 4096):
    total += len(block)
    if not os.path.exists("hurry"):
        time.sleep(0.002)
print(total)
"""]


def govern_fish(options, reader):
    """Starts on a finished recording, with no --min-gap but what's in `options`."""
    recording(FISH).close()
    return run_program(["--file=day", "--settle=50ms", *options.split(), *reader])


@side_by_side([
    ("--max-gap 64M", "gap 16.0 MiB"),
    ("--max-gap 16M", "gap 16.0 MiB"),
    ("--min-gap 1M --max-gap 1024K", "gap 1.0 MiB"),
])
def a_ceiling_that_is_never_reached(options, gap):
    expect_result(govern_fish(options, ["cat", "day"]), 0, "COMPLETE", FISH)
    assert gap in log() and "--max-gap" not in log()


@side_by_side([(60, 0, "COMPLETE"), (59, 4, "DOUBTFUL")])
def the_narrower_gap_decides_whether_the_reader_stopped_short(ceiling, code, verdict):
    governor = govern_fish(f"--min-gap 4 --max-gap {ceiling}", ["sh", "-c", READS_A_PART])
    expect_result(governor, code, verdict, FISH[:20])
    assert ("stopped short" in log()) == (code == 4)
    assert log().count("--max-gap") == 1
    expect_in_order("being written again", f"--max-gap has kept the gap at {ceiling} B")


@case
def a_first_run_that_stops_short_of_the_narrower_gap_is_followed_by_another():
    reader = two_runs(READS_A_PART, "echo second run")
    governor = govern_fish("--min-gap 4 --max-gap 59 --rerun", reader)
    expect_second_run(governor, "DOUBTFUL", "second run\n")


@case
def the_ceiling_applies_to_the_second_run_too_and_is_only_logged_once():
    reader = two_runs(READS_A_PART, READS_A_PART)
    governor = govern_fish("--min-gap 4 --max-gap 59 --rerun", reader)
    expect_result(governor, 4, "DOUBTFUL", FISH[:20])
    assert log().count("stopped short") == 2 and log().count("--max-gap") == 1


# The reader skips 6 MiB, which is more than the lowest of these ceilings.
@side_by_side([("8M", 8), ("6M", 6), ("5M", 6), ("24M", 24), ("1G", 24)])
def a_reader_that_skips_ahead_is_held_at_the_gap_that_is_logged(ceiling, gap):
    with recording(sound((gap + 7) * MIB)):
        governor = govern(SKIPS, [f"--max-gap={ceiling}"])
        wait_for(lambda: position() >= 7 * MIB and state() == "T")
        assert position() < 7 * MIB + GAP
    hurry_after_release()
    expect_result(governor, 0, "COMPLETE", f"{(gap + 1) * MIB}\n")
    assert f"the gap is now {gap}.0 MiB" in log()
    lines = [line.split("keep-behind: ")[1] for line in log().splitlines() if "--max-gap" in line]
    capped = f"--max-gap has kept the gap at {gap}.0 MiB, where it would have been 24.0 MiB"
    if ceiling == "5M":
        capped += ", but can't take it below the largest advance"
    assert lines == ([capped] if gap < 24 else [])
