#!/usr/bin/env python3
"""However a stretch is recorded again, a result that passes is that of the finished recording."""
import itertools
import signal
from station import *

TAKE = GAP + MIB // 2
HELD = TAKE - GAP


def in_place(day):
    pass


def emptied(day):
    day.truncate(0)


def emptied_and_reserved(day):
    day.truncate(0)
    day.truncate(2 * TAKE)


START, AROUND, AHEAD = range(0, HELD // 2), range(HELD // 2, TAKE), range(TAKE - MIB // 4, TAKE)


@one_by_one(itertools.product(
    [in_place, emptied, emptied_and_reserved], [range(TAKE), START, AROUND, AHEAD], [True, False]
))
def a_stretch_that_is_recorded_again(prepare, stretch, is_by_same_writer):
    with recording(sound(TAKE)) as day:
        governor = govern()
        expect_held_behind(TAKE)

        # It all happens between two samples.
        governor.send_signal(signal.SIGSTOP)
        with open(os.dup(day.fileno()), "wb", 0) if is_by_same_writer else create("r+b") as again:
            prepare(again)
            again.seek(stretch.start)
            again.write(sound(len(stretch)))
            again.truncate(TAKE)
            again.seek(TAKE)
        governor.send_signal(signal.SIGCONT)
    hurry_after_release()
    code = governor.wait(60)
    is_right = open("result").read() == checksum_of("day")
    assert code == (0 if is_right else 4)
