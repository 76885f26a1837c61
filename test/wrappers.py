#!/usr/bin/env python3
"""Whatever a reader is wrapped in, it's held back, and all of it runs again once it's released."""
import itertools
from station import *

RECORDED = GAP + MIB // 8

WRAPPERS = {
    "relay": RELAY,
    "timeout": ["timeout", "600"],
    "setsid": ["setsid", "--wait"],
    "pipeline": ["sh", "-c", '"$@" | cat', "sh"],
}


@one_by_one(itertools.product(WRAPPERS, repeat=2))
def a_reader_in_two_wrappers(outer, inner):
    expect_complete(hold_and_close([*WRAPPERS[outer], *WRAPPERS[inner], *READER], size=RECORDED))


@case
def a_reader_that_is_held_by_a_second_governor_stays_held():
    with recording(sound(RECORDED)), open("other", "wb", 0) as other:
        other.write(sound(2 * GAP))
        inner = [os.environ["PROGRAM"], "--file=day", f"--min-gap={GAP}", "--settle=200ms"]
        governor = govern([*inner, *READER], file="other")
        expect_held_behind(RECORDED)
    wait_for(lambda: log().count("the reader is released") == 2)
    open("hurry", "w").close()

    # The outer governor never saw its own file read.
    expect_exit(governor, 4, "DOUBTFUL")
    assert "COMPLETE: the reader stayed behind" in log()
