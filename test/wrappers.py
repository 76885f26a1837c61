#!/usr/bin/env python3
"""Whatever a reader is wrapped in, it's held back, and all of it runs again once it's released."""
import itertools
from station import *

FIRST = GAP + MIB // 8

WRAPPERS = {
    "relay": RELAY,
    "timeout": ["timeout", "600"],
    "setsid": ["setsid", "--wait"],
    "pipeline": ["sh", "-c", '"$@" | cat', "sh"],
}


def hold_and_release(outer, inner):
    print(" ", outer, inner, flush=True)
    with create() as day:
        day.write(sound(FIRST))
        governor = govern([*WRAPPERS[outer], *WRAPPERS[inner], *READER])
        expect_held_behind(FIRST)
    expect_complete(governor)


for names in itertools.product(WRAPPERS, repeat=2):
    case(lambda: hold_and_release(*names))


@case
def a_reader_that_is_held_by_a_second_governor_stays_held():
    with create() as day, open("other", "wb", 0) as other:
        day.write(sound(FIRST))
        other.write(sound(2 * GAP))
        inner = [os.environ["PROGRAM"], "--file=day", f"--min-gap={GAP}", "--settle=200ms"]
        governor = govern([*inner, *READER], file="other")
        expect_held_behind(FIRST)
    wait_for(lambda: log().count("the reader is released") == 2)
    open("hurry", "w").close()

    # The outer governor never saw its own file read.
    expect_exit(governor, 4, "DOUBTFUL")
    assert "COMPLETE: the reader stayed behind" in log()
