#!/usr/bin/env python3
"""A pause doesn't change a reader's answer, even if it watches for its own children to stop."""
from station import *


def expect_same_answer(wrapper, options=()):
    """The wrapper has to run the usual reader to its end, and then print the file `n`."""
    with create() as day:
        day.write(sound(GAP))
        governor = govern([*wrapper, *READER], options)
        for _ in range(12):
            day.write(sound(16 << 10))
            time.sleep(0.25)
        expect_held_behind(day.tell())
    expect_complete(governor)
    assert "again" not in log()


@side_by_side([(step, *options) for step in ['"$@" > n', '"$@" > n & wait'] for options in [[], ["--rerun"]]])
def a_bash_script_with_job_control(step, *options):
    expect_same_answer(["bash", "-c", f"set -m; {step}; cat n", "bash"], options)
