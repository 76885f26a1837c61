#!/usr/bin/env python3
"""A pause doesn't change a reader's answer, even if it watches for its own children to stop."""
import itertools
from station import *


def expect_same_answer(wrapper, options=()):
    """The wrapper runs the usual reader, which is paused a dozen times."""
    with recording(sound(GAP)) as day:
        governor = govern([*wrapper, *READER], options)
        for _ in range(12):
            day.write(sound(16 << 10))
            time.sleep(0.25)
        expect_held_behind(day.tell())
    expect_complete(governor)
    assert "again" not in log()


@side_by_side([(step, *options) for step in ['"$@" > n', '"$@" > n & wait'] for options in [[], ["--rerun"]]])
def a_bash_script_with_job_control(step, *options):
    expect_same_answer(["bash", "-c", f"set -m; {step}; cat n", "bash"], options)


def watcher(placement, wait):
    """Returns a wrapper that fails if it ever finds its child stopped."""
    return [sys.executable, "-c", f"""
import os, subprocess, sys, time
child = subprocess.Popen(sys.argv[1:], preexec_fn={placement})
while not (news := os.waitpid(child.pid, os.WUNTRACED | {wait}))[0]:
    time.sleep(0.0005)
sys.exit("it was stopped" if os.WIFSTOPPED(news[1]) else os.WEXITSTATUS(news[1]))
"""]


WATCHERS = {
    "bash": ["bash", "-c", 'set -m; "$@"; exit', "bash"],
    "same group": watcher("None", "0"),
    "own group": watcher("os.setpgrp", "0"),
    "polls": watcher("os.setsid", "os.WNOHANG"),
}


@side_by_side(itertools.product(WATCHERS, repeat=2))
def no_process_ever_finds_its_child_stopped(outer, inner):
    expect_same_answer([*WATCHERS[outer], *WATCHERS[inner]])
