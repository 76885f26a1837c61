#!/usr/bin/env python3
"""A first run that may have reached the end is stopped, and all of it is gone before the second."""
from second_run import *

# It's seen with the file open, and then closes it.
CLOSES = "exec 3< day; until [ -e go ]; do sleep 0.01; done; sleep 0.5; exec 3<&-"

# A child that has made `pids` is ready.
CHILD = "sh -c 'echo $$ > new; mv new pids; exec sleep 60'"

# It only succeeds if that child has gone.
ALONE = '! grep -qs "^State:.[^Z]" /proc/$(cat pids)/status && cat day'


def spoil(first):
    """Returns the governor, and a time just before the first run was told to stop."""
    governor = rerun(two_runs(f"echo partial; {first} & {CLOSES}; wait", ALONE))
    wait_for(lambda: os.path.exists("pids"))
    open("go", "w").close()
    spoiled_at = time.monotonic()
    wait_for_first_verdict()
    return governor, spoiled_at


# Each first run, and the least time for which it has to be left alive.
FIRST_RUNS = {
    "obeys": (CHILD, 0),
    "ignores it": (f"trap '' TERM; {CHILD}", 5),
    "cleans up slowly": (f"trap 'sleep 2; exit' TERM; {CHILD}", 2),
    "leaves a child that ignores it": (f"(trap '' TERM; exec {CHILD})", 5),
    "has a child outside its group": (f"setsid {CHILD}", 0),
    "has one there that ignores it": (f"(trap '' TERM; exec setsid {CHILD})", 5),
}


@side_by_side([(kind,) for kind in FIRST_RUNS])
def a_spoiled_run_is_stopped(kind):
    first, least_time = FIRST_RUNS[kind]
    with recording(DAY):
        governor, spoiled_at = spoil(first)
    expect_second_run(governor, "INCOMPLETE", DAY)
    assert least_time <= time.monotonic() - spoiled_at < (5 if least_time == 0 else 15)
    assert "it has closed the file" in log()


WRAPPERS = {"bare": [], "own group": ["setsid", "-w"], "relay": RELAY}


@side_by_side([(wrapper,) for wrapper in WRAPPERS])
def a_paused_run_gets_one_sigterm_and_can_clean_up(wrapper):
    jumps = """
import os, signal, time
signal.signal(signal.SIGTERM, lambda *_: print("term", file=open("signals", "a"), flush=True))
os.lseek(os.open("day", 0), 0, 2)
while not os.path.exists("signals"):
    time.sleep(0.01)
time.sleep(0.5)
print("cleaned", file=open("signals", "a"), flush=True)
"""
    with recording(DAY):
        reader = [*WRAPPERS[wrapper], sys.executable, "-c", jumps]
        governor = rerun([*two_runs('"$@"', "cat day"), "sh", *reader])
        wait_for_first_verdict()
    expect_second_run(governor, "INCOMPLETE", DAY)
    assert open("signals").read() == "term\ncleaned\n"


@case
def the_recording_has_to_settle_again_if_the_first_run_writes_as_it_goes():
    with recording(DAY):
        governor, _ = spoil(f"trap 'sleep 1; echo coho 5 >> day; exit' TERM; {CHILD}")
    expect_second_run(governor, "INCOMPLETE", DAY + "coho 5\n")
    expect_in_order("released", "being written again", "released", "starting the reader again")


@case
def what_outlives_the_keeper_of_the_first_run_is_stopped_too():
    first = f"(trap '' TERM; exec setsid {CHILD}) & sleep 1; kill -KILL $PPID"
    with recording(DAY):
        governor = rerun(two_runs(first, ALONE))
        wait_for_first_verdict()
    expect_second_run(governor, "INCOMPLETE", DAY)


@case
def an_interruption_while_the_first_run_is_being_stopped():
    with recording(DAY):
        governor, _ = spoil(f"trap 'sleep 2; exit' TERM; {CHILD}")
    governor.terminate()
    expect_no_second_run(governor, -signal.SIGTERM)
    assert state(f"/proc/{int(open('pids').read())}") is None


@case
def a_suspension_takes_none_of_the_time_to_clean_up():
    with recording(DAY):
        governor, _ = spoil(f"trap 'sleep 1; sleep 1; : > cleaned; exit' TERM; {CHILD}")
        governor.send_signal(signal.SIGTSTP)
        wait_for(lambda: state(f"/proc/{governor.pid}") == "T")
        time.sleep(5)
        assert not os.path.exists("cleaned")
        governor.send_signal(signal.SIGCONT)
    expect_second_run(governor, "INCOMPLETE", DAY)
    assert os.path.exists("cleaned")


@case
def a_second_run_that_may_have_reached_the_end_runs_on():
    second = "exec 3< day; cat <&3 > /dev/null; echo coho 5 >> day; sleep 1; echo done"
    with recording(DAY):
        governor = rerun(two_runs("exit", second))
        wait_for_first_verdict()
    expect_result(governor, 4, "DOUBTFUL", "done\n")
