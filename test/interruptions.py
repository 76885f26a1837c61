#!/usr/bin/env python3
"""Whatever the reader does about SIGTERM, an interruption ends all of it, and leaves a verdict."""
import itertools
from station import *

# A child that has made `pids` is ready.
CHILD = "sh -c 'echo $PPID $$ > new; mv new pids; exec sleep 20'"

# Each reader, and the least time for which it has to be left alive.
READERS = {
    "ignores it": (f"trap '' TERM; {CHILD} & wait", 5),
    "cleans up slowly": (f"trap 'sleep 3; exit' TERM; {CHILD} & wait", 3),
    "never ends its cleanup": (f"trap 'sleep 20' TERM; {CHILD} & wait", 5),
    "leaves a child that ignores it": (f"(trap '' TERM; exec {CHILD}) & wait", 5),
    "has a child outside its group": (f"trap '' TERM; setsid {CHILD} & wait", 5),
    "stops itself": (f"trap 'while :; do kill -STOP $$; done' TERM; {CHILD} & wait", 5),
}


@side_by_side(itertools.product(READERS, INTERRUPTIONS, [1, 2]))
def an_interrupted_reader(kind, number, times):
    script, least_time = READERS[kind]
    create().close()
    governor = govern(["sh", "-c", script])
    wait_for(lambda: os.path.exists("pids"))
    sent_at = time.monotonic()
    for _ in range(times):
        governor.send_signal(number)
        time.sleep(0.5)

    expect_exit(governor, -number, "INCOMPLETE")
    assert least_time <= time.monotonic() - sent_at < 15
    assert f"interrupted by {number.name}" in log()
    assert all(state(f"/proc/{pid}") is None for pid in open("pids").read().split())
