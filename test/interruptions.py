#!/usr/bin/env python3
"""Whatever the reader does about SIGTERM, an interruption ends all of it, and leaves a verdict."""
from station import *


@case
def a_reader_that_ignores_sigterm():
    create().close()
    governor = govern(["sh", "-c", "trap '' TERM; sleep 20 & echo $$ $! > pids; : > ready; wait"])
    wait_for(lambda: os.path.exists("ready"))
    sent_at = time.monotonic()
    governor.terminate()
    expect_exit(governor, -signal.SIGTERM, "INCOMPLETE")
    assert 5 <= time.monotonic() - sent_at < 15 and "interrupted by SIGTERM" in log()
    assert all(state(f"/proc/{pid}") is None for pid in open("pids").read().split())
