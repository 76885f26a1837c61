#!/usr/bin/env python3
"""A reader that asks at the terminal is stopped, and the log says why."""
from station import *


@case
def a_reader_that_asks_for_a_password():
    create().close()
    _keyboard, terminal = os.openpty()
    reader = ["sh", "-c", "read answer < /dev/tty || exit 9; cat day"]
    governor = govern(reader, launcher=AT_TERMINAL, stdin=terminal)
    wait_for(lambda: "starting the reader" in log())
    governor.wait(3)
    expect_exit(governor, 3, "INCOMPLETE")
    assert "waiting for the terminal" in log()
