#!/usr/bin/env python3
"""The reader stays behind whatever happens to the log, and no line is lost."""
from station import *

FIRST = 2 * GAP - MIB // 2

# Once `go` exists, its first read widens the gap by a MiB, which calls for a line in the log.
BURSTS = ["sh", "-c", 'until [ -e go ]; do sleep 0.01; done; exec "$@" burst', "sh", *READER]


@case
def ctrl_s_at_the_logs_terminal():
    keyboard, terminal = os.openpty()
    with create() as day:
        day.write(sound(FIRST))
        governor = govern(BURSTS, stderr=terminal)
        os.close(terminal)
        screen = subprocess.Popen("exec cat >> log 2> /dev/null", shell=True, stdin=keyboard)
        wait_for(lambda: "starting the reader" in log())
        os.write(keyboard, b"\x13")
        time.sleep(0.2)
        open("go", "w").close()
        wait_for(lambda: position() > 0 or os.path.getsize("result") > 0)
        wait_for(lambda: state() in ["T", None])
        assert state() == "T", "the reader has run into the end"
    os.write(keyboard, b"\x11")
    hurry_after_release()
    screen.wait(60)
    expect_complete(governor)
