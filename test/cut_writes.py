#!/usr/bin/env python3
"""Output that goes to a file is whole, even if the reader is paused in the middle of a write."""
import itertools
from station import *

BLOCK = 4096

# It prints each of the first blocks many times over, and doesn't check how much was taken.
PRINTS = """
import os, sys, time
day, times = os.open("day", os.O_RDONLY), int(sys.argv[1])
for _ in range(64):
    data = os.read(day, 4096) * times
    os.write(1, data)
while os.read(day, 4096):
    if not os.path.exists("hurry"):
        time.sleep(0.002)
"""


def expect_whole_output(program, times, options):
    with recording(sound(GAP)) as day:
        governor = govern([sys.executable, "-c", program, str(times)], options)
        for _ in range(16):
            day.write(sound(4 * BLOCK))
            time.sleep(0.15)
    hurry_after_release()
    expect_exit(governor, 0, "COMPLETE")
    assert "again" not in log()
    with open("day", "rb") as day, open("result", "rb") as result:
        assert all(result.read(BLOCK * times) == day.read(BLOCK) * times for _ in range(64))
        assert not result.read()
    os.remove("result")


@case
def a_first_run_that_prints_a_mebibyte_at_a_time():
    expect_whole_output(PRINTS, MIB // BLOCK, ["--rerun"])


WRITES = {
    "write": "os.write(1, data)",
    "writev": "os.writev(1, [data[:7], data[7:]])",
    "from a child": "os.wait() if os.fork() else os._exit(os.write(1, data) and 0)",
    "from a thread": "thread = threading.Thread(target=os.write, args=(1, data)); thread.start(); thread.join()",
    "by name": "os.write(os.open('/dev/stdout', os.O_WRONLY | os.O_APPEND), data)",
}


@side_by_side(itertools.product(WRITES, [8, 300], [(), ("--rerun",)]))
def however_the_reader_writes_and_whatever_the_options(way, times, options):
    expect_whole_output("import threading" + PRINTS.replace("os.write(1, data)", WRITES[way]), times, options)
