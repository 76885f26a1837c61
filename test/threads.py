#!/usr/bin/env python3
"""A process is followed for as long as any of its threads lives."""
import glob
import itertools
import mmap
from station import *

# Like the usual reader, but each of its threads reads one small block, and hands on to the next.
HANDS_ON = """
import _thread, ctypes, hashlib, os, time
file = os.open("day", os.O_RDONLY)
os.symlink(f"/proc/{os.getpid()}", "reader")
os.symlink(f"reader/fdinfo/{file}", "cursor")
digest = hashlib.sha256()

def hands_on():
    block = os.read(file, 4096 if os.path.exists("hurry") else 200)
    if not block:
        print(digest.hexdigest(), flush=True)
        os._exit(0)
    digest.update(block)
    time.sleep(0.0001)
    _thread.start_new_thread(hands_on, ())

hands_on()
ctypes.CDLL(None).pthread_exit(None)
"""

READERS = {
    "ends first": without_main_thread(READER[-1]),
    "ends later": without_main_thread(READER[-1], main_waits=0.05),
    "hands on": without_main_thread(HANDS_ON),
    "could write": [*without_main_thread(READER[-1]), "read-write"],
}

WRAPPERS = {
    "bare": [],
    "setsid": ["setsid", "--wait"],
    "relay": without_main_thread(RELAY[-1]),
}


def stopped_threads():
    return [thread for thread in glob.glob("reader/task/*") if state(thread) == "T"]


@side_by_side(itertools.product(READERS, WRAPPERS))
def a_reader_whose_main_thread_ends(reader, wrapper):
    with recording(sound(FIRST)):
        governor = govern([*WRAPPERS[wrapper], *READERS[reader]])
        wait_for(lambda: stopped_threads() or governor.poll() is not None)
        time.sleep(0.3)

        # The station looks at the reader through this link.
        thread = os.path.basename(stopped_threads()[0])
        os.remove("reader")
        os.symlink(f"/proc/{thread}", "reader")
        expect_held_behind(FIRST)
    expect_complete(governor)


@case
def a_recorder_whose_main_thread_has_ended():
    records = f"""
import os, time
day = open("day", "wb", 0)
day.write(b"fish" * {FIRST // 4})
open("written", "w").close()
while not os.path.exists("stop"):
    time.sleep(0.01)
"""
    with subprocess.Popen(without_main_thread(records)):
        try:
            wait_for(lambda: os.path.exists("written"))
            governor = govern()
            expect_held_behind(FIRST)
        finally:
            open("stop", "w").close()
    expect_complete(governor)


@case
def a_reader_whose_main_thread_has_ended_is_not_a_writer_by_its_mapping():
    maps = keeps_only_a_mapping(protection=mmap.PROT_READ) + "time.sleep(0.5)"
    recording(b"fish").close()
    expect_exit(govern(without_main_thread(maps)), 0, "COMPLETE")
    assert "being written again" not in log()


@case
def a_reader_whose_main_thread_has_ended_asks_at_the_terminal():
    create().close()
    _keyboard, terminal = os.openpty()
    reader = without_main_thread("open('/dev/tty').read()")
    expect_exit(govern(reader, launcher=AT_TERMINAL, stdin=terminal), 3, "INCOMPLETE")
    assert "waiting for the terminal" in log()
