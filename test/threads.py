#!/usr/bin/env python3
"""A process is followed for as long as any of its threads lives."""
from station import *

FIRST = GAP + MIB // 4


def without_main_thread(program):
    """Returns a command that runs a Python program in a second thread, once the first has ended."""
    return [sys.executable, "-c", f"""
import ctypes, os, sys, threading, time

def work():
    while open("/proc/self/stat").read().rsplit(") ", 1)[1][0] != "Z":
        time.sleep(0.01)
    os.symlink(f"/proc/{{threading.get_native_id()}}", "worker")
    exec({program!r}, {{}})
    sys.stdout.flush()
    os._exit(0)

threading.Thread(target=work).start()
ctypes.CDLL(None).pthread_exit(None)
"""]


@case
def a_reader_whose_main_thread_has_ended():
    with create() as day:
        day.write(sound(FIRST))
        governor = govern(without_main_thread(READER[-1]))
        wait_for(lambda: state("worker") == "T" or governor.poll() is not None)
        time.sleep(0.3)
        assert state("worker") == "T"
    expect_complete(governor)
