#!/usr/bin/env python3
"""A reader that asks at the terminal is stopped, and the log says why. No other is."""
import itertools
from station import *

ASKS = ["sh", "-c", "read answer < /dev/tty || exit 9; cat day"]

QUESTIONS = {
    "read": ASKS,
    "stty": ["sh", "-c", "stty -echo < /dev/tty; " + ASKS[-1]],
    "getpass": [sys.executable, "-c", "import getpass; getpass.getpass()"],
    "stubborn": ["sh", "-c", "trap '' TERM; " + ASKS[-1]],
}

# Runs a command as a job, and collects the news that it has stopped, which /proc then forgets.
COLLECTS = [sys.executable, "-c", """
import os, subprocess, sys
child = subprocess.Popen(sys.argv[1:], preexec_fn=os.setpgrp)
while os.WIFSTOPPED(os.waitpid(child.pid, os.WUNTRACED)[1]):
    pass
"""]

WRAPPERS = {
    "bare": [],
    "pipeline": ["sh", "-c", '"$@" | cat', "sh"],
    "own group": ["sh", "-c", 'timeout 600 "$@"; exit', "sh"],
    "collects": COLLECTS,
}


def govern_at_terminal(reader, options=()):
    """Returns the governor and the terminal's keyboard."""
    keyboard, terminal = os.openpty()
    return govern(reader, options, AT_TERMINAL, stdin=terminal), keyboard


def expect_given_up(governor):
    wait_for(lambda: "starting the reader" in log())
    governor.wait(5)
    expect_exit(governor, 3, "INCOMPLETE")
    assert "waiting for the terminal" in log()


@side_by_side(itertools.product(QUESTIONS, WRAPPERS, ["10ms", "1h"]))
def a_reader_that_asks(question, wrapper, interval):
    create().close()
    reader = [*WRAPPERS[wrapper], *QUESTIONS[question]]
    expect_given_up(govern_at_terminal(reader, ["--settle=0s", f"--interval={interval}"])[0])


@case
def a_reader_that_asks_through_its_output():
    create().close()
    _keyboard, terminal = os.openpty()
    reader = ["sh", "-c", "read answer <&1"]
    expect_given_up(govern(reader, launcher=AT_TERMINAL, stdin=terminal, stdout=terminal))


@case
def a_reader_that_asks_and_is_then_paused():
    with recording(sound(GAP + 1)):
        reader = ["sh", "-c", 'exec 3< day; "$@" & trap "" TTIN; sleep 0.1; head -c 9 <&3; wait']
        expect_given_up(govern_at_terminal([*reader, "sh", *ASKS])[0])


@side_by_side([
    ("bare", "STOP", ""),
    ("bare", "TSTP", ""),
    ("bare", "STOP", "3<> /dev/tty"),
    ("collects", "STOP", ""),
])
def a_process_that_someone_else_has_stopped_is_left_so(wrapper, name, redirection):
    create().close()
    script = f"exec {redirection}; ln -s /proc/$$ reader; kill -{name} $$"
    governor, _keyboard = govern_at_terminal([*WRAPPERS[wrapper], "sh", "-c", "sleep 1; " + script])
    wait_for(lambda: state() == "T")
    time.sleep(4)
    assert state() == "T"
    os.kill(int(os.path.basename(os.readlink("reader"))), signal.SIGCONT)
    expect_exit(governor, 0, "COMPLETE")


@side_by_side([("STOP",), ("TTIN",)])
def a_stopped_helper_with_no_terminal_is_left_so(name):
    recording(DAY).close()
    script = f"sleep 1 & helper=$!; sleep 0.3; kill -{name} $helper; sleep 4; kill -CONT $helper"
    governor = govern(["sh", "-c", script + "; wait; grep -c coho day"], launcher=["setsid"])
    expect_exit(governor, 0, "COMPLETE")
    assert open("result").read() == "1\n"


@case
def a_reader_that_only_writes_to_the_terminal_is_held_and_released():
    with recording(sound(FIRST)):
        writes = ["sh", "-c", 'exec 3<> /dev/tty; echo counting >&3; exec "$@"', "sh"]
        governor, keyboard = govern_at_terminal([*COLLECTS, *writes, *READER])
        expect_held_behind(FIRST)
        time.sleep(1)
    expect_complete(governor)
    assert b"counting" in os.read(keyboard, 100)


@case
def ctrl_z_and_ctrl_c_reach_the_governor():
    with recording(sound(8 * GAP)):
        governor, keyboard = govern_at_terminal(READER)
        wait_for(lambda: position() > 0)
        os.write(keyboard, b"\x1a")
        wait_for(lambda: state(f"/proc/{governor.pid}") == "T" and state() == "T")
        governor.send_signal(signal.SIGCONT)
        wait_for(lambda: state() != "T")
        os.write(keyboard, b"\x03")
        expect_exit(governor, -signal.SIGINT, "INCOMPLETE")
