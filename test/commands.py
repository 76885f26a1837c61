#!/usr/bin/env python3
"""Whole commands on a small recording that's finished, each with its exit code, output and log."""
from station import *

ROTATES_AND_REMOVES = "mv day old; echo pink 1 > day; sleep 0.3; rm old"


@side_by_side([
    (DAY, "--file tomorrow", ["echo", "started"], 2, "", "tomorrow"),
    (DAY, "--file day", ["./no-such-counter", "day"], 2, "", "no-such-counter"),
    ("", "--file day", ["wc", "-l", "day"], 0, "0 day\n", "COMPLETE"),
    (DAY, "-f day", ["sh", "-c", 'echo "$@"; grep -c chinook day', "sh", "--rerun", "--min-gap", "wide"],
     0, "--rerun --min-gap wide\n2\n", "time gained: 0s"),
    (DAY, "--file day", ["sh", "-c", "head -n 1 day; kill -KILL $$"],
     1, "chinook 1\n", "killed by signal 9"),
    (DAY, "--file day --rerun", ["sh", "-c", "(sleep 0.5; grep coho day) & echo counting"],
     0, "counting\ncoho 4\n", "COMPLETE"),
    (DAY, "--file day", ["sh", "-c", "exec 3<> day; sleep 0.5; cat <&3"], 0, DAY, "COMPLETE"),
    (DAY, "--file day", ["sh", "-c", f"exec 3< day; sleep 0.3; {ROTATES_AND_REMOVES}; sleep 0.3; cat <&3"],
     4, DAY, "replaced"),
])
def a_command(contents, options, reader, code, output, logged):
    recording(contents).close()
    arguments = [*options.split(), "--settle", "50ms", *reader]
    governor = run_program(arguments, stdin=subprocess.PIPE, stdout=subprocess.PIPE)
    assert governor.communicate(timeout=60)[0] == output.encode()
    assert governor.returncode == code and logged in log()
