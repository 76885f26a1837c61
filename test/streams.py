#!/usr/bin/env python3
"""The reader has the governor's standard streams, apart from a terminal's input."""
from station import *


def output_of(reader, **options):
    recording(DAY).close()
    expect_exit(govern(reader, **options), 0, "COMPLETE")
    return open("result").read()


def pipe_with(text):
    source, sink = os.pipe()
    os.write(sink, text.encode())
    os.close(sink)
    return source


@case
def the_reader_gets_the_governors_input():
    assert output_of(["cat", "-", "day"], stdin=pipe_with("station 7\n")) == "station 7\n" + DAY
    counts = ["sh", "-c", 'read kind; grep -c "$kind" day']
    assert output_of(counts, stdin=pipe_with("chinook\n")) == "2\n"


@case
def the_reader_gets_no_input_from_a_terminal():
    keyboard, terminal = os.openpty()
    os.write(keyboard, b"station 7\n\x04")
    assert output_of(["cat", "-", "day"], launcher=AT_TERMINAL, stdin=terminal) == DAY


@case
def the_readers_errors_go_to_the_log_in_their_place():
    assert output_of(["sh", "-c", "echo calibrated >&2; grep sockeye day"]) == "sockeye 2\n"
    assert "starting the reader\ncalibrated\n" in log()
