#!/usr/bin/env python3
"""Readers that are ten times as fast as the recorder, with a gap of a few samples,
second runs that have to be on time, and the time that a ceiling on the gap gains.

A governor that's kept off the CPU for 40ms loses such a run, so this needs an idle machine, and
can't run beside the scripts in test/. Run it in an empty folder, with the built program in PROGRAM.
"""
import os
import re
import sys
import threading

sys.path.insert(0, os.path.join(os.path.dirname(os.path.abspath(__file__)), "../test"))
from logs import Pipe, Terminal
from second_run import *


def checksum(delay, pause, start=0):
    """Returns a program that waits for `delay`, and then reads 64 KiB in each `pause`."""
    return f"""
import hashlib, os, time
time.sleep({delay})
file = os.open("day", os.O_RDONLY)
os.lseek(file, {start}, os.SEEK_SET)
digest = hashlib.sha256()
while True:
    due = time.monotonic() + {pause}
    if not (block := os.read(file, 64 << 10)):
        break
    digest.update(block)
    time.sleep(max(due - time.monotonic(), 0))
print(digest.hexdigest())
"""


def start_recorder(mebibytes, per_second=20):
    day, data = create(), sound(mebibytes * MIB)

    def record():
        started_at = time.monotonic()
        with day:
            for number in range(mebibytes):
                day.write(data[number * MIB : (number + 1) * MIB])
                time.sleep(max(started_at + (number + 1) / per_second - time.monotonic(), 0))

    recorder = threading.Thread(target=record)
    recorder.start()
    return recorder


def a_log_that_stalls_for_the_whole_recording(kind):
    recorder = start_recorder(200)
    with kind() as channel:
        reader = [sys.executable, "-c", checksum(1, (64 << 10) / 200e6)]
        governor = govern(reader, ["--min-gap=1M", "--settle=1s"], stderr=channel.sink)
        wait_for(lambda: "starting the reader" in log())
        channel.stall()
        recorder.join()
        time.sleep(2)
        channel.flow()
        governor.wait(60)
        channel.finish()
    expect_complete(governor)


for kind in [Terminal, Pipe]:
    case(a_log_that_stalls_for_the_whole_recording, kind)


@case
def a_reader_whose_main_thread_has_ended():
    recorder = start_recorder(100)
    governor = govern(without_main_thread(checksum(0, 0.0005)), DEFAULTS)
    recorder.join()
    expect_complete(governor)


def start_day(reader, stdin="/dev/null"):
    """Returns a recorder that takes four seconds, and a governor with the default gap and settling."""
    recorder = start_recorder(120, per_second=30)
    return recorder, govern(reader, [*DEFAULTS, "--rerun"], stdin=open(stdin))


def a_reader_that_takes_its_length_from_the_files_size(name, stdin):
    recorder, governor = start_day([*SIZED, name], stdin)
    recorder.join()
    expect_second_run(governor, "INCOMPLETE", checksum_of("day"))


case(a_reader_that_takes_its_length_from_the_files_size, "day", "/dev/null")
case(a_reader_that_takes_its_length_from_the_files_size, "-", "day")


@case
def a_reader_that_stays_behind_runs_once():
    recorder, governor = start_day([sys.executable, "-c", checksum(0, (64 << 10) / (20 * MIB))])
    recorder.join()
    expect_result(governor, 0, "COMPLETE", checksum_of("day"))
    assert "again" not in log() and "time gained: 0s" not in log()


def a_reader_that_closes_the_file_and_sleeps(trap):
    first = f"{trap}; echo partial; exec 3< day; head -c 44 <&3; sleep 0.5; exec 3<&-; sleep 60"
    recorder, governor = start_day(two_runs(first, "sha256sum day | cut -c -64"))
    wait_for(lambda: "it has closed the file" in log())
    stopped_at = time.monotonic()
    recorder.join()
    closed_at = time.monotonic()
    wait_for(lambda: os.path.exists("second"))
    if trap == ":":
        governor.wait(closed_at + 3 - time.monotonic())
    else:
        assert 4.9 < time.monotonic() - stopped_at < 5.5
    expect_second_run(governor, "INCOMPLETE", checksum_of("day"))


for trap in [":", "trap '' TERM"]:
    case(a_reader_that_closes_the_file_and_sleeps, trap)


def skip_ahead(ceiling):
    """Records 300 MiB for a reader that skips 60 of them, and returns the last gap in MiB."""
    recorder = start_recorder(300, per_second=30)
    time.sleep(3)
    skips = checksum(0, (64 << 10) / (40 * MIB), start=60 * MIB)
    options = [*DEFAULTS, f"--max-gap={ceiling}"]
    governor = govern([sys.executable, "-c", skips], options)
    recorder.join()
    rest = open("day", "rb").read()[60 * MIB :]
    expect_result(governor, 0, "COMPLETE", hashlib.sha256(rest).hexdigest() + "\n")
    return float(re.findall(r"the gap is now ([\d.]+) MiB", log())[-1])


@case
def a_ceiling_gains_time_for_a_reader_that_skips_ahead():
    assert skip_ahead("80M") == 80 and log().count("--max-gap") == 1
    assert float(re.search(r"time gained: ([\d.]+)s", log())[1]) > 2


@case
def a_ceiling_above_the_gap_changes_nothing():
    assert 240 <= skip_ahead("1G") < 245 and "--max-gap" not in log()
