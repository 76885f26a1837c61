#!/usr/bin/env python3
"""A reader that starts early has to be seen near the end of the data. One that starts late needn't."""
import re
from station import *

MORNING, AFTERNOON = sound(40 * MIB), sound(60 * MIB)


def python(script):
    opens = "import mmap, os, sys, time\nfile = os.open('day', 0)\nsize = os.fstat(file).st_size\n"
    return [sys.executable, "-c", opens + "open('opened', 'w')\n" + script]


def reads(count, pause, code=0):
    return python(f"""
total = 0
while total < {count}:
    total += len(os.read(file, 65536))
    time.sleep({pause})
print(total)
sys.exit({code})
""")


LINGERS = lingers_after("os.read(file, 4096)")


def record(day, reader):
    """Starts the reader between the recording's two parts, and leaves the file open."""
    day.write(MORNING)
    governor = govern(reader, DEFAULTS)
    wait_for(lambda: os.path.exists("opened"))
    time.sleep(1)
    day.write(AFTERNOON)
    return governor


def expect_stopped_short(governor):
    """Returns the furthest byte at which the reader was seen."""
    expect_exit(governor, 4, "DOUBTFUL")
    [(furthest, end)] = re.findall(r"stopped short.* byte ([\d,]+\d).* byte ([\d,]+\d)", log())
    assert end == "104,857,600"
    return int(furthest.replace(",", ""))


@case
def a_reader_that_reads_the_size_it_first_saw_is_doubtful():
    with create() as day:
        governor = record(day, reads("size", 0.01))
    assert 24 * MIB <= expect_stopped_short(governor) <= 40 * MIB
    assert open("result").read() == "41943040\n"


@case
def a_reader_that_stops_short_and_fails_has_just_failed():
    with create() as day:
        governor = record(day, reads("size", 0.01, code=7))
    expect_exit(governor, 1, "FAILED")
    assert "stopped short" not in log()


@case
def a_reader_that_goes_on_by_a_mapping_is_doubtful():
    maps = "os.read(file, 4096)\nmapping = mmap.mmap(file, 0, prot=mmap.PROT_READ)\n"
    with create() as day:
        governor = record(day, python(maps + "mapping[:].count(1)\ntime.sleep(6)"))
    assert expect_stopped_short(governor) == 4096


@case
def reserved_space_that_is_left_behind_need_not_be_read():
    with create() as day:
        os.posix_fallocate(day.fileno(), 0, 200 * MIB)
        governor = record(day, reads(100 * MIB, 0.002))
        time.sleep(0.5)
    expect_exit(governor, 0, "COMPLETE")
    assert "the file ends in zeros" in log()


def leave_reserve(reserve):
    with create() as day:
        reserve(day)
        day.seek(0)
        governor = record(day, reads(100 * MIB, 0.001))
        time.sleep(1)
    expect_exit(governor, 0, "COMPLETE")


@case
def nor_need_reserved_space_that_holds_an_old_recording():
    leave_reserve(lambda day: day.write(AFTERNOON * 4))


@case
def a_terabyte_that_is_left_behind_does_not_delay_the_result():
    leave_reserve(lambda day: day.truncate(1 << 40))


@case
def data_that_went_into_reserved_space_just_before_the_close_has_to_be_read():
    with create() as day:
        os.posix_fallocate(day.fileno(), 0, 200 * MIB)
        governor = record(day, reads(40 * MIB, 0.01))
    expect_stopped_short(governor)


@case
def a_recorder_that_is_only_seen_at_its_header_does_not_excuse_a_short_read():
    recording(MORNING + AFTERNOON).close()
    governor = govern(LINGERS, DEFAULTS)
    wait_for(lambda: os.path.exists("read"))
    with create("r+b") as day:
        day.write(b"header")
        wait_for(lambda: "being written again" in log())
        time.sleep(4)  # This is for the search to find the recorder.
    wait_for(lambda: log().count("the reader is released") == 2)
    open("hurry", "w").close()
    assert expect_stopped_short(governor) == 4096


@case
def a_search_for_the_end_that_fails_is_incomplete():
    with create() as day:
        day.truncate(1 << 40)
        day.write(MORNING)
        governor = govern(LINGERS)
        wait_for(lambda: os.path.exists("read"))
        os.pwrite(day.fileno(), b"header", 0)
    hurry_after_release()
    wait_for(lambda: "the reader exited" in log())
    os.truncate("day", 0)
    expect_exit(governor, 3, "INCOMPLETE")


@case
def a_reader_that_starts_after_the_finish_may_read_as_little_as_it_likes():
    fish = "fish 1\nfish 2\nfish 3\nfish 4\n"
    recording(fish).close()
    for reader, code, outcome, output in [
        (["cat", "day"], 0, "COMPLETE", fish),
        (["sh", "-c", "exec < day; read line; sleep 0.2; echo $line"], 0, "COMPLETE", "fish 1\n"),
        (["echo", "no count"], 0, "COMPLETE", "no count\n"),
        (["sh", "-c", "head -n 1 day; exit 7"], 1, "FAILED", "fish 1\n"),
    ]:
        expect_exit(govern(reader, SMALL), code, outcome)
        assert open("result").read() == output
