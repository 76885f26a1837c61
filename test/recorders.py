#!/usr/bin/env python3
"""The reader is held back, and gets the whole recording, however the recorder writes it."""
import mmap
import signal
from station import *


def record_in_two_parts(day):
    day.write(sound(FIRST))
    governor = govern()
    expect_held_behind(FIRST)
    day.write(sound(MIB // 4))
    expect_held_behind(FIRST + MIB // 4)
    day.truncate()
    day.close()
    expect_complete(governor)


@case
def a_file_that_grows():
    record_in_two_parts(create())
    assert float(log().split("time gained: ")[1].split("s")[0].rstrip("m")) > 0


@case
def a_recorder_that_appends():
    record_in_two_parts(create("ab"))


@case
def space_reserved_by_fallocate():
    day = create()
    os.posix_fallocate(day.fileno(), 0, 4 * GAP)
    record_in_two_parts(day)


@case
def a_terabyte_reserved_by_ftruncate():
    day = create()
    day.truncate(1 << 40)
    record_in_two_parts(day)


@case
def reserved_space_that_holds_an_old_recording():
    day = create()
    day.write(sound(4 * GAP))
    day.seek(0)
    record_in_two_parts(day)


@case
def a_recorder_seen_while_it_fills_its_space_with_zeros():
    day = create()
    day.write(bytes(4 * GAP))
    governor = govern()
    wait_for(lambda: "0 B available in a file of 16.0 MiB" in log())
    time.sleep(0.3)
    assert "starting the reader" not in log()
    day.seek(0)
    day.write(sound(FIRST))
    expect_held_behind(FIRST)
    day.close()
    expect_complete(governor)
    assert "the file ends in zeros" in log()


def replace_yesterday(mode, reserve=lambda day: None):
    """The recorder starts just after the governor, which takes a second or so to find it."""
    recording(sound(2 * GAP)).close()
    governor = govern(options=["--settle=2s"])
    wait_for(lambda: "available" in log())
    with create(mode) as day:
        reserve(day)
        time.sleep(0.7)
        day.write(sound(FIRST))
        wait_for(lambda: position() > 0)
        day.truncate()
    expect_complete(governor)


@case
def a_recorder_that_records_over_yesterdays_file():
    replace_yesterday("r+b")


@case
def a_recorder_that_empties_yesterdays_file_and_reserves_it_again():
    replace_yesterday("wb", lambda day: os.posix_fallocate(day.fileno(), 0, 2 * GAP))


def expect_recorded_over(governor):
    hurry_after_release()
    expect_exit(governor, 4, "DOUBTFUL")
    assert "has since been recorded over" in log()


@case
def a_recorder_that_starts_again_behind_the_reader():
    for mode in ["r+b", "wb"]:
        governor = hold_and_close(options=["--settle=2s"])

        # The governor misses the instant at which the file is empty.
        governor.send_signal(signal.SIGSTOP)
        with create(mode) as day:
            os.posix_fallocate(day.fileno(), 0, FIRST)
            governor.send_signal(signal.SIGCONT)
            day.write(sound(FIRST))
        expect_recorded_over(governor)
        for name in ["hurry", "reader", "cursor"]:
            os.remove(name)


@case
def a_recorder_that_starts_once_yesterdays_file_has_settled():
    recording(sound(8 * GAP)).close()
    governor = govern()
    wait_for(lambda: position() > MIB // 4)
    with create("r+b") as day:
        day.write(sound(8 * GAP))
        wait_for(lambda: "being written again" in log())
    wait_for(lambda: log().count("the reader is released") == 2)
    expect_recorded_over(governor)


@case
def a_recorder_that_updates_its_header_behind_the_reader():
    with recording(sound(FIRST)) as day:
        governor = govern()
        expect_held_behind(FIRST)
        os.pwrite(day.fileno(), sound(64 << 10), 0)
    hurry_after_release()
    expect_exit(governor, 0, "COMPLETE")


@case
def two_writers_and_a_rename():
    first, second = create(), create()
    first.write(sound(FIRST))
    second.seek(2 * GAP)
    second.write(sound(MIB))
    governor = govern()
    expect_held_behind(FIRST)
    os.rename("day", "renamed")
    second.close()
    expect_held_behind(FIRST)
    first.write(sound(2 * GAP - FIRST))
    first.close()
    expect_complete(governor, "renamed")


@case
def a_recorder_that_closes_the_file_between_blocks():
    recording(sound(FIRST)).close()
    governor = govern(options=["--settle=4s"])
    for _ in range(2000):
        with create("ab") as day:
            day.write(sound(100))
        time.sleep(0.0005)
    wait_for(lambda: position() > 0)
    assert "released" not in log()
    expect_complete(governor)


@case
def a_recorder_that_writes_through_a_mapping():
    with create("w+b") as day:
        day.truncate(2 * GAP)
        mapping = mmap.mmap(day.fileno(), 0)
    governor = govern()
    mapping.write(sound(2 * GAP))
    time.sleep(1)
    assert "starting the reader" not in log()
    mapping.close()
    expect_complete(governor)
