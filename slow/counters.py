#!/usr/bin/env python3
"""A reader that counts at 200 MiB a second, with the default options, in five ways that once went wrong.

This needs an idle machine, and its thousands of open files would slow the scripts in test/. Run it in
an empty folder, with the built program in PROGRAM.
"""
import filecmp
import mmap
import os
import sys

sys.path.insert(0, os.path.join(os.path.dirname(os.path.abspath(__file__)), "../test"))
from station import *

BLOCK = sound(MIB)

# Prints how many MiB of `day` aren't zeros.
COUNTER = """
import sys, time
per_second, mode = int(sys.argv[1]), sys.argv[2]
day, total = open("day", mode, 0), 0
while True:
    due = time.monotonic() + 1 / (4 * per_second)
    if not (block := day.read(256 << 10)):
        break
    total += len(block) - block.count(0)
    time.sleep(max(due - time.monotonic(), 0))
print(total >> 20)
"""


def counter(per_second=200, mode="rb"):
    return [sys.executable, "-c", COUNTER, str(per_second), mode]


def paced(count, per_second):
    started_at = time.monotonic()
    for number in range(count):
        yield number
        time.sleep(max(started_at + (number + 1) / per_second - time.monotonic(), 0))


def record(day, mebibytes, per_second):
    for _ in paced(mebibytes, per_second):
        day.write(BLOCK)


def expect_output(governor, code, output):
    assert governor.wait(60) == code
    assert open("result").read() == output


def a_recorder_that_starts_again(how, options, code, output):
    with create() as day:
        governor = govern(counter(30), [*DEFAULTS, *options])
        record(day, 70, 30)
    os.remove("day") if how == "remove" else os.rename("day", "old")
    with create() as day:
        record(day, 200, 30)
    expect_output(governor, code, output)
    assert ("replaced" in log()) == (code != 0)


case(a_recorder_that_starts_again, "remove", [], 4, "70\n")
case(a_recorder_that_starts_again, "remove", ["--rerun"], 3, "")
case(a_recorder_that_starts_again, "rename", [], 0, "70\n")


def a_recorder_that_opens_the_file_for_each_block(mode, blocks, idle_files):
    opens = f"import os, resource\nresource.setrlimit(resource.RLIMIT_NOFILE, ({idle_files} + 9,) * 2)\n"
    opens += f"for _ in range({idle_files}): os.open(os.devnull, 0)\nprint(flush=True)\nos.read(0, 1)"
    with subprocess.Popen([sys.executable, "-c", opens], stdin=subprocess.PIPE, stdout=subprocess.PIPE) as idle:
        idle.stdout.readline()
        with create() as day:
            day.write(BLOCK * 30)
        os.link("day", "link")
        governor = govern(counter(mode=mode), DEFAULTS)
        for number in paced(blocks, 10):
            with open("link", "ab") as day:
                day.write(BLOCK)
            if mode == "rb" and number == blocks // 2:
                os.remove("day")
        with open("link", "ab") as day:
            time.sleep(5)
            day.write(BLOCK * (70 - blocks))
            assert "released" not in log()
        closed_at = time.monotonic()
        wait_for(lambda: "released" in log())
        assert time.monotonic() - closed_at < 3
        expect_output(governor, 0, "100\n")


for mode in ["r+b", "rb"]:
    case(a_recorder_that_opens_the_file_for_each_block, mode, 40, 4000)
    for blocks in range(32, 47):
        case(a_recorder_that_opens_the_file_for_each_block, mode, blocks, 0)


def a_reader_that_copies_without_checking(options):
    copies = "import os, time\nday = os.open('day', 0)\n"
    copies += "while block := os.read(day, 1 << 20):\n    os.write(1, block)\n    time.sleep(0.001)"
    with create() as day:
        governor = govern([sys.executable, "-c", copies], [*DEFAULTS, *options])
        record(day, 100, 30)
    expect_exit(governor, 0, "COMPLETE")
    assert filecmp.cmp("day", "result", shallow=False) and "again" not in log()


for options in [[], ["--rerun"]]:
    case(a_reader_that_copies_without_checking, options)


def a_recorder_that_seeks_to_its_last_byte(way, last_byte, starts, mebibytes, per_second):
    with create("w+b") as day:
        day.seek(200 * MIB - 1)
        day.write(last_byte)
        with mmap.mmap(day.fileno(), 0) as mapping:
            for number in paced(mebibytes, per_second):
                for at in [(start + number) * MIB for start in starts]:
                    if way == "mmap":
                        mapping[at : at + MIB] = BLOCK
                    else:
                        os.pwrite(day.fileno(), BLOCK, at)
                if number == 2 * per_second:
                    governor = govern(counter(), DEFAULTS)
    expect_output(governor, 0, f"{len(starts) * mebibytes}\n")


for way in ["mmap", "pwrite"]:
    case(a_recorder_that_seeks_to_its_last_byte, way, b"\0", [0, 100], 100, 2)
    case(a_recorder_that_seeks_to_its_last_byte, way, b" ", [0], 140, 20)


def a_script_with_job_control(step, options):
    script = f'set -m; {step}; echo "total: $(cat n)"'
    with create() as day:
        day.write(BLOCK * 40)
        governor = govern(["bash", "-c", script, "bash", *counter()], [*DEFAULTS, *options])
        record(day, 60, 20)
    expect_output(governor, 0, "total: 100\n")
    assert "again" not in log()


for step in ['"$@" > n', '"$@" > n & wait']:
    for options in [[], ["--rerun"]]:
        case(a_script_with_job_control, step, options)
