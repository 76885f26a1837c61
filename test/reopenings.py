#!/usr/bin/env python3
"""The recording isn't finished while a recorder has it open, even if the kernel can't say who has."""
import itertools
from station import *


def append_blocks(count):
    for _ in range(count):
        with open("link", "ab") as day:
            day.write(sound(4096))
        time.sleep(0.02)


def hold_reader(obstacle):
    """Returns a governor that has seen no recorder, but only the file grow. That's also named `link`."""
    recording(sound(FIRST)).close()
    os.link("day", "link")
    governor = govern([*READER, obstacle], ["--settle=1s"])
    wait_for(lambda: append_blocks(1) or position() > 0)
    if obstacle == "removed":
        os.remove("day")
    return governor


@side_by_side(itertools.product(["read-write", "removed"], [10, 30, 50]))
def a_recorder_that_opens_the_file_for_each_block_and_waits_before_the_last(obstacle, blocks):
    governor = hold_reader(obstacle)
    append_blocks(blocks)
    with open("link", "ab") as day:
        time.sleep(3)
        assert "released" not in log()
        day.write(sound(MIB))
    expect_complete(governor, "link")


HOLDS = {
    "descriptor": "import os\nfile = os.open('link', os.O_RDWR)\n",
    "mapping": keeps_only_a_mapping("link"),
}

KINDS = list(itertools.product(["read-only", "read-write", "removed"], HOLDS))


def start_idle_recorder(hold):
    """Returns a process that makes `opened`, and keeps the file open until its input is closed."""
    script = HOLDS[hold] + "open('opened', 'w')\nos.read(0, 1)"
    return subprocess.Popen([sys.executable, "-c", script], stdin=subprocess.PIPE)


@side_by_side(KINDS)
def any_recorder_that_has_the_file_open_delays_the_release(obstacle, hold):
    governor = hold_reader(obstacle)
    with start_idle_recorder(hold):
        wait_for(lambda: append_blocks(1) or os.path.exists("opened"))
        time.sleep(4)
        assert "released" not in log()
    expect_complete(governor, "link")


@side_by_side(KINDS)
def any_recorder_that_is_back_by_the_exit_makes_the_result_incomplete(obstacle, hold):
    recording(sound(2 * GAP)).close()
    os.link("day", "link")
    opens = {"read-only": "exec 3< day", "read-write": "exec 3<> day", "removed": "rm day"}[obstacle]
    script = f"{opens}; sleep 0.3; : > ready; until [ -e opened ]; do sleep 0.01; done"
    governor = govern(["sh", "-c", script])
    wait_for(lambda: os.path.exists("ready"))
    with start_idle_recorder(hold):
        expect_exit(governor, 3, "INCOMPLETE")
