#!/usr/bin/env python3
"""The recording isn't finished while a recorder has it open, even if the kernel can't say who has."""
from station import *

FIRST = GAP + MIB // 4


def append_blocks(count):
    for _ in range(count):
        with open("link", "ab") as day:
            day.write(sound(4096))
        time.sleep(0.02)


def hold_reader(obstacle):
    """Returns a governor that has seen no recorder, but only the file grow. That's also named `link`."""
    with create() as day:
        day.write(sound(FIRST))
    os.link("day", "link")
    governor = govern([*READER, obstacle], ["--settle=1s"])
    wait_for(lambda: append_blocks(1) or position() > 0)
    if obstacle == "removed":
        os.remove("day")
    return governor


@side_by_side([(obstacle, blocks) for obstacle in ["read-write", "removed"] for blocks in [10, 30, 50]])
def a_recorder_that_opens_the_file_for_each_block_and_waits_before_the_last(obstacle, blocks):
    governor = hold_reader(obstacle)
    append_blocks(blocks)
    with open("link", "ab") as day:
        time.sleep(3)
        assert "released" not in log()
        day.write(sound(MIB))
    expect_complete(governor, "link")
