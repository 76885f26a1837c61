#!/usr/bin/env python3
"""Unwritten space isn't read as data, even if it's behind the recorder's position."""
import mmap
from station import *

SIZE, BLOCK = 3 * GAP, MIB // 4


def by_seeking(day, last_byte):
    day.seek(SIZE - 1)
    day.write(last_byte)


def by_mapping(day, at):
    with mmap.mmap(day.fileno(), 0) as mapping:
        mapping[at : at + BLOCK] = sound(BLOCK)


def by_pwrite(day, at):
    os.pwrite(day.fileno(), sound(BLOCK), at)


def fill(reserve, last_byte, write, channels):
    """Fills the channels side by side, and stops for a while near the start and near the end."""
    with create("w+b") as day:
        reserve(day, last_byte)
        length = SIZE // channels
        for offset in range(0, length, BLOCK):
            for channel in range(channels):
                write(day, channel * length + offset)
            if offset == 0:
                governor = govern()
            if offset in [0, length - 2 * BLOCK]:
                time.sleep(4)
                assert position() <= offset + BLOCK
    expect_complete(governor)


@side_by_side([(b"\0", by_mapping, 2), (b" ", by_mapping, 1), (b"\0", by_pwrite, 2), (b" ", by_pwrite, 1)])
def a_recorder_that_sizes_its_file_by_seeking(last_byte, write, channels):
    fill(by_seeking, last_byte, write, channels)
