#!/usr/bin/env python3
"""Unwritten space isn't read as data, even if it's behind the recorder's position."""
import itertools
import mmap
from station import *

SIZE, BLOCK = 3 * GAP, MIB // 4


def by_seeking(day, last_byte):
    day.seek(SIZE - 1)
    day.write(last_byte)


def by_mapping(day, at):
    with mmap.mmap(day.fileno(), 0) as mapping:
        mapping[at : at + BLOCK] = sound(BLOCK)


def by_pwrite(day, at):
    os.pwrite(day.fileno(), sound(BLOCK), at)


def fill(reserve, last_byte, write, channels):
    """Fills the channels side by side, and stops for a while near the start and near the end."""
    with create("w+b") as day:
        reserve(day, last_byte)
        length = SIZE // channels
        for offset in range(0, length, BLOCK):
            for channel in range(channels):
                write(day, channel * length + offset)
            if offset == 0:
                governor = govern()
            if offset in [0, length - 2 * BLOCK]:
                time.sleep(4)
                assert position() <= offset + BLOCK
    expect_complete(governor)


@side_by_side([(b"\0", by_mapping, 2), (b" ", by_mapping, 1), (b"\0", by_pwrite, 2), (b" ", by_pwrite, 1)])
def a_recorder_that_sizes_its_file_by_seeking(last_byte, write, channels):
    fill(by_seeking, last_byte, write, channels)


def by_fallocate(day, last_byte):
    os.posix_fallocate(day.fileno(), 0, SIZE)
    by_seeking(day, last_byte)


def by_writing_zeros(day, last_byte):
    day.write(bytes(SIZE - 1) + last_byte)


def by_seek_and_write(day, at):
    day.seek(at)
    day.write(sound(BLOCK))


RESERVES = [by_seeking, by_fallocate, by_writing_zeros]


@side_by_side(itertools.product(RESERVES, [by_mapping, by_pwrite, by_seek_and_write], [1, 3]))
def however_the_space_is_reserved_and_filled(reserve, write, channels):
    fill(reserve, b" ", write, channels)


def record_for_a_while(day):
    for _ in range(24):
        day.write(sound(BLOCK))
        time.sleep(0.1)


@case
def a_hole_is_waited_for_though_the_recorder_goes_on_in_order_beyond_it():
    with recording(sound(BLOCK)) as day:
        day.seek(2 * BLOCK)
        governor = govern()
        record_for_a_while(day)
        time.sleep(1)
        assert position() <= BLOCK
        by_pwrite(day, BLOCK)
    expect_complete(governor)


@side_by_side([(0,), (256 * MIB,)])
def a_hole_is_not_hidden_by_what_is_written_during_a_sample(reserved):
    with create() as day:
        day.truncate(reserved)
        day.write(sound(BLOCK))
        day.seek(2 * BLOCK)
        governor = govern()
        wait_for(lambda: "available" in log())
        block = sound(BLOCK)
        for _ in range(800):
            day.write(block)
            time.sleep(0.005)
        assert position() <= BLOCK
        by_pwrite(day, BLOCK)
        day.truncate()
    expect_complete(governor)


@side_by_side(itertools.product([0, 2 * SIZE], ["before", "after"]))
def a_silence_is_data_once_the_recorder_has_gone_on(reserved, start):
    with create() as day:
        day.truncate(reserved)
        if start == "before":
            governor = govern()
        day.write(sound(BLOCK) + bytes(2 * BLOCK))
        if start == "after":
            day.write(sound(BLOCK))
            governor = govern()
        wait_for(lambda: "available" in log())
        record_for_a_while(day)
        expect_held_behind(day.tell())
        day.truncate()
    expect_complete(governor)
