#!/usr/bin/env python3
"""A reader at full speed, past 4 GiB, beside a process with hundreds of descriptors."""
from station import *

GIB = 1 << 30


@case
def a_checksum_keeps_behind_six_gibibytes():
    others = [open(os.devnull) for _ in range(900)]
    with create() as day:
        governor = govern(["cksum", "day"], ["--min-gap=1G"])

        # Most of the recording is holes, so that it needs little disk.
        for start in range(0, 6 * GIB, 32 * MIB):
            day.seek(start)
            day.write(sound(4096))
            time.sleep(0.03)
        wait_for(lambda: "starting the reader" in log())
        time.sleep(1)
    expect_exit(governor, 0, "COMPLETE")
    assert open("result", "rb").read() == subprocess.check_output(["cksum", "day"])
    for other in others:
        other.close()
