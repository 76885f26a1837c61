#!/usr/bin/env python3
"""A reader at full speed, past 4 GiB, beside a process with hundreds of descriptors."""
import shutil
from station import *

GIB = 1 << 30

if shutil.disk_usage(".").free < 8 * GIB:
    open(os.environ["SKIP_FILE"], "w").write("it needs 8 GiB of free disk")
    sys.exit()


@case
def a_checksum_keeps_behind_six_gibibytes():
    others = [open(os.devnull) for _ in range(900)]
    with create() as day:
        os.posix_fallocate(day.fileno(), 0, 6 * GIB)
        governor = govern(["cksum", "day"], ["--min-gap=1G"])

        # Most of the recording is silence that's skipped, so that little has to be written.
        for start in range(0, 6 * GIB, 32 * MIB):
            day.seek(start)
            day.write(sound(4096))
            time.sleep(0.03)
        wait_for(lambda: "starting the reader" in log())
        time.sleep(1)
    expect_exit(governor, 0, "COMPLETE")
    assert open("result", "rb").read() == subprocess.check_output(["cksum", "day"])
    os.remove("day")
    for other in others:
        other.close()
