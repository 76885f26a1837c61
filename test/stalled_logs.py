#!/usr/bin/env python3
"""The reader stays behind whatever happens to the log, and no line is lost."""
import itertools
from logs import Background, Pipe, Socket, Terminal
from station import *

RECORDED = 2 * GAP - MIB // 2

# Once `go` exists, its first read widens the gap by a MiB, which calls for a line in the log.
BURSTS = ["sh", "-c", 'until [ -e go ]; do sleep 0.01; done; exec "$@" burst', "sh", *READER]


def burst_and_expect_held():
    open("go", "w").close()
    wait_for(lambda: position() > 0 or os.path.getsize("result") > 0)
    wait_for(lambda: state() in ["T", None])
    assert state() == "T" and position() < RECORDED, "the reader has run into the end"


def expect_lines(*parts):
    lines = [line for line in log().splitlines() if "keep-behind: " in line]
    assert len(lines) == len(parts) and all(part in line for part, line in zip(parts, lines))


STALLS = [Pipe, Socket, Terminal, Background]


@side_by_side(itertools.product(STALLS, ["start", "burst"], ["close", "exit"]))
def a_log_that_stalls_and_flows_again(kind, start, end):
    with kind() as channel:
        with recording(sound(RECORDED)):
            if start == "start":
                channel.stall()
            governor = channel.govern(BURSTS)
            if start == "burst":
                wait_for(lambda: "starting the reader" in log())
                channel.stall()
            burst_and_expect_held()
            assert "the gap is now" not in log()
        if end == "close":
            channel.flow()
            hurry_after_release()
        else:
            held_at = position()
            wait_for(lambda: position() > held_at)
            open("hurry", "w").close()
            wait_for(lambda: state() is None)
            time.sleep(1)
            channel.flow()

            # As `bg` does, since a job may be stopped once it only has its log left to write.
            for job in open(f"/proc/{governor.pid}/task/{governor.pid}/children").read().split():
                os.kill(int(job), signal.SIGCONT)
        governor.wait(60)
        channel.finish()
    expect_complete(governor)
    gaps = ["the gap is now"] * log().count("the gap is now")
    assert gaps
    expect_lines("available", "starting", *gaps, "released", "exited", "time gained", "COMPLETE")


@side_by_side(itertools.product([Pipe, Terminal], INTERRUPTIONS))
def an_interruption_while_the_log_is_stalled(kind, number):
    with kind() as channel, recording(sound(RECORDED)):
        governor = channel.govern(READER)
        wait_for(lambda: "starting the reader" in log() and position() > 0)
        channel.stall()
        governor.send_signal(number)
        wait_for(lambda: state() is None)
        time.sleep(6)  # This is longer than the runtime would let a signaled program live.
        channel.flow()
        assert governor.wait(60) == -number
        channel.finish()
    expect_lines("available", "starting", f"interrupted by {number.name}", "gained", "INCOMPLETE")


@case
def a_log_file_that_has_no_room_for_a_while():
    with recording(sound(RECORDED)):
        governor = govern(BURSTS)
        wait_for(lambda: "starting the reader" in log())
        limits = resource.prlimit(governor.pid, resource.RLIMIT_FSIZE)
        resource.prlimit(governor.pid, resource.RLIMIT_FSIZE, (os.path.getsize("log"), limits[1]))
        burst_and_expect_held()
        assert "the gap is now" not in log()
        resource.prlimit(governor.pid, resource.RLIMIT_FSIZE, limits)
    expect_complete(governor)
    assert "the gap is now" in log()


@side_by_side([(closed_pipe,), (full_disk,)])
def a_log_that_is_lost_for_good(open_log):
    with recording(sound(RECORDED)):
        governor = govern(BURSTS, stderr=open_log())
        burst_and_expect_held()
    assert governor.wait(60) == 0
    assert open("result").read() == checksum_of("day")
