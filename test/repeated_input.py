#!/usr/bin/env python3
"""The second run gets the same standard input as the first, from the same starting point."""
import itertools
import socket
import struct
from second_run import *

DATA = os.urandom(3 * MIB)


def from_writer(source, sink):
    subprocess.Popen(["cat", "data"], stdout=sink)
    os.close(sink)
    return source


def pipe():
    return from_writer(*os.pipe())


def socket_pair():
    return from_writer(*[end.detach() for end in socket.socketpair()])


def file():
    return os.open("data", os.O_RDONLY)


def partly_read_and_removed_file():
    open("data", "wb").write(b"header" + DATA)
    source = os.open("data", os.O_RDWR)
    os.read(source, 6)
    os.remove("data")
    return source


FIRST_RUNS = ["exec <&-; sleep 0.1", "head -c 100000", "cmp - expected || : > differs"]


@side_by_side(itertools.product([pipe, socket_pair, file, partly_read_and_removed_file], FIRST_RUNS))
def both_runs_get_the_whole_input(open_input, first):
    for name in ["data", "expected"]:
        open(name, "wb").write(DATA)
    source = open_input()
    with recording(DAY):
        governor = rerun(two_runs(first, "cmp - expected && echo same"), stdin=source)
        wait_for_first_verdict()
    expect_second_run(governor, "INCOMPLETE", "same\n")
    assert not os.path.exists("differs")


@case
def the_recording_is_the_input():
    with recording(DAY) as day:
        governor = rerun(two_runs("cat", "stat -L -c %s /dev/stdin; cat"), stdin=open("day"))
        wait_for_first_verdict()
        day.write(b"coho 5\n")
    expect_second_run(governor, "INCOMPLETE", f"{len(DAY) + 7}\n{DAY}coho 5\n")


@case
def a_named_pipe_whose_writer_has_gone():
    os.mkfifo("fifo")
    source = os.open("fifo", os.O_RDONLY | os.O_NONBLOCK)
    os.set_blocking(source, True)
    open("fifo", "w").write("coho\n")
    with recording(DAY):
        governor = rerun(["cat"], stdin=source)
        wait_for_first_verdict()
    expect_second_run(governor, "INCOMPLETE", "coho\n")


@case
def a_pipe_that_stays_open_delays_nothing_and_is_read_on():
    source, sink = os.pipe()
    os.write(sink, b"chinook\n")
    with recording(DAY):
        governor = rerun(two_runs("read kind", "head -n 3"), stdin=source)
        wait_for_first_verdict()
        os.write(sink, b"sockeye\n")
    wait_for(lambda: os.path.exists("second"))
    os.write(sink, b"coho\n")
    expect_second_run(governor, "INCOMPLETE", "chinook\nsockeye\ncoho\n")
    expect_result(rerun(["cat", "day"], stdin=source), 0, "COMPLETE", DAY)
    assert os.get_blocking(source)


def number_in(name, label):
    return int(next(line for line in open(name) if line.startswith(label)).split()[1])


@case
def an_endless_pipe_is_not_read_far_ahead_or_kept_for_the_second_run():
    endless = subprocess.Popen(["yes"], stdout=subprocess.PIPE)
    second = "head -c 300M | wc -c; : > counted; until [ -e go ]; do sleep 0.01; done"
    with recording(DAY):
        governor = rerun(two_runs("head -c 10; sleep 1", second), stdin=endless.stdout)
        wait_for_first_verdict()
        time.sleep(0.5)
        assert number_in(f"/proc/{endless.pid}/io", "wchar") < 256 << 10
    wait_for(lambda: os.path.exists("counted"))
    assert number_in(f"/proc/{governor.pid}/status", "VmHWM") < 100 << 10
    open("go", "w").close()
    expect_second_run(governor, "INCOMPLETE", f"{300 * MIB}\n")
    endless.kill()


@case
def input_and_output_flow_at_the_same_time():
    open("data", "wb").write(DATA)
    recording(DAY).close()
    expect_exit(rerun(["cat"], stdin=pipe()), 0, "COMPLETE")
    assert open("result", "rb").read() == DATA
    assert rerun(["cat"], stdin=pipe(), stdout=subprocess.PIPE).communicate(timeout=60)[0] == DATA


@case
def an_input_that_breaks_is_not_taken_to_have_ended():
    with socket.create_server(("127.0.0.1", 0)) as server:
        source, (sink, _) = socket.create_connection(server.getsockname()), server.accept()
    recording(DAY).close()
    governor = rerun(two_runs("cat && : > ended", "cat"), stdin=source)
    wait_for(lambda: os.path.exists("first"))
    sink.setsockopt(socket.SOL_SOCKET, socket.SO_LINGER, struct.pack("ii", 1, 0))
    sink.close()
    expect_no_second_run(governor, 3)
    assert "can't read standard input" in log() and not os.path.exists("ended")


@side_by_side([("null",), ("terminal",)])
def no_input_stays_no_input(kind):
    keyboard, terminal = os.openpty()
    os.write(keyboard, b"station 7\n")
    with recording(DAY):
        source = terminal if kind == "terminal" else subprocess.DEVNULL
        governor = rerun(["readlink", "/proc/self/fd/0"], stdin=source)
        wait_for_first_verdict()
    expect_second_run(governor, "INCOMPLETE", "/dev/null\n")


@side_by_side([("cat <&4",), ("cat /dev/fd/4",)])
def another_descriptor_on_the_recording_is_only_passed_on_if_it_has_not_moved(script):
    with recording(DAY):
        launcher = ["sh", "-c", 'exec "$@" 4< day', "sh"]
        governor = rerun(two_runs(script, script), launcher=launcher, stdin=open("day"))
        wait_for_first_verdict()
    if "<&" in script:
        expect_no_second_run(governor, 3)
        assert "descriptor 4" in log()
    else:
        expect_second_run(governor, "INCOMPLETE", DAY)
