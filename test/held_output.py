#!/usr/bin/env python3
"""Standard output has all of one run that counts, and nothing from one that was dropped."""
from second_run import *

NUMBERED = ["sh", "-c", "echo run >> runs; wc -l < runs"]

# The first run prints to the same kind of thing as the governor.
SINKS = {"file": {}, "pipe": {"stdout": subprocess.PIPE}}


def with_output_saved(governor):
    if governor.stdout:
        open("result", "wb").write(governor.communicate(timeout=60)[0])
    return governor


@side_by_side([(sink, *limit) for sink in SINKS for limit in [("2", "1\n"), ("1", "2\n"), ("0", "2\n")]])
def exactly_the_limit_is_held(sink, hold, output):
    recording(DAY).close()
    governor = rerun(NUMBERED, ["--hold", hold], **SINKS[sink])
    expect_result(with_output_saved(governor), 0, "COMPLETE", output)
    assert ("--hold" in log()) == (output == "2\n")


@side_by_side([(0, 1), (1, 2)])
def the_default_limit_is_256_mebibytes(extra, runs):
    recording(DAY).close()
    reader = ["sh", "-c", f"echo run >> runs; head -c {256 * MIB + extra} /dev/zero"]
    governor = rerun(reader, stdout=subprocess.PIPE)
    assert int(subprocess.check_output(["wc", "-c"], stdin=governor.stdout)) == 256 * MIB + extra
    expect_exit(governor, 0, "COMPLETE")
    assert open("runs").read() == "run\n" * runs


@case
def nothing_is_printed_until_the_run_is_over_and_then_all_of_it_is():
    data = os.urandom(3 * MIB)
    open("data", "wb").write(data)
    prints = ["sh", "-c", 'cat data; echo calibrated >&2; exec "$@"', "sh", *READER]
    with held_back(prints, ["--rerun"]) as governor:
        assert os.path.getsize("result") == 0 and "calibrated" in log()
    hurry_after_release()
    expect_exit(governor, 0, "COMPLETE")
    assert open("result", "rb").read() == data + checksum_of("day").encode()
    assert "again" not in log() and "time gained: 0s" not in log()


@side_by_side([(sink,) for sink in SINKS])
def a_reader_that_prints_without_a_break_is_still_held_back(sink):
    floods = ["sh", "-c", 'yes & "$@" >&2; kill $!', "sh", *READER]
    with held_back(floods, ["--rerun", "--hold=4G"], GAP + 4096, **SINKS[sink]) as governor:
        governor.terminate()
        expect_no_second_run(with_output_saved(governor), -signal.SIGTERM)


@case
def the_second_run_prints_straight_through():
    with recording(DAY):
        governor = rerun(two_runs("echo partial", "echo whole; sleep 60"), ["--hold=1K"])
        wait_for_first_verdict()
    wait_for(lambda: open("result").read() == "whole\n")


@side_by_side([(sink, cause) for sink in SINKS for cause in ["overflow", "interruption"]])
def a_run_that_is_stopped_can_print_as_it_cleans_up(sink, cause):
    recording(DAY).close()
    first = "trap 'head -c 4M /dev/zero && : > cleaned; exit' TERM; "
    first += "yes" if cause == "overflow" else "echo partial; sh -c ': > ready; exec sleep 60'"
    governor = rerun(two_runs(first, "cat day"), ["--hold=64K"], **SINKS[sink])
    if cause == "overflow":
        expect_second_run(with_output_saved(governor), "--hold", DAY)
    else:
        wait_for(lambda: os.path.exists("ready"))
        governor.terminate()
        expect_no_second_run(with_output_saved(governor), -signal.SIGTERM)
    assert os.path.exists("cleaned")


@side_by_side([(full_disk, 0), (full_disk, 7), (closed_pipe, 0)])
def held_output_that_is_lost(open_output, code):
    recording(DAY).close()
    expect_no_second_run(rerun(["sh", "-c", f"cat day; exit {code}"], stdout=open_output()), 3)
    assert "can't write to standard output" in log() and "keep-behind: COMPLETE" not in log()


@case
def a_first_run_can_use_its_output_as_it_could_the_governors():
    recording(DAY).close()
    governor = rerun(["sh", "-c", "echo coho; echo pink > /dev/stdout"], stdout=subprocess.PIPE)
    assert governor.stdout.read() == b"coho\npink\n"
    expect_exit(governor, 0, "COMPLETE")
    seeks = "import os\nos.write(1, b'? fish')\nos.pwrite(1, b'7', 0)"
    expect_result(rerun([sys.executable, "-c", seeks]), 0, "COMPLETE", "7 fish")
    appends = ["sh", "-c", "echo coho; echo pink >> /dev/stdout; echo chum"]
    expect_result(rerun(appends, stdout=open("result", "a")), 0, "COMPLETE", "coho\npink\nchum\n")


@case
def a_flood_is_thrown_away_though_samples_are_far_apart():
    recording(DAY).close()
    first = "trap '' TERM; ln -s /proc/$$ reader; while head -c 1M /dev/zero; do sleep 0.01; done"
    governor = rerun(two_runs(first, "cat day"), ["--hold=1M", "--interval=3s"])
    wait_for_first_verdict()
    time.sleep(2)
    assert os.stat("reader/fd/1").st_blocks * 512 < 32 * MIB
    expect_second_run(governor, "--hold", DAY)


@case
def held_output_that_only_fits_in_part():
    recording(DAY).close()
    governor = rerun(["head", "-c", "1M", "/dev/zero"], launcher=["prlimit", "--fsize=65536"])
    expect_exit(governor, 3, "INCOMPLETE")


@case
def signals_are_heeded_while_nobody_reads_the_output():
    recording(DAY).close()

    # The runtime widens the pipe to a MiB.
    governor = rerun(["head", "-c", "4M", "/dev/zero"], stdout=subprocess.PIPE)
    assert governor.stdout.read(1) == b"\0"
    governor.send_signal(signal.SIGTSTP)
    wait_for(lambda: state(f"/proc/{governor.pid}") == "T")
    governor.send_signal(signal.SIGCONT)
    governor.terminate()
    expect_no_second_run(governor, -signal.SIGTERM)


@side_by_side([(sink,) for sink in SINKS])
def a_program_that_keeps_the_readers_output_open_delays_nothing(sink):
    recording(DAY).close()
    script = "ln -s /proc/$$ reader; until [ -e go ]; do sleep 0.01; done; cat day"
    governor = rerun(["sh", "-c", script], **SINKS[sink])
    wait_for(lambda: os.path.exists("reader"))
    with open("reader/fd/1", "w"):
        open("go", "w").close()
        expect_result(with_output_saved(governor), 0, "COMPLETE", DAY)
