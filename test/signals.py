#!/usr/bin/env python3
"""However the governor is stopped, the reader is neither left paused nor left to run free."""
import re
import signal
from station import *


def interrupt(number):
    cleans_up = ["sh", "-c", 'trap ": > cleaned; exit 0" TERM; "$@" & wait', "sh", *READER]
    with held_back(cleans_up) as governor:
        governor.send_signal(number)
        assert governor.wait(60) == -number
        wait_for(lambda: state() is None)


@case
def a_signal_stops_the_reader_and_flags_its_result():
    for number in INTERRUPTIONS:
        interrupt(number)
        assert f"interrupted by {number.name}" in log() and "INCOMPLETE" in log().splitlines()[-1]
        for name in ["cleaned", "reader", "cursor"]:
            os.remove(name)


def signal_after_release(number, script, launcher=()):
    """Signals the governor of a shell script on a finished file, once the script has made `ready`."""
    create().close()
    governor = govern(["sh", "-c", script], launcher=launcher)
    wait_for(lambda: os.path.exists("ready"))
    os.remove("ready")
    governor.send_signal(number)
    return governor


@case
def a_released_reader_cleans_up_after_any_interruption():
    for number in INTERRUPTIONS:
        script = "trap ': > cleaned; exit 0' TERM; sh -c ': > ready; exec sleep 9' & wait"
        expect_exit(signal_after_release(number, script), -number, "INCOMPLETE")
        os.remove("cleaned")


@case
def a_hangup_changes_nothing_under_nohup():
    governor = signal_after_release(signal.SIGHUP, ": > ready; sleep 1", ["nohup"])
    expect_exit(governor, 0, "COMPLETE")


@case
def sigquit_interrupts_a_scripts_background_job_which_starts_with_it_ignored():
    create().close()
    reader = "trap ': > cleaned; exit 0' TERM; sh -c ': > ready; exec sleep 9' & wait"
    script = '"$@" & until [ -e ready ]; do sleep 0.01; done; kill -QUIT $!; wait $! 2> /dev/null'
    shell = govern(["sh", "-c", reader], launcher=["sh", "-c", script, "sh"])
    expect_exit(shell, 128 + signal.SIGQUIT, "INCOMPLETE")
    assert "interrupted by SIGQUIT" in log() and os.path.exists("cleaned")


@case
def a_paused_reader_dies_with_the_governor():
    interrupt(signal.SIGKILL)


@case
def a_signal_before_the_reader_has_started():
    with create():
        governor = govern()
        wait_for(lambda: "available" in log())
        governor.terminate()
        assert governor.wait(60) == -signal.SIGTERM
    assert "starting the reader" not in log()


@case
def signals_are_heeded_in_a_long_search_for_the_end_of_the_data():
    with create() as day:
        day.truncate(1 << 40)
        day.write(sound(FIRST))
        governor = govern(lingers_after("os.read(file, 9)"))
        wait_for(lambda: os.path.exists("read"))
        os.pwrite(day.fileno(), b"header", 0)
    hurry_after_release()
    wait_for(lambda: "the reader exited" in log())
    governor.send_signal(signal.SIGTSTP)
    wait_for(lambda: state(f"/proc/{governor.pid}") == "T")
    governor.send_signal(signal.SIGCONT)
    governor.terminate()
    assert governor.wait(60) == -signal.SIGTERM and "INCOMPLETE" in log().splitlines()[-1]


@case
def suspending_the_governor_pauses_the_reader():
    with recording(sound(8 * GAP)):
        governor = govern()
        wait_for(lambda: position() > 0)
        governor.send_signal(signal.SIGTSTP)
        wait_for(lambda: state(f"/proc/{governor.pid}") == "T" and state() == "T")
        paused_at = position()
        governor.send_signal(signal.SIGCONT)
        wait_for(lambda: position() > paused_at)
    expect_complete(governor)


@case
def a_suspension_gains_no_time():
    started_at = time.monotonic()
    with recording(sound(8 * GAP)):
        governor = govern()
        wait_for(lambda: position() > 0)
        governor.send_signal(signal.SIGTSTP)
        wait_for(lambda: state(f"/proc/{governor.pid}") == "T")
        time.sleep(3)
        governor.send_signal(signal.SIGCONT)
    expect_complete(governor)
    number, unit = re.search(r"time gained: ([\d.]+)(m?s)$", log(), re.MULTILINE).groups()
    assert float(number) / (1000 if unit == "ms" else 1) <= time.monotonic() - started_at - 3


@case
def a_process_that_is_forked_across_a_whole_pause_is_resumed():
    # With this many mappings a fork outlasts a brief suspension, and its child is born stopped.
    forks = """
import mmap, os, time
mappings = [mmap.mmap(-1, 4096) for _ in range(50_000)]
for turn in range(5):
    open(f"ready{turn}", "w").close()
    while not os.path.exists(f"fork{turn}"):
        time.sleep(0.001)
    if os.fork() == 0:
        os._exit(0)
    os.wait()
"""
    create().close()
    governor = govern([sys.executable, "-c", forks])
    for turn in range(5):
        wait_for(lambda: os.path.exists(f"ready{turn}"))
        open(f"fork{turn}", "w").close()
        time.sleep(0.005)
        governor.send_signal(signal.SIGTSTP)
        wait_for(lambda: state(f"/proc/{governor.pid}") == "T")
        governor.send_signal(signal.SIGCONT)
    expect_exit(governor, 0, "COMPLETE")
