#!/usr/bin/env python3
"""With --rerun, a reader whose early start went wrong runs once more, on the finished recording."""
from second_run import *

UNTIL_RELEASE = "until grep -q released log; do sleep 0.01; done; sleep 0.2"

# It's seen to move by a byte, and keeps the file open.
STAYS_BEHIND = f"exec 3< day; head -c 1 <&3 > /dev/null; {UNTIL_RELEASE}"


@case
def an_incomplete_run_is_followed_by_another_once_the_recording_is_finished():
    with recording(DAY) as day:
        governor = rerun(two_runs("echo partial", "cat day"))
        wait_for_first_verdict()
        time.sleep(0.5)
        assert not os.path.exists("second")
        day.write(b"coho 5\n")
    expect_second_run(governor, "INCOMPLETE", DAY + "coho 5\n")


@side_by_side([
    (UNTIL_RELEASE, "DOUBTFUL: the reader may have reached the end"),
    (STAYS_BEHIND, "DOUBTFUL: the reader may have read only a part"),
    (STAYS_BEHIND + "; exit 7", "FAILED"),
])
def an_early_run_that_ends_badly_after_the_release(first, verdict):
    with recording(DAY):
        governor = rerun(two_runs(f"echo partial; {first}", "cat day"))
        wait_for(lambda: os.path.exists("first"))
        time.sleep(0.3)
    expect_second_run(governor, verdict, DAY)


@side_by_side([(0, 0, "COMPLETE"), (7, 1, "FAILED")])
def a_run_on_a_finished_recording_is_the_only_one(own_code, code, verdict):
    recording(DAY).close()
    governor = rerun(["sh", "-c", f"echo run >> runs; wc -l < runs; cat day; exit {own_code}"])
    expect_result(governor, code, verdict, "1\n" + DAY)
    assert "again" not in log().replace("has to run again", "")


@side_by_side([("exit 7", 1, "FAILED"), ("echo coho 5 >> day; sleep 1", 4, "DOUBTFUL")])
def there_is_never_a_third_run(second, code, verdict):
    with recording(DAY):
        governor = rerun(two_runs("echo partial", f"echo once; {second}"))
        wait_for_first_verdict()
    expect_result(governor, code, verdict, "once\n")


@case
def the_second_run_is_held_by_the_gap_that_the_first_has_taught():
    burst = "exec 3< day; dd bs=2M count=1 of=/dev/null <&3; sleep 0.3"
    second = 'until [ -e go ]; do sleep 0.01; done; exec "$@"'
    with recording(sound(10 * MIB + MIB // 4)):
        governor = govern([*two_runs(burst, second), "sh", *READER], ["--rerun"])
        wait_for_first_verdict()
    wait_for(lambda: os.path.exists("second"))
    with create("ab"):
        wait_for(lambda: "being written again" in log())
        open("go", "w").close()
        wait_for(lambda: position() >= 2 * MIB + MIB // 4 and state() == "T")
        assert position() < 10 * MIB - GAP
    wait_for(lambda: log().count("released") == 2)
    open("hurry", "w").close()
    expect_result(governor, 0, "COMPLETE", checksum_of("day"))


# A process closes its files just before its exit can be seen. So one that exits with the file open
# to read may be found to have exited, or to have closed it, and then it's stopped.
@side_by_side([
    ("<>", "exit", "INCOMPLETE"),
    ("<>", "exec 3<&-; sleep 60", "INCOMPLETE: the reader was stopped"),
    (">>", "exit", "INCOMPLETE: the reader exited"),
])
def a_recorder_with_only_a_mapping_is_waited_for_though_the_first_run_could_write(mode, end, verdict):
    maps = keeps_only_a_mapping() + "open('mapped', 'w')\ntime.sleep(60)"
    with recording(DAY):
        recorder = subprocess.Popen([sys.executable, "-c", maps])
        wait_for(lambda: os.path.exists("mapped"))
        first = f"exec 3{mode} day; : > opened; until [ -e go ]; do sleep 0.01; done; sleep 0.3"
        governor = rerun(two_runs(f"{first}; {end}", "cat day"), ["--settle=1s"])
        wait_for(lambda: os.path.exists("opened"))
    try:
        open("go", "w").close()
        wait_for_first_verdict()
        time.sleep(8)
        assert not os.path.exists("second")
    finally:
        recorder.kill()
        recorder.wait()
    expect_second_run(governor, verdict, DAY)


@side_by_side([(number,) for number in INTERRUPTIONS])
def an_interruption_between_the_runs(number):
    with recording(DAY):
        governor = rerun(two_runs("echo partial", "cat day"))
        wait_for_first_verdict()
        governor.send_signal(number)
        expect_no_second_run(governor, -number)


@case
def an_interruption_of_the_first_run():
    with recording(DAY):
        governor = rerun(two_runs("echo partial; sleep 60", "cat day"))
        wait_for(lambda: os.path.exists("first"))
        governor.terminate()
    expect_no_second_run(governor, -signal.SIGTERM)


@case
def a_first_run_that_waits_at_the_terminal():
    _keyboard, terminal = os.openpty()
    recording(DAY).close()
    reader = two_runs("read answer < /dev/tty", "cat day")
    expect_no_second_run(rerun(reader, launcher=AT_TERMINAL, stdin=terminal), 3)


@case
def a_suspension_between_the_runs():
    with recording(DAY):
        governor = rerun(two_runs("echo partial", "cat day"))
        wait_for_first_verdict()
        governor.send_signal(signal.SIGTSTP)
        wait_for(lambda: state(f"/proc/{governor.pid}") == "T")
    governor.send_signal(signal.SIGCONT)
    expect_second_run(governor, "INCOMPLETE", DAY)


@case
def a_recording_that_is_renamed_between_the_runs():
    with recording(DAY):
        governor = rerun(two_runs("echo partial", "cat day"))
        wait_for_first_verdict()
        os.rename("day", "yesterday")
    expect_no_second_run(governor, 3)
    assert "moved or replaced" in log()


@case
def a_reader_that_is_removed_between_the_runs():
    os.symlink("/bin/true", "count")
    with recording(DAY):
        governor = rerun(["./count"])
        wait_for_first_verdict()
        os.remove("count")
    expect_result(governor, 3, "INCOMPLETE", "")
    assert "the reader didn't start" in log()


COUNTS = "echo run >> runs; wc -l < runs"
COMES_BACK = "echo coho 5 >> day; sleep 1"


# A reader that adds to the file stands in for a recorder that comes back.
@side_by_side([
    (f"if [ -e tried ]; then cat day; else : > tried; echo half a count; {COMES_BACK}; fi",
     "", 0, "COMPLETE", DAY + "coho 5\n"),
    ('read kind; if [ -e tried ]; then grep -c "$kind" day; cat; '
     f"else : > tried; echo 0; {COMES_BACK}; exit 7; fi",
     "coho\nstation 7\n", 0, "COMPLETE", "2\nstation 7\n"),
    (f"{COUNTS}; {COMES_BACK}", "", 4, "DOUBTFUL", "2\n"),
])
def a_recorder_that_comes_back_during_the_first_run(script, text, code, verdict, output):
    recording(DAY).close()
    governor = rerun(["sh", "-c", script], stdin=subprocess.PIPE)
    governor.stdin.write(text.encode())
    governor.stdin.close()
    expect_result(governor, code, verdict, output)
    expect_in_order("DOUBTFUL", "the reader will run again", "starting the reader again")


@side_by_side([("day",), ("-",)])
def a_reader_that_takes_its_length_from_the_files_size(name):
    with recording(sound(GAP + MIB)) as day:
        governor = govern([*SIZED, name], ["--rerun"], stdin=open("day"))
        wait_for_first_verdict()
        day.write(sound(MIB))
    expect_second_run(governor, "INCOMPLETE", checksum_of("day"))
