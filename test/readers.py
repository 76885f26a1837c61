#!/usr/bin/env python3
"""Each kind of reader is held back, or else its result is flagged."""
import mmap
from station import *


def shell(script):
    """Returns a command that runs the script, in which "$@" is the usual reader."""
    return ["sh", "-c", script, "sh", *READER]


@case
def a_reader_in_a_pipeline():
    expect_complete(hold_and_close(shell('"$@" | cat')))


@case
def a_reader_that_leaves_its_group_and_outlives_its_parent():
    expect_complete(hold_and_close(shell('setsid "$@" &')))


@case
def a_wrapper_that_stops_itself_when_the_reader_is_paused():
    expect_complete(hold_and_close([*RELAY, *READER]))


@case
def a_reader_that_opens_the_file_for_writing_too():
    expect_complete(hold_and_close([*READER, "read-write"]))


def expect_left_alone(reader):
    recording(b"fish").close()
    expect_exit(govern(reader, ["--interval=1ms", "--settle=20ms"]), 0, "COMPLETE")
    assert "being written again" not in log()


@case
def a_reader_is_not_a_writer_however_briefly_it_has_the_file():
    for turns in range(1, 41):
        expect_left_alone(shell(f"for _ in $(seq {turns}); do cksum <> day; done"))
        expect_left_alone(shell(f"for _ in $(seq {50 * turns}); do : <> day; done"))


@case
def a_reader_is_not_a_writer_however_it_maps_the_file():
    for protection in [mmap.PROT_READ, mmap.PROT_WRITE]:
        for sharing in [mmap.MAP_SHARED, mmap.MAP_PRIVATE]:
            maps = keeps_only_a_mapping("day", protection, sharing)
            expect_left_alone([sys.executable, "-c", maps + "time.sleep(0.3)"])


@case
def a_recorder_that_is_the_governors_own_child():
    recording(sound(FIRST)).close()
    recorder = "(: > opened; until [ -e stop ]; do sleep 0.05; done) >> day"
    launcher = f'{recorder} & until [ -e opened ]; do sleep 0.05; done; exec "$@"'
    governor = govern(launcher=["sh", "-c", launcher, "sh"])
    try:
        expect_held_behind(FIRST)
    finally:
        open("stop", "w").close()
    expect_complete(governor)


@case
def a_reader_that_someone_else_resumes_is_paused_again():
    with held_back() as governor:
        subprocess.run(["sh", "-c", f"kill -CONT {os.path.basename(os.readlink('reader'))}"])
        expect_held_behind(FIRST)
    expect_complete(governor)


@case
def a_finished_recording_is_just_read_and_may_then_be_removed():
    recording(sound(FIRST)).close()
    expect_exit(govern(shell("wc -c < day; rm day; sleep 0.3")), 0, "COMPLETE")
    assert open("result").read() == f"{FIRST}\n" and "time gained: 0s" in log()


@case
def a_reader_gets_the_descriptors_that_the_shell_opened_for_it():
    recording(sound(FIRST)).close()
    launcher = ["sh", "-c", 'exec "$@" 3> counts 4< day', "sh"]
    expect_exit(govern(shell("wc -c /dev/fd/4 >&3"), launcher=launcher), 0, "COMPLETE")
    assert open("counts").read() == f"{FIRST} /dev/fd/4\n"


@case
def a_reader_that_fails():
    recording(sound(FIRST)).close()
    expect_exit(govern(shell("exit 7")), 1, "FAILED")
    assert "exited with code 7" in log()
    expect_exit(govern(shell("kill -KILL $$")), 1, "FAILED")
    assert "killed by signal 9" in log()


@case
def an_early_exit_is_incomplete_even_if_it_succeeds():
    with recording(sound(FIRST)):
        expect_exit(govern(["head", "-c", "10", "day"]), 3, "INCOMPLETE")
    assert "time gained: none" in log()


@case
def a_reader_that_is_killed_while_paused_is_incomplete():
    with held_back() as governor:
        os.kill(int(os.path.basename(os.readlink("reader"))), 9)
        expect_exit(governor, 3, "INCOMPLETE")


@case
def a_reader_that_jumps_to_the_end_and_exits_late_is_doubtful():
    with recording(sound(FIRST)):
        governor = govern(lingers_after("os.lseek(file, 0, os.SEEK_END)"))
        wait_for(lambda: f"may have reached the end: it's at byte {FIRST:,}" in log())
    hurry_after_release()
    expect_exit(governor, 4, "DOUBTFUL")


@case
def a_reader_with_no_position_is_doubtful():
    with recording(sound(FIRST)):
        governor = govern(lingers_after("os.pread(file, 1 << 30, 0)"))
        wait_for(lambda: os.path.exists("read"))
    hurry_after_release()
    expect_exit(governor, 4, "DOUBTFUL")
    assert "never seen to move" in log()


@case
def a_mistyped_reader_is_reported_before_there_is_any_data():
    with create():
        assert govern(["no-such-reader"]).wait(60) == 2
    assert "no-such-reader" in log()


@case
def a_file_that_is_replaced_before_the_reader_starts_is_refused():
    with create() as day:
        governor = govern()
        wait_for(lambda: "available" in log())
        os.rename("day", "yesterday")
        create().close()
        day.write(sound(FIRST))
        assert governor.wait(60) == 2
    assert "moved or replaced" in log()
