"""What the scripts share. Each script plays the recorder, and runs $PROGRAM on a real reader."""
import contextlib
import hashlib
import mmap
import multiprocessing
import os
import resource
import signal
import subprocess
import sys
import tempfile
import time

MIB = 1 << 20
GAP = 4 * MIB

# With this much recorded, the reader can start, and is soon held.
FIRST = GAP + MIB // 4

DAY = "chinook 1\nsockeye 2\nchinook 3\ncoho 4\n"

# These take the place of `govern`'s options: for a recording as small as DAY, and the program's own.
SMALL = ["--min-gap=4", "--settle=50ms"]
DEFAULTS = ["--min-gap=16M", "--settle=1s"]

# A reader that quits at the first end it meets. Until the file `hurry` exists it reads at most
# 2 MB a second, so the governor would have to stall for two seconds to let it through the gap.
# Given the argument `burst`, it starts with one read of 1.25 MiB.
READER = [sys.executable, "-c", """
import hashlib, os, sys, time
file = os.open("day", os.O_RDWR if "read-write" in sys.argv else os.O_RDONLY)
os.symlink(f"/proc/{os.getpid()}", "reader")
os.symlink(f"reader/fdinfo/{file}", "cursor")
digest = hashlib.sha256(os.read(file, 5 << 18) if "burst" in sys.argv else b"")
while block := os.read(file, 4096):
    digest.update(block)
    if not os.path.exists("hurry"):
        time.sleep(0.002)
print(digest.hexdigest())
"""]

# Runs a command as script(1) and su(1) do: when it stops, the wrapper stops itself too.
RELAY = [sys.executable, "-c", """
import os, signal, subprocess, sys, time
signal.pthread_sigmask(signal.SIG_BLOCK, [signal.SIGCHLD])
child = subprocess.Popen(
    sys.argv[1:],
    start_new_session=True,
    preexec_fn=lambda: signal.pthread_sigmask(signal.SIG_SETMASK, []),
)
while child.poll() is None:
    if signal.sigwaitinfo([signal.SIGCHLD]).si_code == os.CLD_STOPPED:
        time.sleep(0.05)
        os.kill(os.getpid(), signal.SIGSTOP)
        child.send_signal(signal.SIGCONT)
sys.exit(child.returncode)
"""]

# Makes standard input the controlling terminal, with the governor in its foreground.
AT_TERMINAL = ["setsid", "--ctty"]

INTERRUPTIONS = [signal.SIGTERM, signal.SIGINT, signal.SIGHUP, signal.SIGQUIT]

# The scripts may be run under nohup or after `&` themselves, and SIGQUIT mustn't leave a core file.
signal.signal(signal.SIGHUP, signal.SIG_DFL)
signal.signal(signal.SIGQUIT, signal.SIG_DFL)
resource.setrlimit(resource.RLIMIT_CORE, (0, 0))

governors = []


def case(function, *arguments):
    """Runs the function at once, in a folder of its own."""
    print(*(getattr(each, "__name__", each) for each in [function, *arguments]), flush=True)
    top = os.getcwd()
    os.chdir(tempfile.mkdtemp(dir=top))
    try:
        function(*arguments)
    except BaseException:
        print(log(), file=sys.stderr)
        raise
    finally:
        while governors:
            governor = governors.pop()
            governor.kill()
            governor.wait()
        os.chdir(top)


def one_by_one(choices):
    """Runs a case with each choice of arguments, in turn."""

    def run(function):
        for each in choices:
            case(function, *each)

    return run


def side_by_side(choices):
    """Runs a case with each choice of arguments, many at a time, since they mostly wait."""

    def run(function):
        fork = multiprocessing.get_context("fork")
        runs = [(each, fork.Process(target=case, args=(function, *each))) for each in choices]
        for _, process in runs:
            process.start()
            time.sleep(0.2)
        for _, process in runs:
            process.join()
        failed = [each for each, process in runs if process.exitcode != 0]
        assert not failed, failed

    return run


def run_program(arguments, launcher=(), **streams):
    """Starts $PROGRAM with just these arguments. By default it prints to `result` and `log`."""
    with open("log", "w") as errors, open("result", "w") as output:
        streams = {"stdout": output, "stderr": errors, **streams}
        governor = subprocess.Popen([*launcher, os.environ["PROGRAM"], *arguments], **streams)
    governors.append(governor)
    return governor


def govern(reader=READER, options=(), launcher=(), file="day", **streams):
    usual = ["--file", file, f"--min-gap={GAP}", "--settle=200ms"]
    return run_program([*usual, *options, *reader], launcher, **streams)


def keeps_only_a_mapping(name="day", protection=mmap.PROT_READ | mmap.PROT_WRITE, sharing=mmap.MAP_SHARED):
    """Returns Python that opens the file for writing, and keeps only a mapping, as C code does."""
    return f"""
import ctypes, os, time
file = os.open({name!r}, os.O_RDWR)
assert ctypes.CDLL(None).mmap(None, 4096, {protection}, {sharing}, file, ctypes.c_long(0)) != -1
os.close(file)
"""


def lingers_after(statement):
    """Returns a reader that does this to `file`, makes `read`, and stays until `hurry` exists."""
    return [sys.executable, "-c", f"""
import os, time
file = os.open("day", os.O_RDONLY)
{statement}
open("read", "w").close()
while not os.path.exists("hurry"):
    time.sleep(0.01)
"""]


def without_main_thread(program, main_waits=0):
    """Returns a command that runs a Python program in a second thread, and ends the first."""
    return [sys.executable, "-c", f"""
import ctypes, os, sys, threading, time

def work():
    while {main_waits == 0} and open("/proc/self/stat").read().rsplit(") ", 1)[1][0] != "Z":
        time.sleep(0.01)
    try:
        exec({program!r}, {{}})
    except SystemExit:
        pass
    sys.stdout.flush()
    os._exit(0)

threading.Thread(target=work).start()
time.sleep({main_waits})
ctypes.CDLL(None).pthread_exit(None)
"""]


def create(mode="wb"):
    return open("day", mode, buffering=0)


def recording(contents):
    """Makes `day` with these bytes or this text in it, and leaves it open."""
    day = create()
    day.write(contents.encode() if isinstance(contents, str) else contents)
    return day


def sound(size):
    return os.urandom(size).replace(b"\0", b"\1")


def checksum_of(name):
    """Returns what READER prints once it has read all of the file."""
    return hashlib.sha256(open(name, "rb").read()).hexdigest() + "\n"


def full_disk():
    return os.open("/dev/full", os.O_WRONLY)


def closed_pipe():
    source, sink = os.pipe()
    os.close(source)
    return sink


def log():
    return open("log").read()


def wait_for(condition):
    deadline = time.monotonic() + 60
    while not condition():
        assert time.monotonic() < deadline, "gave up waiting"
        time.sleep(0.01)


def state(process="reader"):
    """Returns the letter for the process's state, or None if there's no such process."""
    try:
        return open(f"{process}/stat").read().rsplit(") ", 1)[1][0]
    except (FileNotFoundError, ProcessLookupError):
        return None


def position():
    return int(open("cursor").readline().split()[1]) if os.path.exists("cursor") else -1


def expect_held_behind(end):
    """Expects the reader to come up to the gap, and to stay there."""
    wait_for(lambda: position() >= end - GAP and state() == "T")
    held_at = position()
    time.sleep(0.3)
    assert position() == held_at < end and state() == "T"


@contextlib.contextmanager
def held_back(reader=READER, options=(), size=FIRST, **others):
    """Yields the governor once its reader is held behind `size` bytes, and then closes the recording."""
    with recording(sound(size)):
        governor = govern(reader, options, **others)
        expect_held_behind(size)
        yield governor


def hold_and_close(reader=READER, options=(), size=FIRST):
    with held_back(reader, options, size) as governor:
        return governor


def expect_exit(governor, code, last_line):
    assert governor.wait(60) == code
    assert f"keep-behind: {last_line}" in log().splitlines()[-1]


def expect_result(governor, code, last_line, output):
    expect_exit(governor, code, last_line)
    assert open("result").read() == output
    assert log().count("time gained") == 1


def hurry_after_release():
    wait_for(lambda: "the reader is released" in log())
    open("hurry", "w").close()


def expect_complete(governor, name="day"):
    hurry_after_release()
    expect_exit(governor, 0, "COMPLETE")
    assert "may have reached the end" not in log()
    assert open("result").read() == checksum_of(name)


def expect_in_order(*parts):
    rest = log()
    for part in parts:
        _, found, rest = rest.partition(part)
        assert found, part
