"""Places for the governor's log to go, which can be made to stall."""
import contextlib
import socket
import termios
from station import *

# Runs a command as a shell's background job, which is killed if the shell is.
AS_JOB = [sys.executable, "-c", """
import os, subprocess, sys
command = ["setpriv", "--pdeathsig=KILL", *sys.argv[1:]]
sys.exit(subprocess.call(command, preexec_fn=os.setpgrp))
"""]


class Pipe:
    """Carries the log to the file `log`, except between `stall` and `flow`."""

    def __init__(self):
        self.source, self.sink = self.open()
        self.cat = subprocess.Popen("exec cat >> log 2> /dev/null", shell=True, stdin=self.source)

    def open(self):
        return os.pipe()

    def govern(self, reader):
        return govern(reader, stderr=self.sink)

    def stall(self):
        self.cat.send_signal(signal.SIGSTOP)
        wait_for(lambda: state(f"/proc/{self.cat.pid}") == "T")
        os.set_blocking(self.sink, False)
        with contextlib.suppress(BlockingIOError):
            while True:
                os.write(self.sink, b"\n")
        os.set_blocking(self.sink, True)

    def flow(self):
        self.cat.send_signal(signal.SIGCONT)

    def finish(self):
        """Waits until all of the log is in the file, once the governor has ended."""
        os.close(self.sink)
        self.cat.wait(60)

    def __enter__(self):
        return self

    def __exit__(self, *_):
        self.cat.kill()


class Socket(Pipe):
    def open(self):
        return [end.detach() for end in socket.socketpair()]


class Terminal(Pipe):
    def open(self):
        return os.openpty()

    def stall(self):
        os.write(self.source, b"\x13")  # Ctrl-S
        time.sleep(0.2)

    def flow(self):
        os.write(self.source, b"\x11")  # Ctrl-Q


class Background(Terminal):
    """After `stty tostop`, a background job that writes to its terminal is stopped."""

    def govern(self, reader):
        return govern(reader, launcher=[*AT_TERMINAL, *AS_JOB], stdin=self.sink, stderr=self.sink)

    def stall(self):
        modes = termios.tcgetattr(self.sink)
        modes[3] ^= termios.TOSTOP
        termios.tcsetattr(self.sink, termios.TCSANOW, modes)

    flow = stall
