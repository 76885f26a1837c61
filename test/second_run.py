"""What the scripts about --rerun share."""
from station import *

# Prints the checksum of as much as the file had when it was opened. With `-`, that's standard input.
SIZED = [sys.executable, "-c", """
import hashlib, os, sys
file = sys.stdin.buffer if sys.argv[1] == "-" else open(sys.argv[1], "rb")
print(hashlib.sha256(file.read(os.fstat(file.fileno()).st_size)).hexdigest())
"""]


def rerun(reader, options=(), **others):
    return govern(reader, [*SMALL, "--rerun", *options], **others)


def two_runs(first, second):
    """Returns a reader that runs one shell script the first time, and another after that."""
    return ["sh", "-c", f"if [ -e first ]; then : > second; {second}\nelse : > first; {first}\nfi"]


def wait_for_first_verdict():
    wait_for(lambda: "the reader will run again" in log())


def expect_second_run(governor, first_verdict, output):
    expect_result(governor, 0, "COMPLETE", output)
    expect_in_order(first_verdict, "will run again", "starting the reader again", "gained: 0s\n")


def expect_no_second_run(governor, code):
    expect_result(governor, code, "INCOMPLETE", "")
    assert not os.path.exists("second") and "starting the reader again" not in log()
