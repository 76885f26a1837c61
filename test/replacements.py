#!/usr/bin/env python3
"""A result doesn't pass if another file has taken the recording's name, and may be what counts."""
import itertools
from second_run import *

OPENS = "exec 3< day; sleep 0.3"
REMAKES = "rm day; echo pink 1 > day; sleep 0.3"


@side_by_side([
    (f"{OPENS}; {REMAKES}; cat <&3", 4, "DOUBTFUL", DAY),
    ("mv day old; echo pink 1 > day; sleep 0.3; cat day", 4, "DOUBTFUL", "pink 1\n"),
    (f"{OPENS}; echo pink 1 > new; mv new day; cat <&3", 4, "DOUBTFUL", DAY),
    (f"{OPENS}; mv day old; echo pink 1 > day; sleep 0.3; cat <&3", 0, "COMPLETE", DAY),
    (f"{OPENS}; rm day; sleep 0.3; cat <&3", 0, "COMPLETE", DAY),
    (f"{OPENS}; {REMAKES}; cat <&3; exit 7", 1, "FAILED", DAY),
])
def the_reader_changes_the_name_itself(script, code, verdict, output):
    recording(DAY).close()
    expect_result(govern(["sh", "-c", script]), code, verdict, output)
    assert log().count("replaced") == (code != 0)


@case
def there_is_no_second_run_on_another_file():
    recording(DAY).close()
    expect_no_second_run(rerun(["sh", "-c", f"{OPENS}; {REMAKES}; cat <&3"]), 3)
    expect_in_order("replaced", "DOUBTFUL", "moved or replaced")


@side_by_side([("remove", 4), ("remove", 3, "--rerun"), ("rename", 0)])
def the_recorder_starts_again_in_a_new_file(how, code, *options):
    governor = hold_and_close(options=options)
    first_take = checksum_of("day")
    os.remove("day") if how == "remove" else os.rename("day", "old")
    with recording(sound(MIB)):
        hurry_after_release()
        assert governor.wait(60) == code
    assert open("result").read() == ("" if options else first_take)
    assert ("replaced" in log()) == (code != 0)


# What's done to the name site/day, whether another file gets it, and whether the recording keeps one.
CHANGES = {
    "remade": ("rm site/day; echo pink > site/day", True, False),
    "moved over": ("echo pink > new; mv new site/day", True, False),
    "made a link": ("echo pink > new; ln -sf ../new site/day", True, False),
    "folder remade": ("rm -r site; mkdir site; echo pink > site/day", True, False),
    "remade and removed": ("rm site/day; echo pink > site/day; sleep 0.5; rm site/day", True, False),
    "rotated": ("mv site/day old; echo pink > site/day", True, True),
    "rotated and back": ("mv site/day old; echo pink > site/day; sleep 0.5; mv old site/day", True, True),
    "rotated and lost": ("mv site/day old; echo pink > site/day; sleep 0.5; rm old", True, False),
    "folder rotated": ("mv site old; mkdir site; echo pink > site/day", True, True),
    "removed": ("rm site/day", False, False),
    "renamed": ("mv site/day old", False, True),
    "folder removed": ("rm -r site; : > site", False, False),
    "linked again": ("mv site/day old; ln old site/day", False, True),
}


@side_by_side(itertools.product(CHANGES, [True, False], [True, False]))
def a_new_file_is_flagged_unless_the_reader_has_a_recording_that_still_exists(change, has_opened, has_link):
    script, is_taken, keeps_a_name = CHANGES[change]
    os.mkdir("site")
    recording(DAY).close()
    (os.link if has_link else os.rename)("day", "site/day")
    opens = "exec 3< site/day" if has_opened else ":"
    governor = govern(["sh", "-c", f"{opens}; sleep 0.5; {script}"], file="site/day")
    is_flagged = is_taken and not (has_opened and (keeps_a_name or has_link))
    expect_exit(governor, *((4, "DOUBTFUL") if is_flagged else (0, "COMPLETE")))
    assert log().count("replaced") == is_flagged
