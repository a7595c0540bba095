#!/usr/bin/env python3
"""Has the built program, $PROGRAM, combine the 18,250 stores that fifty rigs make in a year."""
import os
import resource
import shutil

from harness import check, limited, run

DAYS = [f"days/{number}" for number in range(18_250)]

run("init", "day", "--keep", 10)
run("add", "day", input=b"".join(b"walk\t%d\tx\n" % id for id in range(100)))
for day in DAYS:
    shutil.copytree("day", day, copy_function=os.link)


@check
def the_combine_takes_seconds_and_not_minutes():
    run("combine", "year", *DAYS, preexec_fn=limited(resource.RLIMIT_CPU, 30))
    year = run("export", "year", "--size", 10)
    assert year.stdout == run("export", "day", "--size", 10).stdout and b"\t1825000\t" in year.stderr


@check
def an_input_that_is_named_twice_is_found():
    assert b"already an input, as days/0" in run("combine", "twice", *DAYS, "days/1/../0", code=2).stderr
