#!/usr/bin/env python3
"""Combines fifty stores with the built program, $PROGRAM, and compares with one that took it all.

The checks share those stores, and the last one shows that none of the combines changed them.
"""
import os
import pathlib
import resource
import shutil
import subprocess
import time

from harness import PROGRAM, check, limited, run

RIGS = [f"rigs/{number}" for number in range(50)]
LINES, RIG_KEEP, KEEP = 6000, 3000, 50_000


def log_of(number):
    """A rig shares a sixth of its IDs with the next, but not their payloads."""
    ids = range(number * 5000, number * 5000 + LINES)
    return b"".join(b"%s\t%d\trig %d\n" % (b"walk" if id % 50 else b"fall", id, number) for id in ids)


def answers(store):
    export = run("export", store, "--size", KEEP)
    run("export", store, "--size", KEEP + 1, code=3)
    return export.stdout, export.stderr


def input_files():
    return {path: (path.stat().st_mtime_ns, path.is_file() and path.read_bytes())
            for path in pathlib.Path("rigs").rglob("*")}


def combine_all_into(store):
    return ["combine", store, *RIGS, "--keep", str(KEEP)]


run("init", "one", "--keep", KEEP)
run("add", "one", input=b"".join(map(log_of, range(len(RIGS)))))
expected = answers("one")
for number, rig in enumerate(RIGS):
    run("init", rig, "--keep", RIG_KEEP + number)
    run("add", rig, "--source", rig, "--memory", "200K", input=log_of(number))
files = input_files()


@check
def inputs_can_have_more_files_than_may_be_open():
    assert len(files) > 2 * 256
    assert run(*combine_all_into("all"), preexec_fn=limited(resource.RLIMIT_NOFILE, 256)).stdout == b""
    assert answers("all") == expected


@check
def the_combined_store_is_near_the_size_of_its_sample():
    sample, _ = expected
    assert sum(file.stat().st_size for file in pathlib.Path("all").iterdir()) < len(sample) * 1.25


@check
def order_and_grouping_make_no_difference():
    run("combine", "even", *RIGS[::2], "--keep", KEEP)
    run("combine", "odd", *RIGS[::-2], "--keep", KEEP)
    run("combine", "both", "odd", "even")
    assert answers("both") == expected
    assert run("stats", "both").stdout == run("stats", "all").stdout


@check
def a_refused_combine_leaves_no_folder():
    run("combine", "refused", *RIGS, "--keep", len(RIGS) * RIG_KEEP, code=3)
    assert not os.path.exists("refused")


@check
def no_link_hides_an_input_even_if_it_dangles():
    os.symlink(RIGS[0], "link")
    os.symlink(f"{RIGS[0]}/new", "dangling")
    run("combine", "twice", RIGS[0], "link", "--drop-sources", code=2)
    for target in "link", "link/new", "dangling", "dangling/", "dangling/new":
        run("combine", target, RIGS[0], code=2)


@check
def a_killed_combine_is_complete_or_can_be_run_again():
    combine = combine_all_into("killed")
    started = time.monotonic()
    run(*combine)
    duration = time.monotonic() - started
    for tenths in range(1, 11):
        shutil.rmtree("killed")
        with subprocess.Popen([PROGRAM, *combine]) as combining:
            time.sleep(duration * tenths / 10)
            combining.kill()
        if not os.path.exists("killed/manifest"):
            run("export", "killed", "--size", 1, code=2)
            run("add", "killed", input=b"walk\t1\tx\n", code=2)
            run(*combine)
        assert answers("killed") == expected


@check
def no_input_has_changed():
    assert input_files() == files
