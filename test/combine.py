#!/usr/bin/env python3
"""Combines fifty stores with the built program, $PROGRAM, and compares with one that took it all."""
import os
import pathlib
import resource
import shutil
import subprocess
import time

from harness import PROGRAM, run

RIGS = [f"rigs/{number}" for number in range(50)]
LINES, RIG_KEEP, KEEP = 6000, 3000, 50_000


def limited(kind, most):
    return lambda: resource.setrlimit(kind, (most, most))


def log_of(number):
    """A rig shares a sixth of its IDs with the next, but not their payloads."""
    ids = range(number * 5000, number * 5000 + LINES)
    return b"".join(b"%s\t%d\trig %d\n" % (b"walk" if id % 50 else b"fall", id, number) for id in ids)


def answers(store):
    export = run("export", store, "--size", KEEP)
    run("export", store, "--size", KEEP + 1, code=3)
    return export.stdout, export.stderr


def input_files():
    return {path: (path.stat().st_mtime_ns, path.is_file() and path.read_bytes())
            for path in pathlib.Path("rigs").rglob("*")}


run("init", "one", "--keep", KEEP)
run("add", "one", input=b"".join(map(log_of, range(len(RIGS)))))
expected = answers("one")
for number, rig in enumerate(RIGS):
    run("init", rig, "--keep", RIG_KEEP + number)
    run("add", rig, "--source", rig, "--memory", "200K", input=log_of(number))
files = input_files()
combine = ["combine", "all", *RIGS, "--keep", str(KEEP)]

# The inputs have more files than may be open at once.
assert len(files) > 2 * 256
started = time.monotonic()
assert run(*combine, preexec_fn=limited(resource.RLIMIT_NOFILE, 256)).stdout == b""
duration = time.monotonic() - started
assert answers("all") == expected
assert sum(file.stat().st_size for file in pathlib.Path("all").iterdir()) < len(expected[0]) * 1.25

# Nor do their order and grouping matter.
run("combine", "even", *RIGS[::2], "--keep", KEEP)
run("combine", "odd", *RIGS[::-2], "--keep", KEEP)
run("combine", "both", "odd", "even")
assert answers("both") == expected
assert run("stats", "both").stdout == run("stats", "all").stdout

run("combine", "refused", *RIGS, "--keep", len(RIGS) * RIG_KEEP, code=3)
assert not os.path.exists("refused")

# A link doesn't hide an input, even if it leads to a name that doesn't exist yet.
os.symlink(RIGS[0], "link")
os.symlink(f"{RIGS[0]}/new", "dangling")
run("combine", "twice", RIGS[0], "link", "--drop-sources", code=2)
for target in "link", "link/new", "dangling", "dangling/", "dangling/new":
    run("combine", target, RIGS[0], code=2)

# Wherever a kill falls, the store is complete, or takes no lines and can be made again.
for tenths in range(1, 11):
    shutil.rmtree("all")
    with subprocess.Popen([PROGRAM, *combine]) as combining:
        time.sleep(duration * tenths / 10)
        combining.kill()
    if not os.path.exists("all/manifest"):
        run("export", "all", "--size", 1, code=2)
        run("add", "all", input=b"walk\t1\tx\n", code=2)
        run(*combine)
    assert answers("all") == expected

assert input_files() == files

# Fifty rigs with a store a day make 18,250 in a year. That takes about a second, and not minutes.
run("init", "day", "--keep", 10)
run("add", "day", input=b"".join(b"walk\t%d\tx\n" % id for id in range(100)))
days = [f"days/{number}" for number in range(18_250)]
for day in days:
    shutil.copytree("day", day, copy_function=os.link)
run("combine", "year", *days, preexec_fn=limited(resource.RLIMIT_CPU, 30))
year = run("export", "year", "--size", 10)
assert year.stdout == run("export", "day", "--size", 10).stdout and b"\t1825000\t" in year.stderr
assert b"already an input, as days/0" in run("combine", "twice", *days, "days/1/../0", code=2).stderr
