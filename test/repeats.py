#!/usr/bin/env python3
"""Has the built program, $PROGRAM, add ten million repeating lines to a store of large records."""
import pathlib

from harness import run

CLIPS, CLIP = 1000, b"x" * 100_000
BEATS = b"".join(b"status%d\t%d\tok\n" % (id % 3, id) for id in range(3000))
ROUNDS = 3334


def run_sizes():
    return {path.name: path.stat().st_size for path in pathlib.Path("store").glob("run-*")}


run("init", "store", "--keep", CLIPS)
run("add", "store", input=b"".join(b"clip\t%d\t%s\n" % (id, CLIP) for id in range(CLIPS)))
clip_runs = run_sizes()
run("add", "store", input=BEATS * ROUNDS)

# No clip was written again, and only a few copies of the other records are left.
assert clip_runs.items() <= run_sizes().items()
assert sum(run_sizes().values()) - sum(clip_runs.values()) < 8 * 1.25 * len(BEATS)

export = run("export", "store", "--size", CLIPS, *(f"--category=status{n}" for n in range(3)))
assert sorted(export.stdout.splitlines()) == sorted(BEATS.splitlines())
assert export.stderr.count(b"\t%d\t1000\n" % (ROUNDS * 1000)) == 3
