#!/usr/bin/env python3
"""Sends the exports of the built program, $PROGRAM, to places that a simulated machine lacks."""
import os
import subprocess
from itertools import permutations, product
from pathlib import Path

from harness import enter_new_folder, run

SAMPLE = "walk\t1\t" + "x" * 5000 + "\n"
COUNTS = "category\tseen\tsampled\nwalk\t1\t1\n"
EARLIER = "earlier\n"


def export(words, first=":"):
    """Exports a new store in a new folder, where the files a and b exist. `words` go to a shell,
    after the command `first`."""
    enter_new_folder()
    run("init", "store", "--keep", 1)
    run("add", "store", input=SAMPLE, text=True)
    for name in "a", "b":
        Path(name).write_text(EARLIER)
    for name in "a", "b", "new":
        os.symlink(name, f"to-{name}")
    os.symlink("store/run-2.bodies", "to-store")
    os.symlink(".", "here")
    command = f'{first}; "$PROGRAM" export store --size 1 {words}'
    return subprocess.run(command, shell=True, capture_output=True, text=True)


def read(name):
    return Path(name).read_text()


# Counts that can't be printed fail the export.
assert export("--out a 2>&-").returncode == 2
assert read("a") == EARLIER

# Neither a redirection nor a link to a new file gets an output onto the other, or into the store.
assert export("--counts a >> a").returncode == 2
assert export("--out to-new --counts new").returncode == 2
assert export("--out to-store").returncode == 2


def routes(option, stream, name):
    """Every way to send an output, whose own descriptor is `stream`, to the file `name`."""
    return [
        f"{option} {name}",
        f"{option} to-{name}",
        f"{stream}>> {name}",
        f"{option} /dev/fd/{stream} {stream}>> {name}",
    ]


# By any route, both outputs arrive whole, or else they share a file and neither is written.
for sample_file, counts_file in product(["a", "b", "new"], repeat=2):
    for words in product(routes("--out", 1, sample_file), routes("--counts", 2, counts_file)):
        exit_code = export(" ".join(words)).returncode
        if sample_file != counts_file:
            assert exit_code == 0, words
            assert read(sample_file).endswith(SAMPLE) and read(counts_file).endswith(COUNTS), words
        elif exit_code == 0:
            assert read(sample_file).endswith(SAMPLE + COUNTS), words
        else:
            assert exit_code == 2, words
            assert not Path(sample_file).exists() or "walk" not in read(sample_file), words

# A pipe with no name, which is what a shell passes for >(gzip > sample.gz).
assert export("--out /dev/fd/3 3>&1").stdout == SAMPLE

# Either output can go to any kind of pipe or device, wherever the other goes.
PIPES = ["/dev/stdout", "/dev/fd/3", "/dev/fd/4"]
for out, counts in permutations(PIPES + ["/dev/null", "a"], 2):
    result = export(f"--out {out} --counts {counts} 3>&1 4>&1")
    assert result.returncode == 0, (out, counts, result.stderr)
    assert result.stdout == SAMPLE * (out in PIPES) + COUNTS * (counts in PIPES), (out, counts)

# But one pipe can't be named for both.
assert export("--out /dev/fd/3 --counts /dev/fd/3 3>&1").returncode == 2


def spellings(name):
    return [name, f"./{name}", f"store/../{name}", f'"$PWD"/{name}', f"to-{name}", f"here/to-{name}"]


# However a list and an output are named, the list is left as it was. The export is refused if they
# are one file, and otherwise goes ahead. A second hard link to the list changes neither.
LISTS = [f"--exclude {name} --exclude /dev/null" for name in spellings("a")]
LISTS += ["--exclude /dev/null --exclude /dev/stdin < a", "--exclude /dev/fd/3 3< a"]
for first, listed, name in product([":", "ln a twin"], LISTS, ["a", "b"]):
    outputs = [f"{option} {path}" for option in ("--out", "--counts") for path in spellings(name)]
    for output in outputs + [f">> {name}", f"--counts /dev/stdout 1<> {name}"]:
        result = export(f"{listed} {output}", first)
        case = (first, listed, output, result.stderr)
        assert read("a") == EARLIER, case
        if name == "a":
            assert result.returncode == 2 and "this list" in result.stderr and not result.stdout, case
        else:
            assert result.returncode == 0 and "walk" in read("b"), case

# An output takes over just its own name, so that can be another hard link to a list.
assert export("--exclude a --out twin", "ln a twin").returncode == 0
assert (read("a"), read("twin")) == (EARLIER, SAMPLE)

# Here the shell has emptied the list already, so the sample would have the IDs that it listed.
assert export("--exclude a > a").returncode == 2

# A device or a pipe has nothing to lose.
assert export("--exclude /dev/null --out /dev/null").stderr == COUNTS
assert export("--exclude /dev/null --counts /dev/null").stdout == SAMPLE
assert export("--exclude p --out p & : > p; cat p", "mkfifo p").stdout == SAMPLE
