#!/usr/bin/env python3
"""Sends the exports of the built program, $PROGRAM, by way of links, redirections, pipes and devices.

By any of those routes, both outputs have to arrive, and neither may overwrite the other, the store or
a list of IDs.
"""
import os
import subprocess
from itertools import permutations, product
from pathlib import Path

from harness import check, enter_new_folder, run

SAMPLE = "walk\t1\t" + "x" * 5000 + "\n"
COUNTS = "category\tseen\tsampled\nwalk\t1\t1\n"
EARLIER = "earlier\n"


def export(words, first=":"):
    """Exports a new store in a new folder, where the files a and b exist. `words` go to a shell,
    after the command `first`."""
    enter_new_folder()
    run("init", "store", "--keep", 1)
    run("add", "store", input=SAMPLE, text=True)
    for name in "a", "b":
        Path(name).write_text(EARLIER)
    for name in "a", "b", "new":
        os.symlink(name, f"to-{name}")
    os.symlink("store/run-2.bodies", "to-store")
    os.symlink(".", "here")
    command = f'{first}; "$PROGRAM" export store --size 1 {words}'
    return subprocess.run(command, shell=True, capture_output=True, text=True)


def read(name):
    return Path(name).read_text()


def routes(option, stream, name):
    """Every way to send an output, whose own descriptor is `stream`, to the file `name`."""
    return [
        f"{option} {name}",
        f"{option} to-{name}",
        f"{stream}>> {name}",
        f"{option} /dev/fd/{stream} {stream}>> {name}",
    ]


def spellings(name):
    return [name, f"./{name}", f"store/../{name}", f'"$PWD"/{name}', f"to-{name}", f"here/to-{name}"]


@check
def counts_that_cannot_be_printed_fail_the_export():
    assert export("--out a 2>&-").returncode == 2
    assert read("a") == EARLIER


@check
def no_redirection_or_link_gets_an_output_onto_the_other_or_into_the_store():
    assert export("--counts a >> a").returncode == 2
    assert export("--out to-new --counts new").returncode == 2
    assert export("--out to-store").returncode == 2


@check
def both_outputs_arrive_whole_or_they_share_a_file_and_neither_is_written():
    for sample_file, counts_file in product(["a", "b", "new"], repeat=2):
        for words in product(routes("--out", 1, sample_file), routes("--counts", 2, counts_file)):
            exit_code = export(" ".join(words)).returncode
            if sample_file != counts_file:
                assert exit_code == 0, words
                assert read(sample_file).endswith(SAMPLE) and read(counts_file).endswith(COUNTS), words
            elif exit_code == 0:
                assert read(sample_file).endswith(SAMPLE + COUNTS), words
            else:
                assert exit_code == 2, words
                assert not Path(sample_file).exists() or "walk" not in read(sample_file), words


@check
def the_sample_can_go_to_a_pipe_with_no_name():
    """That's what a shell passes for >(gzip > sample.gz)."""
    assert export("--out /dev/fd/3 3>&1").stdout == SAMPLE


@check
def either_output_can_go_to_a_pipe_or_a_device_wherever_the_other_goes():
    pipes = ["/dev/stdout", "/dev/fd/3", "/dev/fd/4"]
    for out, counts in permutations(pipes + ["/dev/null", "a"], 2):
        result = export(f"--out {out} --counts {counts} 3>&1 4>&1")
        assert result.returncode == 0, (out, counts, result.stderr)
        assert result.stdout == SAMPLE * (out in pipes) + COUNTS * (counts in pipes), (out, counts)


@check
def one_pipe_cannot_be_named_for_both_outputs():
    assert export("--out /dev/fd/3 --counts /dev/fd/3 3>&1").returncode == 2


@check
def an_output_is_refused_just_when_it_is_a_list_however_they_are_named():
    """The list is left as it was either way, and a second hard link to it makes no difference."""
    lists = [f"--exclude {name} --exclude /dev/null" for name in spellings("a")]
    lists += ["--exclude /dev/null --exclude /dev/stdin < a", "--exclude /dev/fd/3 3< a"]
    for first, excludes, name in product([":", "ln a twin"], lists, ["a", "b"]):
        outputs = [f"{option} {path}" for option in ("--out", "--counts") for path in spellings(name)]
        for output in outputs + [f">> {name}", f"--counts /dev/stdout 1<> {name}"]:
            result = export(f"{excludes} {output}", first)
            case = (first, excludes, output, result.stderr)
            assert read("a") == EARLIER, case
            if name == "a":
                assert result.returncode == 2 and "this list" in result.stderr and not result.stdout, case
            else:
                assert result.returncode == 0 and "walk" in read("b"), case


@check
def an_output_can_be_another_hard_link_to_a_list():
    """It takes over just its own name."""
    assert export("--exclude a --out twin", "ln a twin").returncode == 0
    assert (read("a"), read("twin")) == (EARLIER, SAMPLE)


@check
def a_list_that_the_shell_has_emptied_stops_the_export():
    """The sample would have the IDs that it listed."""
    assert export("--exclude a > a").returncode == 2


@check
def a_device_or_a_pipe_can_be_both_a_list_and_an_output():
    assert export("--exclude /dev/null --out /dev/null").stderr == COUNTS
    assert export("--exclude /dev/null --counts /dev/null").stdout == SAMPLE
    assert export("--exclude p --out p & : > p; cat p", "mkfifo p").stdout == SAMPLE
