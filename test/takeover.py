#!/usr/bin/env python3
"""Gives a store's name to another while the built program, $PROGRAM, has an add open on it."""
import os
import pathlib
import shutil
import subprocess
import time

from harness import PROGRAM, enter_new_folder, run


def files_in(folder):
    return {path.name: path.read_bytes() for path in pathlib.Path(folder).iterdir()}


for takeover in "moved", "relinked", "deleted":
    enter_new_folder()
    for store in "old", "new":
        run("init", store, "--keep", 9)
    run("add", "new", input=b"fall\t1\tx\n")
    files = files_in("new")
    give_name = os.symlink if takeover == "relinked" else os.rename
    give_name("old", "lab")

    with subprocess.Popen([PROGRAM, "add", "lab", "--save-every", "0s"],
                          stdin=subprocess.PIPE, stderr=subprocess.PIPE, bufsize=0) as adding:
        adding.stdin.write(b"walk\t1\tx\n")
        while b"walk" not in run("stats", "lab").stdout:
            assert adding.poll() is None
            time.sleep(0.01)

        if takeover == "moved":
            os.rename("lab", "old")
        elif takeover == "relinked":
            os.remove("lab")
        else:
            shutil.rmtree("lab")
        give_name("new", "lab")
        _, errors = adding.communicate(b"walk\t2\tx\n")

    assert files_in("lab") == files, takeover
    if takeover == "deleted":
        assert adding.returncode == 2 and b"was removed or replaced" in errors, errors
    else:
        assert adding.returncode == 0, errors
        assert run("export", "old", "--size", 9).stdout == b"walk\t1\tx\nwalk\t2\tx\n"
