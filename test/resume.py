#!/usr/bin/env python3
"""Kills a rebuild of 2,000 files about half way, then kills the run that resumes it, and resumes."""
import os
import shutil
import subprocess
import time

from common import PROGRAM, run, write_noise


def files(top):
    """Returns each file's details by its path, leaving out a draft."""
    return {
        os.path.relpath(f"{folder}/{name}", top): os.lstat(f"{folder}/{name}")
        for folder, _, names in os.walk(top)
        for name in names
        if ".spare-drive-unfinished" not in folder
    }


def details(top):
    return {path: (found.st_mode, found.st_mtime_ns) for path, found in files(top).items()}


def kill_at(path, *options):
    """Returns whether it was in time, which it may not be on a busy machine."""
    command = [PROGRAM, "rebuild", "spare", "a", "--into", "a", *options]
    with subprocess.Popen(command, stdout=subprocess.DEVNULL) as child:
        while child.poll() is None and not os.path.exists(path):
            time.sleep(0.001)
        child.kill()
    return os.path.exists("a/.spare-drive-unfinished")


def kill_twice():
    """Returns the files that had their names after each kill, or None if either came too late."""
    shutil.rmtree("a", ignore_errors=True)
    if not kill_at("a/10"):
        return None
    first = files("a")
    return [first, files("a")] if kill_at("a/15", "--resume") else None


run("init", "spare", "--block-kib", "16")
for drive in "ab":
    for number in range(2000):
        write_noise(f"{drive}/{number % 20:02}/{number}.txt", 20 * number)
    run("add", "spare", drive, drive)
run("update", "spare")
os.rename("a", "away")

assert any(named := kill_twice() for _ in range(5))
assert "--resume" in run("rebuild", "spare", "a", "--into", "a", code=2).stderr
run("update", "spare", code=2)

kept = len(files("a"))
assert 1000 <= len(named[0]) <= kept
printed = run("rebuild", "spare", "a", "--into", "a", "--resume").stdout
assert printed == f"{kept} already there\n2020 rebuilt, 0 lost\n", printed

subprocess.run(["diff", "-r", "a", "away"], check=True)
assert details("a") == details("away")
now = files("a")
for earlier in named:
    assert all(now[path].st_ino == found.st_ino for path, found in earlier.items())
assert run("update", "spare").stdout.endswith("\n0 blocks of parity written\n")
