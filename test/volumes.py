#!/usr/bin/env python3
"""Replaces 200 pages with others of the same names, size and time, in another folder. On a file
system such as ext4, they get the inode numbers of those just removed."""
import os
import shutil
import subprocess

from common import run, write


def write_dated(path, contents):
    write(path, contents)
    os.utime(path, (1_775_044_800, 1_775_044_800))


def copy_volume(folder):
    for page in range(200):
        write_dated(f"{folder}/p{page:03}.tif", os.urandom(60_000))


write_dated("a/keep", b"keep\n")
write_dated("a/jan.txt", b"jan: diesel 86 drums\n")
write_dated("b/pump", b"pump manual\n")
write_dated("b/gen", b"gen manual\n")
run("init", "spare")
for drive in "ab":
    run("add", "spare", drive, drive)
run("update", "spare")

copy_volume("a/vol1")
run("update", "spare")
shutil.rmtree("a/vol1")
copy_volume("a/vol2")
assert run("update", "spare", "--allow-empty", "a").stdout == (
    "a: 201 added, 0 changed, 0 moved, 201 removed\n"
    "b: 0 added, 0 changed, 0 moved, 0 removed\n"
    "200 blocks of parity written\n"
)

for drive in "ab":
    os.rename(drive, "away")
    run("rebuild", "spare", drive, "--into", drive)
    subprocess.run(["diff", "-r", drive, "away"], check=True)
    shutil.rmtree("away")
