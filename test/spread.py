#!/usr/bin/env python3
"""Spreads a lost drive over two others, first killing a spread part way, and then retires it."""
import os
import shutil
import subprocess
import time

from common import MIB, PROGRAM, run, write_noise

run("init", "spare", "--block-kib", "16")
for drive, mib in zip("abcd", [16, 64, 32, 1]):
    write_noise(f"{drive}/manuals/generator.pdf", mib * MIB + 1)
    for number in range(2000):
        write_noise(f"{drive}/records/{number % 20}/{number}.txt", 100 + number)
    run("add", "spare", drive, drive)
run("update", "spare")
os.rename("b", "away")

spread = "spread spare b --into a/from-b --room 8000K --into d/new/from-b --room 70M".split()
plan = "b/manuals -> d/new/from-b (65,540 KiB)\nb/records -> a/from-b (8,000 KiB)\n"
assert run(*spread, "--plan").stdout == plan


def clear():
    for folder in ["a/from-b", "d/new"]:
        shutil.rmtree(folder)


def kill_in_second_folder():
    """Returns whether it was in time, which it may not be on a busy machine."""
    command = [PROGRAM, *spread]
    with subprocess.Popen(command, stdout=subprocess.PIPE, text=True) as child:
        while child.poll() is None and not os.path.exists("d/new/from-b/manuals"):
            time.sleep(0.001)
        child.kill()
        assert child.stdout.read().startswith(plan)
    is_in_time = not os.path.exists("d/new/from-b/manuals/generator.pdf")
    if not is_in_time:
        clear()
    return is_in_time


assert any(kill_in_second_folder() for _ in range(5))
refusal = run("update", "spare", "--retire", "b", code=2).stderr
assert "drive a holds an unfinished rebuild" in refusal
clear()

assert run(*spread).stdout == plan + "2023 rebuilt, 0 lost\n"
assert "\nb: retired\n" in run("update", "spare", "--retire", "b").stdout
run("check", "spare")

for drive in "acd":
    os.rename(drive, "failed")
    run("rebuild", "spare", drive, "--into", drive)
    subprocess.run(["diff", "-r", drive, "failed"], check=True)
    shutil.rmtree("failed")
subprocess.run(["diff", "-r", "a/from-b/records", "away/records"], check=True)
subprocess.run(["diff", "-r", "d/new/from-b/manuals", "away/manuals"], check=True)
