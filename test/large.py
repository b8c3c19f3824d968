#!/usr/bin/env python3
"""Protects five unequal drives with large files and many small ones, and rebuilds the fullest."""
import os
import subprocess

from common import MIB, run, write_noise

run("init", "spare", "--block-kib", "16")
for drive, mib in zip("abcde", [96, 64, 32, 8, 1]):
    write_noise(f"{drive}/manual.pdf", mib * MIB + 1)
    for number in range(2000):
        write_noise(f"{drive}/records/{number % 20}/{number}.txt", 100 + number)
    run("add", "spare", drive, drive)

blocks = 96 * 64 + 1 + 2000
assert run("update", "spare").stdout.endswith(f"{blocks:,} blocks of parity written\n")

os.rename("a/records", "a/archive")
assert run("update", "spare").stdout.endswith("\n0 blocks of parity written\n")

# However much changes, the parity outgrows the fullest drive by at most a batch.
write_noise("b/manual.pdf", 80 * MIB)
run("update", "spare", "--batch", "500")
assert os.path.getsize("spare/parity") <= (blocks + 500) * 16 * 1024

os.rename("a", "away")
run("rebuild", "spare", "a", "--into", "a")
subprocess.run(["diff", "-r", "a", "away"], check=True)
run("check", "spare")
