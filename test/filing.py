#!/usr/bin/env python3
"""Changes a real drive while an update reads a large file on it. Unlike the simulated disk, a real
one says when each file was made."""
import glob
import os
import shutil
import signal
import subprocess
import time

from common import PROGRAM, run, write_noise


def has_open(process, path):
    links = glob.glob(f"/proc/{process.pid}/fd/*")
    return any(os.path.realpath(link) == os.path.abspath(path) for link in links)


def update_while(change):
    """Returns the exit code and the output of an update that's paused for the change."""
    large = "a/incoming/large"
    with open(large, "wb") as file:
        file.truncate(500_000_000)
    process = subprocess.Popen(
        [PROGRAM, "update", "spare"], stdout=subprocess.PIPE, stderr=subprocess.STDOUT, text=True
    )
    while True:
        time.sleep(0.005)
        assert process.poll() is None, "it ended before it could be paused"
        process.send_signal(signal.SIGSTOP)
        os.waitpid(process.pid, os.WUNTRACED)
        try:
            if has_open(process, large):
                change()
                break
        finally:
            process.send_signal(signal.SIGCONT)
    output = process.communicate()[0]
    return process.returncode, output


def spare_files():
    return {path: open(path, "rb").read() for path in glob.glob("spare/*")}


for number in range(400):
    write_noise(f"a/archive/{number}")
for number in range(300):
    write_noise(f"a/work/pumps/{number}")
write_noise("a/work/stores")
os.mkdir("a/incoming")
run("init", "spare", "--block-kib", "4")
run("add", "spare", "a", "a")
run("update", "spare")

# A folder is moved to where the scan has already been.
code, output = update_while(lambda: os.rename("a/work/pumps", "a/archive/pumps"))
assert code == 0 and output.startswith("a: 1 added, 0 changed, 301 moved, 0 removed\n"), output
os.rename("a", "away")
run("rebuild", "spare", "a", "--into", "new", "--only", "archive")
subprocess.run(["diff", "-r", "new/archive", "away/archive"], check=True)
os.rename("away", "a")
assert run("update", "spare").stdout.endswith("\n0 blocks of parity written\n")


def save_as_an_editor_does():
    for number in range(100):
        write_noise("a/archive/draft")
        os.rename("a/archive/draft", f"a/archive/{number}")


code, output = update_while(save_as_an_editor_does)
assert code == 0, output
run("update", "spare")

# A file is moved onto another that the scan has passed.
before = spare_files()
code, output = update_while(lambda: os.rename("a/work/stores", "a/archive/399"))
assert code == 2 and "drive a changed" in output and spare_files() == before, output
run("update", "spare")

# A file decays, and is moved before the update gets to name it.
write_noise("a/work/fuel")
run("update", "spare")
sound, was = open("a/work/fuel", "rb").read(), os.stat("a/work/fuel")
write_noise("a/work/fuel")
os.utime("a/work/fuel", ns=(was.st_atime_ns, was.st_mtime_ns))
code, output = update_while(lambda: os.rename("a/work/fuel", "a/archive/fuel"))
assert code == 1 and "damaged: a/archive/fuel\n" in output, output
run("rebuild", "spare", "a", "--into", "mended", "--only", "archive/fuel")
assert open("mended/archive/fuel", "rb").read() == sound

os.utime("a/archive/fuel")


def reuse_an_inode_and_append():
    inode = os.stat("a/archive/old").st_ino
    os.remove("a/archive/old")
    os.remove("a/archive/old2")

    # On ext4, a new file in the same folder soon gets the inode.
    for number in range(1000):
        draft = f"a/archive/draft{number}"
        write_noise(draft)
        if os.stat(draft).st_ino == inode:
            break
    os.rename(draft, "a/work/food")
    for other in glob.glob("a/archive/draft*"):
        os.remove(other)
    os.link("a/work/food", "a/work/food2")
    with open("a/archive/log", "ab") as file:
        file.write(b"one more line")


# A new file with two names isn't a removed one, but a log that grows is still one file.
for name, twin in [("old", "archive/old2"), ("log", "work/log")]:
    write_noise(f"a/archive/{name}")
    os.link(f"a/archive/{name}", f"a/{twin}")
run("update", "spare")
code, output = update_while(reuse_an_inode_and_append)
assert code == 0, output
run("rebuild", "spare", "a", "--into", "linked", "--only", "archive/log", "--only", "work")
assert open("linked/work/food", "rb").read() == open("a/work/food", "rb").read()
assert os.path.samefile("linked/work/food", "linked/work/food2")
assert os.path.samefile("linked/archive/log", "linked/work/log")

# The drive is wiped when over half of it has been scanned.
before = spare_files()
code, output = update_while(lambda: [shutil.rmtree(path) for path in glob.glob("a/*")])
assert code == 2 and "drive a appears empty" in output and spare_files() == before, output
