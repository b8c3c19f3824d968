"""What the scripts here share. Each runs in an empty folder, with the built program in $PROGRAM."""
import os
import subprocess

PROGRAM = os.environ["PROGRAM"]
MIB = 1 << 20


def run(*arguments, code=0):
    """Runs the program, which has to exit with this code."""
    done = subprocess.run([PROGRAM, *arguments], capture_output=True, text=True)
    assert done.returncode == code, done
    return done


def write(path, contents):
    os.makedirs(os.path.dirname(path), exist_ok=True)
    with open(path, "wb") as file:
        file.write(contents)


def write_noise(path, size=1000):
    write(path, os.urandom(size))
