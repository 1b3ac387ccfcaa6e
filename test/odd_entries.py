#!/usr/bin/env python3
"""Checks that the survey sees what the kernel does, however an entry is named."""
import itertools
import os
import subprocess


def write(path, text):
    with open(path, "w") as file:
        file.write(text)


def survey(*arguments):
    run = subprocess.run([os.environ["PROGRAM"], *arguments], capture_output=True, text=True)
    assert run.returncode in (0, 1) and not run.stderr, (run.returncode, run.stderr)
    return run.stdout


def check_names():
    """Every name is read, whether it's a file's or that of a link out of its folder."""
    pieces = [b"\\", b"..", b".", b" ", b":", b"a", b"NUL", b"\xff", "\U0010feff".encode()]
    names = {b"".join(three) for three in itertools.product([b"", *pieces], repeat=3)}
    names |= {bytes([byte]) for byte in range(1, 256)}
    names -= {b"", b".", b"..", b"/"}

    os.mkdir("files")
    os.mkdir("links")
    for number, name in enumerate(sorted(names)):
        write(b"files/" + name, f"key{number} = 1\n")
        os.symlink(b"../files/" + name, b"links/" + name)
    for folder in ["files", "links"]:
        report = survey("--ending=", "--dotfiles", folder)
        assert all(f"\n  key{number} = 1  (" in report for number in range(len(names))), folder


check_names()
