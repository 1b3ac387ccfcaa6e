#!/usr/bin/env python3
"""Surveys random folders on the real disk, and compares each report with a plain loader.

Each suggested rename is run in a shell, to see that it does just what the report said.
"""
import os
import random
import re
import shutil
import subprocess

FOLDERS = [b"factory", b"vessel", b"temporary"]
NAMES = [
    b"9-a.conf", b"20-a.conf", b"20-a-b.conf", b"21-a.conf", b"100-a.conf", b"99-z.conf",
    b"Z.conf", b"zz.conf", b"\xff'.conf", "\u00e9.conf".encode(), b"20-a.old.conf",
    b"20-a.conf.txt", b"21-a.CONF", b"30-c", b"30-c.conf", b".30-c.conf", b"$x \n.txt",
]
WORD = r"(\$'(?:[^'\\]|\\.)*'|'[^']*'|[^\s']+)"


def unquote(word):
    if word.startswith("$'"):
        return word[2:-1].encode().decode("unicode_escape").encode("latin-1")
    return word.strip("'").encode()


def make_folders(rng):
    for folder in FOLDERS:
        shutil.rmtree(folder, ignore_errors=True)
        os.mkdir(folder)
        for name in rng.sample(NAMES, rng.randrange(7)):
            path, roll = folder + b"/" + name, rng.random()
            if roll < 0.08:
                os.symlink(b"/dev/null", path)
            elif roll < 0.25:
                os.symlink(b"../" + rng.choice(FOLDERS) + b"/" + rng.choice(NAMES), path)
            elif roll < 0.28:
                os.mkdir(path)
            else:
                with open(path, "w") as file:
                    for _ in range(rng.randrange(4)):
                        print(rng.choice("vwxyz"), "=", rng.randrange(3), file=file)


def settings_in(path):
    with open(path) as file:
        return dict(line.strip().split(" = ") for line in file)


def load():
    """Returns the paths that load, in order, the reason for each other one, and the settings."""
    chosen, reasons = {}, {}
    for folder in reversed(FOLDERS):
        for name in os.listdir(folder):
            path = folder + b"/" + name
            if not name.endswith(b".conf"):
                reasons[path] = "doesn't end in .conf"
            elif name.startswith(b"."):
                reasons[path] = "starts with a dot"
            elif name in chosen:
                is_null = os.path.realpath(chosen[name]) == b"/dev/null"
                reasons[path] = "disabled by" if is_null else "hidden by"
            else:
                chosen[name] = path

    order, settings = [], {}
    for _, path in sorted(chosen.items()):
        if os.path.isfile(path):
            order.append(path)
            settings.update(settings_in(path))
        elif os.path.isdir(path):
            reasons[path] = "a folder"
        else:
            reasons[path] = "a link to /dev/null" if os.path.exists(path) else "a broken link"
    return order, reasons, settings


def survey():
    run = subprocess.run([os.environ["PROGRAM"], "--all", *FOLDERS], capture_output=True, text=True)
    assert run.returncode in (0, 1) and not run.stderr, run
    parts = [part.splitlines() for part in run.stdout.split("\n\n")]
    return {title.split()[0].strip(","): [line[2:] for line in lines if line != "  (none)"]
            for title, *lines in parts}


def check_rename(command, notes, before):
    source, target = map(unquote, re.fullmatch(f"mv -i -- {WORD} {WORD}", command).groups())
    assert all(os.path.basename(target) not in os.listdir(folder) for folder in FOLDERS)
    subprocess.run(["bash", "-c", command], check=True, stdin=subprocess.DEVNULL)
    order, _, after = load()
    assert target in order and settings_in(target).items() <= after.items(), command

    expected = []
    for key in sorted({*before, *after}):
        if key not in after:
            expected.append(f"{key} is no longer set")
        elif key not in before:
            expected.append(f"{key} is set to {after[key]}")
        elif before[key] != after[key]:
            expected.append(f"{key} changes from {before[key]} to {after[key]}")
    assert [note for note in notes if not note.startswith("(")] == expected, command
    os.rename(target, source)


def check():
    """Returns how many renames it tried."""
    order, reasons, settings = load()
    report = survey()
    assert [unquote(re.match(rf" *\d+  {WORD}", line)[1]) for line in report["Loaded"]] == order

    skipped = [re.fullmatch(rf"{WORD} +(.*)", line).groups() for line in report["Skipped"]]
    assert sorted(unquote(path) for path, _ in skipped) == sorted(reasons)
    assert all(reason.startswith(reasons[unquote(path)]) for path, reason in skipped)

    finals = [line.split("  ")[0] for line in report["Final"] if not line.startswith(" ")]
    assert finals == [f"{key} = {value}" for key, value in sorted(settings.items())]

    advice = []
    for line in report["Suggested"]:
        if line.startswith(" "):
            advice[-1][1].append(line.strip())
        else:
            advice.append((line, []))

    neglected = [path for path in [*order, *reasons]
                 if os.path.isfile(path) and not settings_in(path).items() <= settings.items()]
    advised = [unquote(re.match(f"(?:mv -i -- )?{WORD}", line)[1]) for line, _ in advice]
    assert sorted(advised) == sorted(neglected)

    renames = [(line, notes) for line, notes in advice if line.startswith("mv ")]
    for command, notes in renames:
        check_rename(command, notes, settings)
    return len(renames)


tried = 0
for seed in range(400):
    make_folders(random.Random(seed))
    try:
        tried += check()
    except AssertionError:
        print(f"The folders of seed {seed} gave a wrong report.")
        raise
assert tried > 1000, tried
