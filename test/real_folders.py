#!/usr/bin/env python3
"""Surveys random folders on the real disk, and compares each report with a plain loader.

Each suggested rename is run in a shell, to see that it does just what the report said.
"""
import os
import random
import re
import shutil
import subprocess
from collections import Counter

FOLDERS = [b"factory", b"vessel", b"temporary"]
NAMES = [
    b"9-a.conf", b"20-a.conf", b"20-a-b.conf", b"21-a.conf", b"100-a.conf", b"99-z.conf",
    b"Z.conf", b"zz.conf", b"\xff'.conf", "\u00e9.conf".encode(), b"20-a.old.conf",
    b"20-a.conf.txt", b"21-a.CONF", b"30-c", b"30-c.conf", b".30-c.conf", b"$x \n.txt",
]
WORD = r"(\$'(?:[^'\\]|\\.)*'|'[^']*'|[^\s']+)"

# The random folders have to keep reaching each of these.
PHRASES = [
    "hidden by", "disabled by", "it's also", "partly overridden", "overrides", "this also lets",
    "depends on its name",
]


def unquote(word):
    if word.startswith("$'"):
        return word[2:-1].encode().decode("unicode_escape").encode("latin-1")
    return word.strip("'").encode()


def quote(path):
    if re.fullmatch(rb"[\w./-]+", path):
        return path.decode()
    if re.fullmatch(rb"[ -&(-~]*", path):
        return f"'{path.decode()}'"
    return "$'" + "".join(chr(byte) if 32 <= byte < 127 else f"\\x{byte:02x}"
                          for byte in path.replace(b"'", b"\\'")) + "'"


def make_folders(rng):
    for folder in FOLDERS:
        shutil.rmtree(folder, ignore_errors=True)
        os.mkdir(folder)
        for name in rng.sample(NAMES, rng.randrange(7)):
            path, roll = folder + b"/" + name, rng.random()
            if roll < 0.08:
                os.symlink(b"/dev/null", path)
            elif roll < 0.25:
                os.symlink(b"../" + rng.choice(FOLDERS) + b"/" + rng.choice(NAMES), path)
            elif roll < 0.28:
                os.mkdir(path)
            else:
                with open(path, "w") as file:
                    for _ in range(rng.randrange(4)):
                        print(rng.choice("vwxyz"), "=", rng.randrange(3), file=file)


def settings_in(path):
    """Returns the value and the line of each key."""
    with open(path) as file:
        pairs = [line.strip().split(" = ") for line in file]
    return {key: (value, line) for line, (key, value) in enumerate(pairs, 1)}


def describe(path):
    """Returns what an entry is, or None for a file."""
    if os.path.isfile(path):
        return None
    if os.path.isdir(path):
        return "a folder, which the loader doesn't enter"
    return "a link to /dev/null" if os.path.exists(path) else "a broken link"


def names_followed(path):
    """Returns each path that a chain of links goes through, after its first."""
    found = []
    while os.path.islink(path) and len(found) < 40:
        path = os.readlink(path).removeprefix(b"../")
        found.append(path)
    return found


class Loader:
    """Loads the folders as they are now, by the rules in README.md."""

    def __init__(self):
        self.paths = [folder + b"/" + name for folder in FOLDERS for name in os.listdir(folder)]
        self.paths.sort(key=os.path.basename)
        highest = {os.path.basename(path): path for path in self.paths}

        self.order, self.reasons, self.values, self.sources = [], {}, {}, {}
        for path in self.paths:
            reason = self.reason_to_ignore(path, highest[os.path.basename(path)])
            if reason or describe(path):
                self.reasons[path] = "; it's also ".join(filter(None, [reason, describe(path)]))
                continue
            self.order.append(path)
            for key, (value, _) in settings_in(path).items():
                self.values[key], self.sources[key] = value, path

    def reason_to_ignore(self, path, highest):
        name = os.path.basename(path)
        if not name.endswith(b".conf"):
            return "doesn't end in .conf"
        if name.startswith(b"."):
            return "starts with a dot"
        if highest == path:
            return None
        if os.path.realpath(highest) == b"/dev/null":
            return f"disabled by {quote(highest)}, a link to /dev/null"
        what = f", {describe(highest)}" if describe(highest) else ""
        return f"hidden by its namesake {quote(highest)}{what}"

    def unmet(self, path):
        settings = settings_in(path) if os.path.isfile(path) else {}
        return [key for key, (value, _) in settings.items() if self.values.get(key) != value]

    def rivals(self, path):
        return [other for other in self.order
                if any(self.sources.get(key) == other for key in self.unmet(path))]

    def outcome(self, path):
        if not self.unmet(path):
            return "in effect" if settings_in(path) else "sets nothing"
        partly = "partly " if len(self.unmet(path)) < len(settings_in(path)) else ""
        return f"{partly}overridden by {', '.join(map(quote, self.rivals(path)))}"

    def final_lines(self):
        def assignment(path, key):
            value, line = settings_in(path)[key]
            return f"{value}  ({quote(path)}:{line})"

        for key, source in sorted(self.sources.items()):
            yield f"{key} = {assignment(source, key)}"
            for path in reversed(self.order):
                if key in self.unmet(path):
                    yield f"    overrides {assignment(path, key)}"


def survey():
    run = subprocess.run([os.environ["PROGRAM"], "--all", *FOLDERS], capture_output=True, text=True)
    assert run.returncode in (0, 1) and not run.stderr, run
    seen.update(phrase for phrase in PHRASES if phrase in run.stdout)
    parts = [part.splitlines() for part in run.stdout.split("\n\n")]
    return {title.split()[0].strip(","): [line[2:] for line in lines if line != "  (none)"]
            for title, *lines in parts}


def expect_equal(got, expected):
    assert got == expected, f"\n     got: {got}\nexpected: {expected}"


def check_rename(command, notes, before):
    """Runs a suggested command, and undoes it. Returns the new name."""
    source, target = map(unquote, re.fullmatch(f"mv -i -- {WORD} {WORD}", command).groups())
    folder, name = os.path.split(target)
    assert folder == os.path.dirname(source), command
    for path in before.paths:
        assert name not in map(os.path.basename, [path, *names_followed(path)]), command
        assert source not in names_followed(path), command

    subprocess.run(["bash", "-c", command], check=True, stdin=subprocess.DEVNULL)
    after = Loader()
    assert target in after.order and not after.unmet(target), command
    assert set(before.order) - {source} <= set(after.order), command

    expected = [f"(this also lets {quote(path)} load, which the old name hides)"
                for path in after.order if path not in [target, *before.order]]
    for key in sorted({*before.values, *after.values}):
        if key not in after.values:
            expected.append(f"{key} is no longer set")
        elif key not in before.values:
            expected.append(f"{key} is set to {after.values[key]}")
        elif before.values[key] != after.values[key]:
            expected.append(f"{key} changes from {before.values[key]} to {after.values[key]}")
    expect_equal(notes, expected)
    os.rename(target, source)
    return name


def check_advice(lines, loader):
    advice = []
    for line in lines:
        if line.startswith(" "):
            advice[-1][1].append(line.strip())
        else:
            advice.append((line, []))

    advised = [unquote(re.match(f"(?:mv -i -- )?{WORD}", line)[1]) for line, _ in advice]
    expect_equal(sorted(advised), sorted(filter(loader.unmet, loader.paths)))

    names = []
    for path, (line, notes) in zip(advised, advice):
        if line.startswith("mv "):
            names.append(check_rename(line, notes, loader))
        else:
            refusal = "doesn't take effect, but no rename is suggested"
            link = re.fullmatch(f"{WORD} {refusal}: the link {WORD} depends on its name", line)[2]
            assert path in names_followed(unquote(link)) and not notes, line
    assert len(set(names)) == len(names), names
    seen["renames"] += len(names)


def cells(pattern, lines):
    return [re.fullmatch(pattern, line).groups() for line in lines]


def check():
    loader, report = Loader(), survey()
    expect_equal(cells(rf" *(\d+)  {WORD}  +(.*)", report["Loaded"]),
                 [(str(number), quote(path), loader.outcome(path))
                  for number, path in enumerate(loader.order, 1)])
    expect_equal(cells(rf"{WORD}  +(.*)", report["Skipped"]),
                 [(quote(path), reason) for path, reason in loader.reasons.items()])
    expect_equal(report["Final"], list(loader.final_lines()))
    check_advice(report["Suggested"], loader)


seen = Counter()
for seed in range(400):
    make_folders(random.Random(seed))
    try:
        check()
    except Exception:
        print(f"The folders of seed {seed} gave a wrong report.")
        raise
assert seen["renames"] > 1000 and all(seen[phrase] >= 10 for phrase in PHRASES), seen
