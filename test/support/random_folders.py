"""Draws random folders on the real disk, and remembers what each file was written to say."""
import os
import shutil
from collections import namedtuple

from .reports import show

FOLDERS = [b"factory", b"vessel", b"temporary"]
NAMES = [
    b"9-a.conf", b"20-a.conf", b"20-a-b.conf", b"21-a.conf", b"100-a.conf", b"99-z.conf",
    b"Z.conf", b"zz.conf", b"\xff'.conf", "\u00e9.conf".encode(), b"20-a.old.conf",
    b"20-a.conf.txt", b"21-a.CONF", b"30-c", b"30-c.conf", b".30-c.conf", b"$x \n.txt",
    b"20-a.cfg", b"21-a.conf~", b"20-a.conf.off", b"21-a.conf.off2", b"30-c.disabled",
    b"100-b.old.conf", b"20-a.log", b"20-a.log.txt",
]
VALUES = ["0", "1", "2", "a = b # c", '"1"', "", "1\rx = 2"]
BAD_LINES = ["x 9", "= 9", "[t", "[t] x = 9", "[t] # in [m]", "[t] x = [9]", "[t[0]", "[t]]"]

# What a file was written to say. `settings` has each key's line, and its value as it's shown.
# `assignments` has the line, the key and the value of every setting, even one that's replaced.
Document = namedtuple("Document", "settings bad_lines is_cut_at_nul cr_lines assignments")
documents = {}  # These are kept by inode, so they follow links and renames.


def document_in(path):
    return documents[os.stat(path).st_ino]


def write_fragment(path, rng):
    """Writes random text, and notes what it means, so that the plain loader needs no parser."""
    def spaced(*words):
        spaces = ["", "", " ", "\t "] * 8 + ["\r"]
        return "".join(rng.choice(spaces) + word for word in [*words, ""])

    lines, settings, bad_lines, assignments, prefix = [], {}, [], [], ""
    for number in range(1, rng.randrange(7)):
        roll = rng.random()
        if roll < 0.65:
            key, value = rng.choice(["x", "y", "z", "X", "s.x"]), rng.choice(VALUES)
            lines.append(spaced(key, "=", value))
            settings[prefix + key] = (show(value), number)
            assignments.append((number, prefix + key, show(value)))
        elif roll < 0.75:
            section = rng.choice(["s", "s", ""])
            lines.append(spaced("[", section, "]"))
            prefix = section and section + "."
        elif roll < 0.9:
            lines.append(spaced(rng.choice(["", "# x = 9", ";y=9", "#[t]", "#\rx = 9"])))
        else:
            lines.append(spaced(rng.choice(BAD_LINES)))
            bad_lines.append(number)

    newline, is_cut_at_nul = rng.choice(["\n", "\r\n"]), rng.random() < 0.05
    text = rng.choice(["", "", "\ufeff"]) + newline.join(lines) + rng.choice(["", newline])
    contents = text.encode() + (b"\0\nx = 9\ry\n" if is_cut_at_nul else b"")
    with open(path, "wb") as file:
        file.write(contents.ljust(rng.choice([0] * 50 + [1_000_000, 1_000_001])))
    cr_lines = [number for number, line in enumerate(lines, 1) if "\r" in line.strip()]
    documents[os.stat(path).st_ino] = Document(
        settings, bad_lines, is_cut_at_nul, cr_lines, assignments)


def make_folders(rng):
    for folder in FOLDERS:
        shutil.rmtree(folder, ignore_errors=True)
        os.mkdir(folder)
        for name in rng.sample(NAMES, rng.randrange(7)):
            path, roll = folder + b"/" + name, rng.random()
            if roll < 0.08:
                os.symlink(b"/dev/null", path)
            elif roll < 0.25:
                os.symlink(b"../" + rng.choice(FOLDERS) + b"/" + rng.choice(NAMES), path)
            elif roll < 0.28:
                os.mkdir(path)
            else:
                write_fragment(path, rng)


def link_to_folders():
    """Gives each folder another spelling, for with_repeats."""
    for folder in FOLDERS:
        os.symlink(folder, b"link-to-" + folder)


def with_repeats(rng):
    """Returns the folders with some given early as well, which should make no difference."""
    folders = list(FOLDERS)
    for _ in range(rng.randrange(1, 4)):
        folder = rng.choice(FOLDERS)
        spelling = rng.choice([folder, b"./" + folder + b"/", b"link-to-" + folder])
        folders.insert(rng.randint(0, folders.index(folder)), spelling)
    return folders


def pick_paths(rng, present, suitable):
    """Picks up to three paths, and now and then one that may be refused."""
    paths = rng.sample(suitable, min(len(suitable), rng.randrange(4)))
    return paths + [rng.choice([*present, b"vessel/gone.conf"])] * (rng.random() < 0.1)
