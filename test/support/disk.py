"""Writes files, and asks the kernel what an entry is."""
import os


def write(path, text):
    os.makedirs(os.path.dirname(path), exist_ok=True)
    with open(path, "w") as file:
        file.write(text)


def write_lines(path, lines):
    write(path, "".join(line + "\n" for line in lines))


def describe(path):
    """Returns what an entry is, in the report's words, or None for a file."""
    if os.path.isfile(path):
        return None
    if os.path.isdir(path):
        return "a folder, which the loader doesn't enter"
    return "a link to /dev/null" if os.path.exists(path) else "a broken link"
