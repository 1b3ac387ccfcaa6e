"""Takes a report apart, and spells paths and values as one does."""
import re

WORD = r"(\$'(?:[^'\\]|\\.)*'|'[^']*'|[^\s']+)"


def unquote(word):
    if word.startswith("$'"):
        return word[2:-1].encode().decode("unicode_escape").encode("latin-1")
    return word.strip("'").encode()


def quote(path):
    if re.fullmatch(rb"[\w./-]+", path):
        return path.decode()
    if re.fullmatch(rb"[ -&(-~]*", path):
        return f"'{path.decode()}'"
    return "$'" + "".join(chr(byte) if 32 <= byte < 127 else f"\\x{byte:02x}"
                          for byte in path.replace(b"'", b"\\'")) + "'"


def show(value):
    return value if value and value.isprintable() else quote(value.encode())


def sections(report):
    """Returns the lines under the first word of each title."""
    parts = [part.splitlines() for part in report.split("\n\n")]
    return {
        title.split()[0].strip(","): [line[2:] for line in lines if line != "  (none)"]
        for title, *lines in parts
    }


def cells(pattern, lines):
    return [re.fullmatch(pattern, line).groups() for line in lines]


def with_notes(lines):
    """Pairs each line that isn't indented with the indented ones below it."""
    groups = []
    for line in lines:
        if line.startswith(" "):
            groups[-1][1].append(line.strip())
        else:
            groups.append((line, []))
    return groups


def advised_path(line):
    return unquote(re.match(f"(?:mv -i -- )?{WORD}", line)[1])
