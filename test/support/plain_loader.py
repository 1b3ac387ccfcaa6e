"""A plain loader, which says what a report should. It shares no code with the program."""
import os
import re
from collections import namedtuple

from .disk import describe
from .random_folders import FOLDERS, document_in
from .reports import quote

# `options` tells the program of the same rules.
Rules = namedtuple("Rules", "options endings loads_dotfiles")


def layer_of(path):
    return FOLDERS.index(os.path.dirname(path))


def settings_in(path):
    return document_in(path).settings


def has_settings(path):
    return os.path.isfile(path) and bool(settings_in(path))


def names_followed(path):
    """Returns each path that a chain of links goes through, after its first."""
    found = []
    while os.path.islink(path) and len(found) < 40:
        path = os.readlink(path).removeprefix(b"../")
        found.append(path)
    return found


def text_warnings(path):
    name, document = quote(path), document_in(path)
    if document.bad_lines:
        first, *rest = document.bad_lines
        others = f", like {len(rest)} other{'s' * (len(rest) > 1)}" if rest else ""
        yield (f"{name}:{first} isn't a setting, a heading or a comment, "
               f"so it's ignored{others}")
    if document.is_cut_at_nul:
        yield f"{name} is only read up to a NUL byte. It may be damaged, or in UTF-16"
    for number in document.cr_lines[:1]:
        yield f"{name}:{number} has a CR in the middle, which doesn't end a line"
    warned = set()
    for number, key, value in document.assignments:
        last_value, last_number = document.settings[key]
        if value != last_value and key not in warned:
            warned.add(key)
            yield (f"{name}:{number} sets {key} to {value}, "
                   f"but line {last_number} replaces that with {last_value}")


class Loader:
    """Loads the folders as they are now, by the rules in README.md."""

    def __init__(self, rules):
        self.rules = rules
        self.paths = [folder + b"/" + name for folder in FOLDERS for name in os.listdir(folder)]
        self.paths.sort(key=os.path.basename)
        self.highest = {os.path.basename(path): path for path in self.paths}

        self.order, self.reasons, self.values, self.sources = [], {}, {}, {}
        for path in self.paths:
            reason = self.reason_to_ignore(path, self.highest[os.path.basename(path)])
            if reason or describe(path):
                self.reasons[path] = "; it's also ".join(filter(None, [reason, describe(path)]))
                self.reasons[path] += "; it looks like a log or other data" * self.is_log(path)
                continue
            self.order.append(path)
            for key, (value, _) in settings_in(path).items():
                self.values[key], self.sources[key] = value, path

    def reason_to_ignore(self, path, highest):
        name = os.path.basename(path)
        if not name.endswith(tuple(self.rules.endings)):
            return "doesn't end in " + b" or ".join(self.rules.endings).decode()
        if name.startswith(b".") and not self.rules.loads_dotfiles:
            return "starts with a dot"
        if highest == path:
            return None
        if os.path.realpath(highest) == b"/dev/null":
            return f"disabled by {quote(highest)}, a link to /dev/null"
        what = f", {describe(highest)}" if describe(highest) else ""
        return f"hidden by its namesake {quote(highest)}{what}"

    def is_log(self, path):
        return (os.path.isfile(path) and self.reason_to_ignore(path, highest=path) is not None
                and (path.endswith(b".log") or os.path.getsize(path) > 1_000_000))

    def unmet(self, path):
        settings = settings_in(path) if os.path.isfile(path) and not self.is_log(path) else {}
        return [key for key, (value, _) in settings.items() if self.values.get(key) != value]

    def rivals(self, path):
        return [other for other in self.order
                if any(self.sources.get(key) == other for key in self.unmet(path))]

    def outcome(self, path):
        if not self.unmet(path):
            return "in effect" if settings_in(path) else "sets nothing"
        partly = "partly " if len(self.unmet(path)) < len(settings_in(path)) else ""
        return f"{partly}overridden by {', '.join(map(quote, self.rivals(path)))}"

    def final_lines(self):
        def assignment(path, key):
            value, line = settings_in(path)[key]
            return f"{value}  ({quote(path)}:{line})"

        for key, source in sorted(self.sources.items()):
            yield f"{key} = {assignment(source, key)}"
            for path in reversed(self.order):
                if key in self.unmet(path):
                    yield f"    overrides {assignment(path, key)}"

    def is_backup(self, path):
        return path.endswith((b"~", b".old.conf"))

    def warning_lines(self, renamed):
        for path, following in zip(self.order, [*self.order[1:], b""]):
            name, document = quote(path), document_in(path)
            if self.is_backup(path):
                keys = ", ".join(key for key in document.settings if self.sources[key] == path)
                yield (f"{name} looks like a backup copy, but it loads, "
                       f"and has the last word on {keys or 'no setting'}")
            numbers = [re.match(rb"\d+", os.path.basename(it)) for it in (path, following)]
            if all(numbers) and int(numbers[0][0]) > int(numbers[1][0]):
                yield (f"{name} loads before {quote(following)}, "
                       "since names are compared byte by byte")
            yield from text_warnings(path)
        for path, reason in self.reasons.items():
            if reason.startswith("hidden by") and has_settings(path):
                if not has_settings(top := self.highest[os.path.basename(path)]):
                    yield f"{quote(path)} is hidden by {quote(top)}, which sets nothing"
            if path in renamed:
                yield from text_warnings(path)
            if reason == "a broken link":
                yield f"{quote(path)} is a broken link, so nothing loads under that name"

    def counts_as_fix(self, path):
        """Says whether a neglected fragment gets a suggestion without --all."""
        if self.is_backup(path):
            return False
        if self.reason_to_ignore(path, highest=path):
            document = document_in(path)
            return (len(document.bad_lines) <= len(document.settings) and not document.is_cut_at_nul
                    and not re.search(rb"\.(disabled|off\d*)\Z", path))
        if path in self.order:
            return layer_of(path) > 0 and any(layer_of(rival) <= layer_of(path)
                                              for rival in self.rivals(path))
        return layer_of(path) > 0 and not self.reasons[path].startswith("disabled by")


def change_lines(before, after):
    for key in sorted({*before.values, *after.values}):
        if key not in after.values:
            yield f"{key} is no longer set"
        elif key not in before.values:
            yield f"{key} is set to {after.values[key]}"
        elif before.values[key] != after.values[key]:
            yield f"{key} changes from {before.values[key]} to {after.values[key]}"
