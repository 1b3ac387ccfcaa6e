"""A plain planner, which says what a plan should be. It shares no code with the program."""
import itertools
import os
import re

from .plain_loader import Loader, layer_of, names_followed, settings_in
from .reports import WORD, quote, unquote


class Refused(Exception):
    """Holds the path, and some words of the reason."""


def undo(commands):
    for command in reversed(commands):
        paths = [unquote(word) for word in re.findall(WORD, command)[3:]]
        os.rename(*reversed(paths)) if command.startswith("mv ") else os.remove(paths[1])


def new_names(rules, name, rival):
    """Lists stems that a suggestion would try for a drawn name, each with its ending."""
    name = name.lstrip(b".")
    splits = [(name.removesuffix(end), end) for end in rules.endings if name.endswith(end)]
    splits += [(name[:name.lower().find(end.lower())], end)
               for end in rules.endings if end.lower() in name.lower()]
    stem, ending = [*splits, (re.sub(rb"\.[A-Za-z]*\Z", b"", name), rules.endings[0])][0]
    label, digits = re.sub(rb"^\d*[-_. ]*", b"", stem), re.match(rb"\d*", rival)[0]
    prefixes = [b"%0*d" % (len(digits), int(digits) + 1)] if digits.strip(b"9") else []
    prefixes += [b"99", b"zz", re.match(rb"[z-\xff]*", rival)[0] + b"z"]
    stems = [stem] + [prefix + b"-" + it for it in (label, b"fix") if it for prefix in prefixes]
    return [(stem, ending) for stem in stems if stem]


class Planner:
    """Plans by the steps in README.md. It makes each change on the disk, and loads it all again."""

    def __init__(self, before, fixes, retirees):
        self.before, self.rules, self.commands = before, before.rules, []
        self.fixes, self.retirees = fixes, retirees
        self.linked = [it for path in before.paths for it in names_followed(path)]
        self.taken = set(map(os.path.basename, before.paths + self.linked))
        try:
            self.check_paths()
            for path in retirees:
                self.retire(path)
            self.put_in_order()
        finally:
            undo(self.commands)

    def check_paths(self):
        given = self.fixes + self.retirees
        for index, path in enumerate(given):
            if not os.path.lexists(path):
                raise Refused(path, "no such entry")
            if path in given[:index]:
                raise Refused(path, "given twice")
            if index < len(self.fixes) and not os.path.isfile(path):
                raise Refused(path, "needs a file")
            if index >= len(self.fixes) and self.before.reason_to_ignore(path, highest=path):
                raise Refused(path, "already ignores")

    def free_name(self, stem, separator, ending):
        numbers = itertools.chain([b""], (separator + b"%d" % it for it in itertools.count(2)))
        return next(stem + it + ending for it in numbers if stem + it + ending not in self.taken)

    def move(self, path, name):
        if path in self.linked:
            raise Refused(path, "depends on its name")
        target = os.path.dirname(path) + b"/" + name
        os.rename(path, target)
        self.taken.add(name)
        self.commands.append(f"mv -i -- {quote(path)} {quote(target)}")
        return target

    def retire(self, path):
        name = self.free_name(os.path.basename(path) + b".off", b"", b"")
        if not self.before.reason_to_ignore(name, highest=name):
            raise Refused(path, "would accept")
        self.move(path, name)

    def rank(self, path):
        as_fix = self.fixes.index(path) if path in self.fixes else -1
        return layer_of(path), as_fix, os.path.basename(path)

    def put_in_order(self):
        ranked = sorted({*Loader(self.rules).order, *self.fixes}, key=self.rank)
        self.values = {path: {key: value for key, (value, _) in settings_in(path).items()}
                       for path in ranked}
        self.deciders = {key: path for path in ranked for key in self.values[path]}
        self.moved = {path: path for path in ranked}
        for path in ranked:
            rivals = [self.moved[other] for other in ranked
                      if any(self.deciders[key] == path for key in self.lost_keys(other))]
            order = Loader(self.rules).order
            if path in order and not set(rivals) & set(order[order.index(path):]):
                continue
            if self.before.is_backup(path) and path not in self.fixes:
                raise Refused(path, "looks like a backup")

            last = max(map(os.path.basename, rivals), default=b"")
            names = [self.free_name(stem, b"-", ending)
                     for stem, ending in new_names(self.rules, os.path.basename(path), last)]
            self.moved[path] = self.move(path, next(name for name in names if name > last))
            if set(Loader(self.rules).order) - {*order, self.moved[path]}:
                os.symlink("/dev/null", path)
                self.commands.append(f"ln -s -- /dev/null {quote(path)}")

    def final_values(self):
        return {key: self.values[path][key] for key, path in self.deciders.items()}

    def lost_keys(self, path):
        finals = self.final_values()
        return sorted(key for key, value in self.values[path].items() if finals[key] != value)
