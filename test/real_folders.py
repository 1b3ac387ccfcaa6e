#!/usr/bin/env python3
"""Surveys random folders on the real disk, and compares each report with a plain loader.

Each suggested rename and each plan is run in a shell, to see that it does what the report said.
"""
import itertools
import os
import random
import re
import subprocess
from collections import Counter, namedtuple

from support import program
from support.disk import describe
from support.random_folders import (
    FOLDERS, document_in, link_to_folders, make_folders, pick_paths, with_repeats)
from support.reports import WORD, advised_path, cells, quote, sections, unquote, with_notes

KEYS = ["x", "y", "X", "s", "s.x", "s.s", "s.", "S", "s.x.y", "gyro"]  # These are given to --key.

Rules = namedtuple("Rules", "options endings loads_dotfiles")
DEFAULT_RULES = Rules([], [b".conf"], False)
OTHER_RULES = [
    Rules(["--dotfiles"], [b".conf"], True),
    Rules(["--ending", ".txt"], [b".txt"], False),
    Rules(["-e", ".cfg", "-e", ".conf"], [b".cfg", b".conf"], False),
    Rules(["-e", "a.conf", "--dotfiles", "-e", ".CONF"], [b"a.conf", b".CONF"], True),
    Rules(["-e", ".log", "-e", ".conf"], [b".log", b".conf"], False),
    Rules(["--ending="], [b""], False),
    Rules(["--ending=", "--dotfiles"], [b""], True),
]

# The random folders have to keep reaching each of these.
PHRASES = [
    "hidden by", "disabled by", "it's also", "partly overridden", "overrides", "this also lets",
    "depends on its name", "starts with a dot", "backup copy", "loads before", "isn't a setting",
    "NUL byte", "--all adds", "has a CR", "replaces that", "nothing loads", "ln -s", ".off2\n",
    "still loses", "no longer set", "looks like a log", "which sets nothing",
]
REFUSALS = [
    "no such entry", "given twice", "needs a file", "already ignores", "would accept",
    "looks like a backup", "depends on its name",
]


def layer_of(path):
    return FOLDERS.index(os.path.dirname(path))


def settings_in(path):
    return document_in(path).settings


def has_settings(path):
    return os.path.isfile(path) and bool(settings_in(path))


def names_followed(path):
    """Returns each path that a chain of links goes through, after its first."""
    found = []
    while os.path.islink(path) and len(found) < 40:
        path = os.readlink(path).removeprefix(b"../")
        found.append(path)
    return found


def text_warnings(path):
    name, document = quote(path), document_in(path)
    if document.bad_lines:
        first, *rest = document.bad_lines
        others = f", like {len(rest)} other{'s' * (len(rest) > 1)}" if rest else ""
        yield (f"{name}:{first} isn't a setting, a heading or a comment, "
               f"so it's ignored{others}")
    if document.is_cut_at_nul:
        yield f"{name} is only read up to a NUL byte. It may be damaged, or in UTF-16"
    for number in document.cr_lines[:1]:
        yield f"{name}:{number} has a CR in the middle, which doesn't end a line"
    warned = set()
    for number, key, value in document.assignments:
        last_value, last_number = document.settings[key]
        if value != last_value and key not in warned:
            warned.add(key)
            yield (f"{name}:{number} sets {key} to {value}, "
                   f"but line {last_number} replaces that with {last_value}")


class Loader:
    """Loads the folders as they are now, by the rules in README.md."""

    def __init__(self, rules):
        self.rules = rules
        self.paths = [folder + b"/" + name for folder in FOLDERS for name in os.listdir(folder)]
        self.paths.sort(key=os.path.basename)
        self.highest = {os.path.basename(path): path for path in self.paths}

        self.order, self.reasons, self.values, self.sources = [], {}, {}, {}
        for path in self.paths:
            reason = self.reason_to_ignore(path, self.highest[os.path.basename(path)])
            if reason or describe(path):
                self.reasons[path] = "; it's also ".join(filter(None, [reason, describe(path)]))
                self.reasons[path] += "; it looks like a log or other data" * self.is_log(path)
                continue
            self.order.append(path)
            for key, (value, _) in settings_in(path).items():
                self.values[key], self.sources[key] = value, path

    def reason_to_ignore(self, path, highest):
        name = os.path.basename(path)
        if not name.endswith(tuple(self.rules.endings)):
            return "doesn't end in " + b" or ".join(self.rules.endings).decode()
        if name.startswith(b".") and not self.rules.loads_dotfiles:
            return "starts with a dot"
        if highest == path:
            return None
        if os.path.realpath(highest) == b"/dev/null":
            return f"disabled by {quote(highest)}, a link to /dev/null"
        what = f", {describe(highest)}" if describe(highest) else ""
        return f"hidden by its namesake {quote(highest)}{what}"

    def is_log(self, path):
        return (os.path.isfile(path) and self.reason_to_ignore(path, highest=path) is not None
                and (path.endswith(b".log") or os.path.getsize(path) > 1_000_000))

    def unmet(self, path):
        settings = settings_in(path) if os.path.isfile(path) and not self.is_log(path) else {}
        return [key for key, (value, _) in settings.items() if self.values.get(key) != value]

    def rivals(self, path):
        return [other for other in self.order
                if any(self.sources.get(key) == other for key in self.unmet(path))]

    def outcome(self, path):
        if not self.unmet(path):
            return "in effect" if settings_in(path) else "sets nothing"
        partly = "partly " if len(self.unmet(path)) < len(settings_in(path)) else ""
        return f"{partly}overridden by {', '.join(map(quote, self.rivals(path)))}"

    def final_lines(self):
        def assignment(path, key):
            value, line = settings_in(path)[key]
            return f"{value}  ({quote(path)}:{line})"

        for key, source in sorted(self.sources.items()):
            yield f"{key} = {assignment(source, key)}"
            for path in reversed(self.order):
                if key in self.unmet(path):
                    yield f"    overrides {assignment(path, key)}"

    def is_backup(self, path):
        return path.endswith((b"~", b".old.conf"))

    def warning_lines(self, renamed):
        for path, following in zip(self.order, [*self.order[1:], b""]):
            name, document = quote(path), document_in(path)
            if self.is_backup(path):
                keys = ", ".join(key for key in document.settings if self.sources[key] == path)
                yield (f"{name} looks like a backup copy, but it loads, "
                       f"and has the last word on {keys or 'no setting'}")
            numbers = [re.match(rb"\d+", os.path.basename(it)) for it in (path, following)]
            if all(numbers) and int(numbers[0][0]) > int(numbers[1][0]):
                yield (f"{name} loads before {quote(following)}, "
                       "since names are compared byte by byte")
            yield from text_warnings(path)
        for path, reason in self.reasons.items():
            if reason.startswith("hidden by") and has_settings(path):
                if not has_settings(top := self.highest[os.path.basename(path)]):
                    yield f"{quote(path)} is hidden by {quote(top)}, which sets nothing"
            if path in renamed:
                yield from text_warnings(path)
            if reason == "a broken link":
                yield f"{quote(path)} is a broken link, so nothing loads under that name"

    def is_likely_fix(self, path):
        """Says whether a neglected fragment gets a suggestion without --all, by NOTES.md."""
        if self.is_backup(path):
            return False
        if self.reason_to_ignore(path, highest=path):
            document = document_in(path)
            return (len(document.bad_lines) <= len(document.settings) and not document.is_cut_at_nul
                    and not re.search(rb"\.(disabled|off\d*)\Z", path))
        if path in self.order:
            return layer_of(path) > 0 and any(layer_of(rival) <= layer_of(path)
                                              for rival in self.rivals(path))
        return layer_of(path) > 0 and not self.reasons[path].startswith("disabled by")


def survey(arguments):
    """Returns the exit code, and the sections of the report."""
    run = program.survey(*arguments)
    seen.update(phrase for phrase in PHRASES if phrase in run.stdout)
    return run.returncode, sections(run.stdout)


def expect_equal(got, expected):
    assert got == expected, f"\n     got: {got}\nexpected: {expected}"


def change_lines(before, after):
    for key in sorted({*before.values, *after.values}):
        if key not in after.values:
            yield f"{key} is no longer set"
        elif key not in before.values:
            yield f"{key} is set to {after.values[key]}"
        elif before.values[key] != after.values[key]:
            yield f"{key} changes from {before.values[key]} to {after.values[key]}"


def check_rename(command, notes, before):
    """Runs a suggested command, and undoes it. Returns the new name."""
    source, target = map(unquote, re.fullmatch(f"mv -i -- {WORD} {WORD}", command).groups())
    folder, name = os.path.split(target)
    assert folder == os.path.dirname(source), command
    for path in before.paths:
        assert name not in map(os.path.basename, [path, *names_followed(path)]), command
        assert source not in names_followed(path), command

    subprocess.run(["bash", "-c", command], check=True, stdin=subprocess.DEVNULL)
    after = Loader(before.rules)
    assert target in after.order and not after.unmet(target), command
    assert set(before.order) - {source} <= set(after.order), command

    expected = [f"(this also lets {quote(path)} load, which the old name hides)"
                for path in after.order if path not in [target, *before.order]]
    expect_equal(notes, [*expected, *change_lines(before, after)])
    os.rename(target, source)
    return name


def check_advice(lines, loader, for_all):
    """Returns whether there was any."""
    neglected = list(filter(loader.unmet, loader.paths))
    expected = [path for path in neglected if for_all or loader.is_likely_fix(path)]
    if left_out := len(neglected) - len(expected):
        hint = f"(--all adds {left_out} more, for what doesn't look like a fix)"
        expect_equal(lines.pop(), hint)

    advice = with_notes(lines)
    advised = [advised_path(line) for line, _ in advice]
    expect_equal(sorted(advised), sorted(expected))

    names = []
    for path, (line, notes) in zip(advised, advice):
        if line.startswith("mv "):
            names.append(check_rename(line, notes, loader))
        else:
            refusal = "doesn't take effect, but no rename is suggested"
            link = re.fullmatch(f"{WORD} {refusal}: the link {WORD} depends on its name", line)[2]
            assert path in names_followed(unquote(link)) and not notes, line
    assert len(set(names)) == len(names), names
    seen["renames"] += len(names)
    return bool(advice)


def check_present(report, loader):
    expect_equal(cells(rf" *(\d+)  {WORD}  +(.*)", report["Loaded"]),
                 [(str(number), quote(path), loader.outcome(path))
                  for number, path in enumerate(loader.order, 1)])
    expect_equal(cells(rf"{WORD}  +(.*)", report["Skipped"]),
                 [(quote(path), reason) for path, reason in loader.reasons.items()])
    expect_equal(report["Final"], list(loader.final_lines()))


def check_keys(arguments, whole, loader):
    """Surveys again with --key, and expects the whole report less what the ticket leaves out."""
    keys = key_rng.choices(KEYS, k=key_rng.randrange(1, 4))
    exit_code, report = survey([f"--key={key}" for key in keys] + arguments)

    def is_chosen(setting):
        return any(setting == key or setting.startswith(key + ".") for key in keys)

    expected = dict(whole)
    report["Final"] = with_notes(report["Final"])
    expected["Final"] = [it for it in with_notes(whole["Final"]) if is_chosen(it[0].split()[0])]
    if "Plan" in whole:
        expected["What"] = [line for line in whole["What"]
                            if not (loss := re.search(r" still loses (\S+) to ", line))
                            or is_chosen(loss[1])]
        needs_attention = whole["Plan"] or any(" still loses " in it for it in expected["What"])
    else:
        neglected = [path for path in loader.paths if any(map(is_chosen, loader.unmet(path)))]
        advice = [it for it in with_notes(whole["Suggested"])
                  if not it[0].startswith("(--all") and advised_path(it[0]) in neglected]
        left_out = len(neglected) - len(advice)
        hint = f"(--all adds {left_out} more, for what doesn't look like a fix)"
        report["Suggested"] = with_notes(report["Suggested"])
        expected["Suggested"] = advice + [(hint, [])] * (left_out > 0)
        needs_attention = advice
    expect_equal(report, expected)
    expect_equal(exit_code, 1 if needs_attention or whole["Warnings"] else 0)
    seen[f"exit {exit_code} with keys"] += 1


def check(rules, for_all, folders=FOLDERS):
    loader = Loader(rules)
    arguments = rules.options + ["--all"] * for_all + folders
    exit_code, report = survey(arguments)
    check_keys(arguments, report, loader)
    check_present(report, loader)
    has_advice = check_advice(report["Suggested"], loader, for_all)
    commands = [re.match(f"mv -i -- {WORD}", line) for line in report["Suggested"]]
    renamed = [unquote(command[1]) for command in commands if command]
    expect_equal(report["Warnings"], list(loader.warning_lines(renamed)))
    expect_equal(exit_code, 1 if has_advice or report["Warnings"] else 0)


class Refused(Exception):
    """Holds the path, and some words of the reason."""


def undo(commands):
    for command in reversed(commands):
        paths = [unquote(word) for word in re.findall(WORD, command)[3:]]
        os.rename(*reversed(paths)) if command.startswith("mv ") else os.remove(paths[1])


def new_names(rules, name, rival):
    """Lists stems that a suggestion would try for one of NAMES, each with its ending."""
    name = name.lstrip(b".")
    splits = [(name.removesuffix(end), end) for end in rules.endings if name.endswith(end)]
    splits += [(name[:name.lower().find(end.lower())], end)
               for end in rules.endings if end.lower() in name.lower()]
    stem, ending = [*splits, (re.sub(rb"\.[A-Za-z]*\Z", b"", name), rules.endings[0])][0]
    label, digits = re.sub(rb"^\d*[-_. ]*", b"", stem), re.match(rb"\d*", rival)[0]
    prefixes = [b"%0*d" % (len(digits), int(digits) + 1)] if digits.strip(b"9") else []
    prefixes += [b"99", b"zz", re.match(rb"[z-\xff]*", rival)[0] + b"z"]
    stems = [stem] + [prefix + b"-" + it for it in (label, b"fix") if it for prefix in prefixes]
    return [(stem, ending) for stem in stems if stem]


class Planner:
    """Plans by the ticket's words. It makes each change on the disk, and loads it all again."""

    def __init__(self, before, fixes, retirees):
        self.before, self.rules, self.commands = before, before.rules, []
        self.fixes, self.retirees = fixes, retirees
        self.linked = [it for path in before.paths for it in names_followed(path)]
        self.taken = set(map(os.path.basename, before.paths + self.linked))
        try:
            self.check_paths()
            for path in retirees:
                self.retire(path)
            self.put_in_order()
        finally:
            undo(self.commands)

    def check_paths(self):
        given = self.fixes + self.retirees
        for index, path in enumerate(given):
            if not os.path.lexists(path):
                raise Refused(path, "no such entry")
            if path in given[:index]:
                raise Refused(path, "given twice")
            if index < len(self.fixes) and not os.path.isfile(path):
                raise Refused(path, "needs a file")
            if index >= len(self.fixes) and self.before.reason_to_ignore(path, highest=path):
                raise Refused(path, "already ignores")

    def free_name(self, stem, separator, ending):
        numbers = itertools.chain([b""], (separator + b"%d" % it for it in itertools.count(2)))
        return next(stem + it + ending for it in numbers if stem + it + ending not in self.taken)

    def move(self, path, name):
        if path in self.linked:
            raise Refused(path, "depends on its name")
        target = os.path.dirname(path) + b"/" + name
        os.rename(path, target)
        self.taken.add(name)
        self.commands.append(f"mv -i -- {quote(path)} {quote(target)}")
        return target

    def retire(self, path):
        name = self.free_name(os.path.basename(path) + b".off", b"", b"")
        if not self.before.reason_to_ignore(name, highest=name):
            raise Refused(path, "would accept")
        self.move(path, name)

    def rank(self, path):
        as_fix = self.fixes.index(path) if path in self.fixes else -1
        return layer_of(path), as_fix, os.path.basename(path)

    def put_in_order(self):
        ranked = sorted({*Loader(self.rules).order, *self.fixes}, key=self.rank)
        self.values = {path: {key: value for key, (value, _) in settings_in(path).items()}
                       for path in ranked}
        self.deciders = {key: path for path in ranked for key in self.values[path]}
        self.moved = {path: path for path in ranked}
        for path in ranked:
            rivals = [self.moved[other] for other in ranked
                      if any(self.deciders[key] == path for key in self.lost_keys(other))]
            order = Loader(self.rules).order
            if path in order and not set(rivals) & set(order[order.index(path):]):
                continue
            if self.before.is_backup(path) and path not in self.fixes:
                raise Refused(path, "looks like a backup")

            last = max(map(os.path.basename, rivals), default=b"")
            names = [self.free_name(stem, b"-", ending)
                     for stem, ending in new_names(self.rules, os.path.basename(path), last)]
            self.moved[path] = self.move(path, next(name for name in names if name > last))
            if set(Loader(self.rules).order) - {*order, self.moved[path]}:
                os.symlink("/dev/null", path)
                self.commands.append(f"ln -s -- /dev/null {quote(path)}")

    def final_values(self):
        return {key: self.values[path][key] for key, path in self.deciders.items()}

    def lost_keys(self, path):
        finals = self.final_values()
        return sorted(key for key, value in self.values[path].items() if finals[key] != value)


def check_plan(rules, rng):
    before = Loader(rules)
    fixes = pick_paths(rng, before.paths, list(filter(os.path.isfile, before.paths)))
    accepted = [path for path in before.paths if not before.reason_to_ignore(path, highest=path)]
    retirees = pick_paths(rng, before.paths, [path for path in accepted if path not in fixes])
    spelling = rng.choice([b"", b"./", b"link-to-"])
    arguments = rules.options + ["--plan"] * (not fixes and not retirees)
    arguments += [b"--retire=" + spelling + path for path in retirees]
    arguments += [b"--fix=" + spelling + path for path in fixes]
    arguments += rng.choice([FOLDERS, with_repeats(rng)])
    try:
        plan = Planner(before, fixes, retirees)
    except Refused as refusal:
        path, reason = refusal.args
        for keys in [], ["--key", key_rng.choice(KEYS)]:
            run = program.run(*keys, *arguments)
            assert (run.returncode, run.stdout) == (2, ""), run
            named, said = re.fullmatch(f"fragments: {WORD}: (.*)\n", run.stderr).groups()
            assert unquote(named) in (path, spelling + path) and reason in said, run
        refusals[reason] += 1
        return

    exit_code, report = survey(arguments)
    check_keys(arguments, report, before)
    check_present(report, before)
    expect_equal(report["Warnings"], list(before.warning_lines(plan.moved)))
    expect_equal(report["Plan"], plan.commands)
    losses = [f"({quote(path)} still loses {key} to {quote(plan.deciders[key])})"
              for path in fixes for key in plan.lost_keys(path)]
    expect_equal(exit_code, 1 if report["Warnings"] or plan.commands or losses else 0)

    subprocess.run(["bash", "-ec", "\n".join(report["Plan"])], check=True, stdin=subprocess.DEVNULL)
    after = Loader(rules)
    new_links = sum(command.startswith("ln ") for command in plan.commands)
    expect_equal(len(after.paths), len(before.paths) + new_links)
    expect_equal(sorted(after.order), sorted(plan.moved.values()))
    expect_equal(after.values, plan.final_values())
    expect_equal(report["What"], [*change_lines(before, after), *losses])
    expect_equal(survey(rules.options + ["--plan"] + FOLDERS)[1]["Plan"], [])
    undo(plan.commands)
    seen["commands"] += len(plan.commands)


link_to_folders()
seen, refusals = Counter(), Counter()
for seed in range(400):
    rng, key_rng = random.Random(seed), random.Random(f"keys {seed}")
    make_folders(rng)
    try:
        check(DEFAULT_RULES, for_all=True)
        check(DEFAULT_RULES, for_all=False)
        check(rng.choice(OTHER_RULES), for_all=rng.random() < 0.5)
        check(DEFAULT_RULES, for_all=False, folders=with_repeats(rng))
        for rules in [DEFAULT_RULES] * 4 + rng.sample(OTHER_RULES, 2):
            check_plan(rules, rng)
    except Exception:
        print(f"The folders of seed {seed} gave a wrong report.")
        raise
assert seen["renames"] > 2000 and all(seen[phrase] >= 10 for phrase in PHRASES), seen
assert seen["commands"] > 2000 and all(refusals[it] >= 10 for it in REFUSALS), (seen, refusals)
assert seen["exit 0 with keys"] >= 10 and seen["exit 1 with keys"] >= 10, seen
