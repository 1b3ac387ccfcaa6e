#!/usr/bin/env python3
"""Surveys random folders on the real disk, and compares each report with a plain loader.

Each suggested rename and each plan is run in a shell, to see that it does what the report said.
"""
import os
import random
import re
import subprocess
from collections import Counter, namedtuple

from support import program
from support.plain_loader import Loader, Rules, change_lines, names_followed
from support.plain_planner import Planner, Refused, undo
from support.random_folders import FOLDERS, link_to_folders, make_folders, pick_paths, with_repeats
from support.reports import WORD, advised_path, cells, quote, sections, unquote, with_notes

KEYS = ["x", "y", "X", "s", "s.x", "s.s", "s.", "S", "s.x.y", "gyro"]  # These are given to --key.

DEFAULT_RULES = Rules([], [b".conf"], False)
OTHER_RULES = [
    Rules(["--dotfiles"], [b".conf"], True),
    Rules(["--ending", ".txt"], [b".txt"], False),
    Rules(["-e", ".cfg", "-e", ".conf"], [b".cfg", b".conf"], False),
    Rules(["-e", "a.conf", "--dotfiles", "-e", ".CONF"], [b"a.conf", b".CONF"], True),
    Rules(["-e", ".log", "-e", ".conf"], [b".log", b".conf"], False),
    Rules(["--ending="], [b""], False),
    Rules(["--ending=", "--dotfiles"], [b""], True),
]

# The random folders have to keep reaching each of these.
PHRASES = [
    "hidden by", "disabled by", "it's also", "partly overridden", "overrides", "this also lets",
    "depends on its name", "starts with a dot", "backup copy", "loads before", "isn't a setting",
    "NUL byte", "--all adds", "has a CR", "replaces that", "nothing loads", "ln -s", ".off2\n",
    "still loses", "no longer set", "looks like a log", "which sets nothing",
]
REFUSALS = [
    "no such entry", "given twice", "needs a file", "already ignores", "would accept",
    "looks like a backup", "depends on its name",
]


class Tally:
    """Counts what the trials have reached, so that they can't pass by trying too little."""

    def __init__(self):
        self.seen, self.refusals = Counter(), Counter()

    def expect_enough(self):
        seen, refusals = self.seen, self.refusals
        assert seen["renames"] > 2000 and all(seen[phrase] >= 10 for phrase in PHRASES), seen
        assert seen["commands"] > 2000, seen
        assert all(refusals[reason] >= 10 for reason in REFUSALS), refusals
        assert seen["exit 0 with keys"] >= 10 and seen["exit 1 with keys"] >= 10, seen


# What the checks of one set of folders share. Keys are drawn by `key_rng`, and the rest by `rng`.
Trial = namedtuple("Trial", "rng key_rng tally")


def survey(trial, arguments):
    """Returns the exit code, and the sections of the report."""
    run = program.survey(*arguments)
    trial.tally.seen.update(phrase for phrase in PHRASES if phrase in run.stdout)
    return run.returncode, sections(run.stdout)


def expect_equal(got, expected):
    assert got == expected, f"\n     got: {got}\nexpected: {expected}"


def check_rename(command, notes, before):
    """Runs a suggested command, and undoes it. Returns the new name."""
    source, target = map(unquote, re.fullmatch(f"mv -i -- {WORD} {WORD}", command).groups())
    folder, name = os.path.split(target)
    assert folder == os.path.dirname(source), command
    for path in before.paths:
        assert name not in map(os.path.basename, [path, *names_followed(path)]), command
        assert source not in names_followed(path), command

    subprocess.run(["bash", "-c", command], check=True, stdin=subprocess.DEVNULL)
    after = Loader(before.rules)
    assert target in after.order and not after.unmet(target), command
    assert set(before.order) - {source} <= set(after.order), command

    expected = [f"(this also lets {quote(path)} load, which the old name hides)"
                for path in after.order if path not in [target, *before.order]]
    expect_equal(notes, [*expected, *change_lines(before, after)])
    os.rename(target, source)
    return name


def check_advice(trial, lines, loader, suggests_all):
    """Returns whether there was any."""
    neglected = list(filter(loader.unmet, loader.paths))
    expected = [path for path in neglected if suggests_all or loader.counts_as_fix(path)]
    if left_out := len(neglected) - len(expected):
        hint = f"(--all adds {left_out} more, for what doesn't look like a fix)"
        expect_equal(lines.pop(), hint)

    advice = with_notes(lines)
    advised = [advised_path(line) for line, _ in advice]
    expect_equal(sorted(advised), sorted(expected))

    names = []
    for path, (line, notes) in zip(advised, advice):
        if line.startswith("mv "):
            names.append(check_rename(line, notes, loader))
        else:
            refusal = "doesn't take effect, but no rename is suggested"
            link = re.fullmatch(f"{WORD} {refusal}: the link {WORD} depends on its name", line)[2]
            assert path in names_followed(unquote(link)) and not notes, line
    assert len(set(names)) == len(names), names
    trial.tally.seen["renames"] += len(names)
    return bool(advice)


def check_present(report, loader):
    expect_equal(cells(rf" *(\d+)  {WORD}  +(.*)", report["Loaded"]),
                 [(str(number), quote(path), loader.outcome(path))
                  for number, path in enumerate(loader.order, 1)])
    expect_equal(cells(rf"{WORD}  +(.*)", report["Skipped"]),
                 [(quote(path), reason) for path, reason in loader.reasons.items()])
    expect_equal(report["Final"], list(loader.final_lines()))


def check_keys(trial, arguments, whole, loader):
    """Surveys again with --key, and expects the whole report less what the keys leave out."""
    keys = trial.key_rng.choices(KEYS, k=trial.key_rng.randrange(1, 4))
    exit_code, report = survey(trial, [f"--key={key}" for key in keys] + arguments)

    def is_chosen(setting):
        return any(setting == key or setting.startswith(key + ".") for key in keys)

    expected = dict(whole)
    report["Final"] = with_notes(report["Final"])
    expected["Final"] = [it for it in with_notes(whole["Final"]) if is_chosen(it[0].split()[0])]
    if "Plan" in whole:
        expected["What"] = [line for line in whole["What"]
                            if not (loss := re.search(r" still loses (\S+) to ", line))
                            or is_chosen(loss[1])]
        needs_attention = whole["Plan"] or any(" still loses " in it for it in expected["What"])
    else:
        neglected = [path for path in loader.paths if any(map(is_chosen, loader.unmet(path)))]
        advice = [it for it in with_notes(whole["Suggested"])
                  if not it[0].startswith("(--all") and advised_path(it[0]) in neglected]
        left_out = len(neglected) - len(advice)
        hint = f"(--all adds {left_out} more, for what doesn't look like a fix)"
        report["Suggested"] = with_notes(report["Suggested"])
        expected["Suggested"] = advice + [(hint, [])] * (left_out > 0)
        needs_attention = advice
    expect_equal(report, expected)
    expect_equal(exit_code, 1 if needs_attention or whole["Warnings"] else 0)
    trial.tally.seen[f"exit {exit_code} with keys"] += 1


def check_suggestions(trial, rules, suggests_all, folders=FOLDERS):
    loader = Loader(rules)
    arguments = rules.options + ["--all"] * suggests_all + folders
    exit_code, report = survey(trial, arguments)
    check_keys(trial, arguments, report, loader)
    check_present(report, loader)
    has_advice = check_advice(trial, report["Suggested"], loader, suggests_all)
    commands = [re.match(f"mv -i -- {WORD}", line) for line in report["Suggested"]]
    renamed = [unquote(command[1]) for command in commands if command]
    expect_equal(report["Warnings"], list(loader.warning_lines(renamed)))
    expect_equal(exit_code, 1 if has_advice or report["Warnings"] else 0)


def check_refusal(trial, arguments, refusal, spelling):
    path, reason = refusal.args
    for keys in [], ["--key", trial.key_rng.choice(KEYS)]:
        run = program.run(*keys, *arguments)
        assert (run.returncode, run.stdout) == (2, ""), run
        named, said = re.fullmatch(f"fragments: {WORD}: (.*)\n", run.stderr).groups()
        assert unquote(named) in (path, spelling + path) and reason in said, run
    trial.tally.refusals[reason] += 1


def check_plan(trial, rules):
    rng, before = trial.rng, Loader(rules)
    fixes = pick_paths(rng, before.paths, list(filter(os.path.isfile, before.paths)))
    accepted = [path for path in before.paths if not before.reason_to_ignore(path, highest=path)]
    retirees = pick_paths(rng, before.paths, [path for path in accepted if path not in fixes])
    spelling = rng.choice([b"", b"./", b"link-to-"])
    arguments = rules.options + ["--plan"] * (not fixes and not retirees)
    arguments += [b"--retire=" + spelling + path for path in retirees]
    arguments += [b"--fix=" + spelling + path for path in fixes]
    arguments += rng.choice([FOLDERS, with_repeats(rng)])
    try:
        plan = Planner(before, fixes, retirees)
    except Refused as refusal:
        check_refusal(trial, arguments, refusal, spelling)
        return

    exit_code, report = survey(trial, arguments)
    check_keys(trial, arguments, report, before)
    check_present(report, before)
    expect_equal(report["Warnings"], list(before.warning_lines(plan.moved)))
    expect_equal(report["Plan"], plan.commands)
    losses = [f"({quote(path)} still loses {key} to {quote(plan.deciders[key])})"
              for path in fixes for key in plan.lost_keys(path)]
    expect_equal(exit_code, 1 if report["Warnings"] or plan.commands or losses else 0)

    subprocess.run(["bash", "-ec", "\n".join(report["Plan"])], check=True, stdin=subprocess.DEVNULL)
    after = Loader(rules)
    new_links = sum(command.startswith("ln ") for command in plan.commands)
    expect_equal(len(after.paths), len(before.paths) + new_links)
    expect_equal(sorted(after.order), sorted(plan.moved.values()))
    expect_equal(after.values, plan.final_values())
    expect_equal(report["What"], [*change_lines(before, after), *losses])
    expect_equal(survey(trial, rules.options + ["--plan"] + FOLDERS)[1]["Plan"], [])
    undo(plan.commands)
    trial.tally.seen["commands"] += len(plan.commands)


def check_folders(trial):
    rng = trial.rng
    check_suggestions(trial, DEFAULT_RULES, suggests_all=True)
    check_suggestions(trial, DEFAULT_RULES, suggests_all=False)
    check_suggestions(trial, rng.choice(OTHER_RULES), suggests_all=rng.random() < 0.5)
    check_suggestions(trial, DEFAULT_RULES, suggests_all=False, folders=with_repeats(rng))
    for rules in [DEFAULT_RULES] * 4 + rng.sample(OTHER_RULES, 2):
        check_plan(trial, rules)


def main():
    link_to_folders()
    tally = Tally()
    for seed in range(400):
        trial = Trial(random.Random(seed), random.Random(f"keys {seed}"), tally)
        make_folders(trial.rng)
        try:
            check_folders(trial)
        except Exception:
            print(f"The folders of seed {seed} gave a wrong report.")
            raise
    tally.expect_enough()


main()
