#!/usr/bin/env python3
"""Checks that the survey sees what the kernel does, however an entry is named or linked."""
import itertools
import os
import random
import re
import shutil
import subprocess

from support.disk import describe, write
from support.program import run, survey

TOP = os.getcwd()


def check_names():
    """Every name is read, whether it's a file's or that of a link out of its folder."""
    pieces = [b"\\", b"..", b".", b" ", b":", b"a", b"NUL", b"\xff", "\U0010feff".encode()]
    names = {b"".join(three) for three in itertools.product([b"", *pieces], repeat=3)}
    names |= {bytes([byte]) for byte in range(1, 256)}
    names -= {b"", b".", b"..", b"/"}

    os.mkdir("files")
    os.mkdir("links")
    for number, name in enumerate(sorted(names)):
        write(b"files/" + name, f"key{number} = 1\n")
        os.symlink(b"../files/" + name, b"links/" + name)
    for folder in ["files", "links"]:
        report = survey("--ending=", "--dotfiles", folder).stdout
        assert all(f"\n  key{number} = 1  (" in report for number in range(len(names))), folder

    # Every name can be given to --fix, and the plan's commands then make it load.
    report = survey(*(b"--fix=links/" + name for name in names), "links").stdout
    commands = [line for line in report.splitlines() if line.startswith("  mv -i -- ")]
    subprocess.run(["bash", "-e"], input="\n".join(commands), text=True, check=True)
    assert survey("links").stdout.count("  in effect\n") == len(names)


FAR = "f" * 250
PLACES = ["vessel", "near", FAR]
ENDS = [
    "vessel/fix.txt", "vessel/fix.txt", "vessel/fix.conf", "vessel/fix.conf", "vessel/z.conf",
    "vessel/fix.txt/", "vessel/fix.txt/x", "vessel/gone/../fix.txt", "vessel/" + "n" * 300,
    "near/null", "near/inner",
]


def spell(path, rng):
    """Returns a link's target that reaches `path` from any of the places."""
    start = rng.choice(["../", "../", "../", os.getcwd() + "/", "../jump/../../"])
    detour = rng.choice(["./", "/", "near/../", f"{FAR}/../"])
    room = (4095 - len(start + path)) // len(detour)
    return start + detour * rng.choice([0, 0, 1, room // 3, room]) + path


def check_chain(rng):
    """A link is what the kernel says, and a rename is suggested unless it would change that."""
    for folder in [*PLACES, "near/inner"]:
        os.mkdir(folder)
    os.symlink("near/inner", "jump")
    os.symlink("/dev/null", "near/null")
    write("vessel/fix.txt", "x = 1\n")
    hops = [f"{rng.choice(PLACES)}/hop{number}" for number in range(rng.randrange(12))]
    chain = ["vessel/z.conf", *hops, rng.choice(ENDS)]
    for link, target in zip(chain, chain[1:]):
        os.symlink(spell(target, rng), link)

    report, before = survey("vessel").stdout, describe("vessel/z.conf")
    assert re.search(f"vessel/z.conf +{before or 'in effect'}\n", report), report
    assert ("vessel/z.conf is a broken link," in report) == (before == "a broken link"), report
    if before:
        os.rename(*re.search(r"mv -i -- (vessel/fix.txt) (\S+)", report).groups())
        assert describe("vessel/z.conf") == before, report
        return

    # Even once the fix is overridden, renaming it would break the link.
    write("vessel/zz.conf", "x = 2\n")
    assert "mv -i -- vessel/fix.txt" not in survey("vessel").stdout


def check_retiring_folder(rng):
    """A folder is retired just if the kernel doesn't need its name to follow a link."""
    for folder in [*PLACES, "near/inner", "vessel/d.conf"]:
        os.mkdir(folder)
    os.symlink(rng.choice(["near/inner", "near/inner", "vessel/d.conf"]), "jump")
    hops = [f"{rng.choice(PLACES)}/hop{number}" for number in range(rng.randrange(6))]
    chain = ["vessel/z.conf", *hops, rng.choice([*PLACES, "vessel/d.conf"]) + "/end"]
    for link, target in zip(chain, chain[1:]):
        os.symlink(spell(target, rng), link)
    write(chain[-1], "x = 1\n")

    result = run("--retire", "vessel/d.conf", "vessel")
    assert os.path.isfile("vessel/z.conf")
    os.rename("vessel/d.conf", "vessel/d.conf.off")
    if os.path.isfile("vessel/z.conf"):
        assert result.returncode == 1, result
        assert "mv -i -- vessel/d.conf vessel/d.conf.off" in result.stdout, result
    else:
        assert result.returncode == 2 and "goes through it" in result.stderr, result


def check_retiring_from_anywhere():
    """A folder is retired just if no surveyed one is in it, wherever the survey is run from."""
    ship = f"{TOP}/ship"
    site, sub = f"{ship}/factory/site.conf", f"{ship}/factory/site.conf/sub.conf"
    places = [ship, f"{ship}/factory", site, sub, f"{sub}/deep", f"{site}2.conf", f"{ship}/spare"]
    for place in places:
        os.mkdir(place)
    links = [f"{ship}/factory/link.conf", f"{sub}/out"]
    for link in links:
        os.symlink(f"{ship}/spare", link)
    spellings = [os.path.abspath, os.path.relpath, lambda path: f".//{os.path.relpath(path)}/"]

    for start, retiree, folder, spelled in itertools.product(
            places, [site, sub, f"{site}2.conf", links[0]], [*places, *links, f"{sub}/gone"],
            spellings):
        os.chdir(start)
        parent, name = os.path.split(retiree)
        path = os.path.join(spelled(parent), name)
        result = run("--retire", path, spelled(folder), spelled(parent))
        if f"{folder}/".startswith(f"{retiree}/"):
            assert (result.returncode, result.stdout) == (2, ""), (start, result)
            assert f"/{name}: " in result.stderr, (start, result)
            assert "goes through it" in result.stderr, (start, result)
        else:
            assert result.returncode == 1 and f"/{name}.off\n" in result.stdout, (start, result)
    os.chdir(TOP)


def check_too_deep():
    """A chain through a folder that no path can name isn't taken to end there."""
    os.mkdir("vessel")
    write("vessel/fix.txt", "x = 1\n")
    down = "/".join([FAR] * 12)
    os.symlink(f"../{down}/hop", "vessel/z.conf")
    for target in [f"{down}/hop", f"{TOP}/vessel/fix.conf"]:
        os.makedirs(down)
        os.chdir(down)
        os.symlink(target, "hop")
    os.chdir(TOP)
    result = run("vessel")
    shutil.rmtree(FAR)
    assert result.returncode == 2 and "mv -i" not in result.stdout, result
    assert "vessel/z.conf   unreadable (" in result.stdout, result


check_names()
check_too_deep()
check_retiring_from_anywhere()
runs = [(check_chain, seed) for seed in range(500)]
runs += [(check_retiring_folder, seed) for seed in range(200)]
for check, seed in runs:
    os.mkdir(f"{TOP}/{check.__name__}-{seed}")
    os.chdir(f"{TOP}/{check.__name__}-{seed}")
    try:
        check(random.Random(seed))
    except Exception:
        print(f"The links of seed {seed} gave a wrong report.")
        raise
