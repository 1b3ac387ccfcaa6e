#!/usr/bin/env python3
"""Checks that the survey sees what the kernel does, however an entry is named or linked."""
import itertools
import os
import random
import re
import shutil
import subprocess


def write(path, text):
    with open(path, "w") as file:
        file.write(text)


def survey(*arguments):
    run = subprocess.run([os.environ["PROGRAM"], *arguments], capture_output=True, text=True)
    assert run.returncode in (0, 1) and not run.stderr, (run.returncode, run.stderr)
    return run.stdout


def check_names():
    """Every name is read, whether it's a file's or that of a link out of its folder."""
    pieces = [b"\\", b"..", b".", b" ", b":", b"a", b"NUL", b"\xff", "\U0010feff".encode()]
    names = {b"".join(three) for three in itertools.product([b"", *pieces], repeat=3)}
    names |= {bytes([byte]) for byte in range(1, 256)}
    names -= {b"", b".", b"..", b"/"}

    os.mkdir("files")
    os.mkdir("links")
    for number, name in enumerate(sorted(names)):
        write(b"files/" + name, f"key{number} = 1\n")
        os.symlink(b"../files/" + name, b"links/" + name)
    for folder in ["files", "links"]:
        report = survey("--ending=", "--dotfiles", folder)
        assert all(f"\n  key{number} = 1  (" in report for number in range(len(names))), folder

    # Every name can be given to --fix, and the plan's commands then make it load.
    report = survey(*(b"--fix=links/" + name for name in names), "links")
    commands = [line for line in report.splitlines() if line.startswith("  mv -i -- ")]
    subprocess.run(["bash", "-e"], input="\n".join(commands), text=True, check=True)
    assert survey("links").count("  in effect\n") == len(names)


FAR = "f" * 250
PLACES = ["vessel", "near", FAR]
ENDS = [
    "vessel/fix.txt", "vessel/fix.txt", "vessel/fix.conf", "vessel/fix.conf", "vessel/z.conf",
    "vessel/fix.txt/", "vessel/fix.txt/x", "vessel/gone/../fix.txt", "vessel/" + "n" * 300,
    "near/null", "near/inner",
]


def spell(path, rng):
    """Returns a link's target that reaches `path` from any of the places."""
    start = rng.choice(["../", "../", "../", os.getcwd() + "/", "../jump/../../"])
    detour = rng.choice(["./", "/", "near/../", f"{FAR}/../"])
    room = (4095 - len(start + path)) // len(detour)
    return start + detour * rng.choice([0, 0, 1, room // 3, room]) + path


def what_is(path):
    if os.path.isfile(path):
        return "in effect"
    if os.path.isdir(path):
        return "a folder, which the loader doesn't enter"
    return "a link to /dev/null" if os.path.exists(path) else "a broken link"


def check_chain(rng):
    """A link is what the kernel says, and a rename is suggested unless it would change that."""
    for folder in [*PLACES, "near/inner"]:
        os.mkdir(folder)
    os.symlink("near/inner", "jump")
    os.symlink("/dev/null", "near/null")
    write("vessel/fix.txt", "x = 1\n")
    hops = [f"{rng.choice(PLACES)}/hop{number}" for number in range(rng.randrange(12))]
    chain = ["vessel/z.conf", *hops, rng.choice(ENDS)]
    for link, target in zip(chain, chain[1:]):
        os.symlink(spell(target, rng), link)

    report, before = survey("vessel"), what_is("vessel/z.conf")
    assert re.search(f"vessel/z.conf +{before}\n", report), report
    assert ("vessel/z.conf is a broken link," in report) == (before == "a broken link"), report
    if before != "in effect":
        os.rename(*re.search(r"mv -i -- (vessel/fix.txt) (\S+)", report).groups())
        assert what_is("vessel/z.conf") == before, report
        return

    # Even once the fix is overridden, renaming it would break the link.
    write("vessel/zz.conf", "x = 2\n")
    assert "mv -i -- vessel/fix.txt" not in survey("vessel")


def check_retiring_folder(rng):
    """A folder is retired just if the kernel doesn't need its name to follow a link."""
    for folder in [*PLACES, "near/inner", "vessel/d.conf"]:
        os.mkdir(folder)
    os.symlink(rng.choice(["near/inner", "near/inner", "vessel/d.conf"]), "jump")
    hops = [f"{rng.choice(PLACES)}/hop{number}" for number in range(rng.randrange(6))]
    chain = ["vessel/z.conf", *hops, rng.choice([*PLACES, "vessel/d.conf"]) + "/end"]
    for link, target in zip(chain, chain[1:]):
        os.symlink(spell(target, rng), link)
    write(chain[-1], "x = 1\n")

    command = [os.environ["PROGRAM"], "--retire", "vessel/d.conf", "vessel"]
    run = subprocess.run(command, capture_output=True, text=True)
    assert os.path.isfile("vessel/z.conf")
    os.rename("vessel/d.conf", "vessel/d.conf.off")
    if os.path.isfile("vessel/z.conf"):
        assert run.returncode == 1 and "mv -i -- vessel/d.conf vessel/d.conf.off" in run.stdout, run
    else:
        assert run.returncode == 2 and "goes through it" in run.stderr, run


def check_retiring_from_anywhere():
    """A folder is retired just if no surveyed one is in it, wherever the survey is run from."""
    ship = f"{top}/ship"
    site, sub = f"{ship}/factory/site.conf", f"{ship}/factory/site.conf/sub.conf"
    places = [ship, f"{ship}/factory", site, sub, f"{sub}/deep", f"{site}2.conf", f"{ship}/spare"]
    for place in places:
        os.mkdir(place)
    links = [f"{ship}/factory/link.conf", f"{sub}/out"]
    for link in links:
        os.symlink(f"{ship}/spare", link)
    spellings = [os.path.abspath, os.path.relpath, lambda path: f".//{os.path.relpath(path)}/"]

    for start, retiree, folder, spelled in itertools.product(
            places, [site, sub, f"{site}2.conf", links[0]], [*places, *links, f"{sub}/gone"],
            spellings):
        os.chdir(start)
        parent, name = os.path.split(retiree)
        path = os.path.join(spelled(parent), name)
        command = [os.environ["PROGRAM"], "--retire", path, spelled(folder), spelled(parent)]
        run = subprocess.run(command, capture_output=True, text=True)
        if f"{folder}/".startswith(f"{retiree}/"):
            assert (run.returncode, run.stdout) == (2, ""), (start, run)
            assert f"/{name}: " in run.stderr and "goes through it" in run.stderr, (start, run)
        else:
            assert run.returncode == 1 and f"/{name}.off\n" in run.stdout, (start, run)
    os.chdir(top)


def check_too_deep():
    """A chain through a folder that no path can name isn't taken to end there."""
    os.mkdir("vessel")
    write("vessel/fix.txt", "x = 1\n")
    down = "/".join([FAR] * 12)
    os.symlink(f"../{down}/hop", "vessel/z.conf")
    for target in [f"{down}/hop", f"{top}/vessel/fix.conf"]:
        os.makedirs(down)
        os.chdir(down)
        os.symlink(target, "hop")
    os.chdir(top)
    run = subprocess.run([os.environ["PROGRAM"], "vessel"], capture_output=True, text=True)
    shutil.rmtree(FAR)
    assert run.returncode == 2 and "mv -i" not in run.stdout, run
    assert "vessel/z.conf   unreadable (" in run.stdout, run


top = os.getcwd()
check_names()
check_too_deep()
check_retiring_from_anywhere()
runs = [(check_chain, seed) for seed in range(500)]
runs += [(check_retiring_folder, seed) for seed in range(200)]
for check, seed in runs:
    os.mkdir(f"{top}/{check.__name__}-{seed}")
    os.chdir(f"{top}/{check.__name__}-{seed}")
    try:
        check(random.Random(seed))
    except Exception:
        print(f"The links of seed {seed} gave a wrong report.")
        raise
