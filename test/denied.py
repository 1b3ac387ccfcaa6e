#!/usr/bin/env python3
"""Surveys files and folders that the real disk refuses to read. None may be taken for empty."""
import os
import shutil
import subprocess
import sys
from contextlib import contextmanager
from functools import partial

from support import program
from support.disk import write

# Root ignores permissions through these two capabilities. A command that's run without them is
# refused just as an ordinary user's is.
OVERRIDES = "-dac_override,-dac_read_search"
IS_ROOT = os.geteuid() == 0
AS_ORDINARY = ["setpriv", f"--bounding-set={OVERRIDES}", f"--inh-caps={OVERRIDES}"] * IS_ROOT
DENIED = "unreadable (access is denied)"
FOLDERS = ["ship/factory", "ship/vessel"]

run = partial(program.run, under=AS_ORDINARY)


@contextmanager
def mode(path, bits):
    before = os.stat(path).st_mode
    os.chmod(path, bits)
    try:
        yield
    finally:
        os.chmod(path, before)


def unpadded_lines(result):
    return [" ".join(line.split()) for line in result.stdout.splitlines()]


def expect_uncertain(*expected):
    result = run(*FOLDERS)
    lines = unpadded_lines(result)
    assert result.returncode == 2, result
    assert result.stderr == "fragments: a fragment couldn't be read\n", result
    assert "Final settings (UNCERTAIN, since a fragment couldn't be read)" in lines, result
    assert all(line in lines for line in expected) and "mv -i" not in result.stdout, result


def expect_certain(*expected):
    result = run(*FOLDERS)
    lines = unpadded_lines(result)
    assert (result.returncode, result.stderr) == (1, ""), result
    assert all(line in lines for line in ["Final settings", *expected]), result


def expect_no_report(folder):
    result = run("ship/factory", folder)
    assert (result.returncode, result.stdout) == (2, ""), result
    assert result.stderr == f'fragments: "{folder}": access is denied\n', result


def expect_no_plan(path, *options):
    result = run(*options, *FOLDERS)
    assert (result.returncode, result.stdout) == (2, ""), result
    assert path in result.stderr and "access is denied" in result.stderr, result


def succeeds(*command):
    return subprocess.run([*AS_ORDINARY, *command], capture_output=True).returncode == 0


def can_be_denied():
    if IS_ROOT and not shutil.which("setpriv"):
        return False
    write("probe/file", "")
    with mode("probe/file", 0):
        return succeeds("true") and not succeeds("cat", "probe/file")


if not can_be_denied():
    with open(os.environ["SKIP_FILE"], "w") as reason:
        print("permissions can't be made to apply to this user", file=reason)
    sys.exit()

write("ship/factory/10-gnss.conf", "mask = 5\n")
write("ship/factory/20-model.conf", "rate = 1\n")
write("ship/vessel/10-gnss.conf", "rate = 10\n")
write("ship/vessel/30-imu.txt", "filter = fast\n")
write("private/40-log.conf", "level = debug\n")
os.symlink("../../private/40-log.conf", "ship/vessel/40-log.conf")

GNSS_RENAME = "mv -i -- ship/vessel/10-gnss.conf ship/vessel/21-gnss.conf"
IMU_RENAME = "mv -i -- ship/vessel/30-imu.txt ship/vessel/30-imu.conf"
NO_RENAME = ("ship/vessel/10-gnss.conf doesn't take effect, but no rename is suggested: "
             "the outcome depends on a fragment that couldn't be read")
expect_certain(GNSS_RENAME, IMU_RENAME)

# The loader would open these.
with mode("ship/factory/20-model.conf", 0):
    expect_uncertain(f"ship/factory/20-model.conf {DENIED}")
with mode("ship/vessel/10-gnss.conf", 0):
    expect_uncertain(
        f"ship/vessel/10-gnss.conf {DENIED}",
        f"ship/factory/10-gnss.conf hidden by its namesake ship/vessel/10-gnss.conf, {DENIED}")

# A link whose target is out of reach isn't a broken one.
for path in ["private/40-log.conf", "private"]:
    with mode(path, 0):
        expect_uncertain(f"ship/vessel/40-log.conf {DENIED}", NO_RENAME)

# The loader wouldn't open these, but one rename would uncover the second.
with mode("ship/vessel/30-imu.txt", 0):
    expect_certain(f"ship/vessel/30-imu.txt doesn't end in .conf; it's also {DENIED}", GNSS_RENAME)
with mode("ship/factory/10-gnss.conf", 0):
    expect_certain(NO_RENAME, IMU_RENAME)

# A plan is refused if the loader would open one of them at any point, or if a path is out of reach.
for path in ["ship/factory/20-model.conf", "ship/factory/10-gnss.conf"]:
    with mode(path, 0):
        expect_no_plan(path, "--plan")
        expect_no_plan(path, "--retire", "ship/vessel/10-gnss.conf")
with mode("ship/vessel/30-imu.txt", 0):
    expect_no_plan("ship/vessel/30-imu.txt", "--fix", "ship/vessel/30-imu.txt")
with mode("private", 0):
    expect_no_plan("private/inner/a.conf", "--fix", "private/inner/a.conf")

# This folder can be listed, but not entered.
with mode("ship/vessel", 0o400):
    expect_uncertain(f"ship/vessel/10-gnss.conf {DENIED}", f"ship/vessel/40-log.conf {DENIED}")

# A folder that can't be listed, or even found, isn't a missing one.
for bits in [0, 0o100]:
    with mode("ship/vessel", bits):
        expect_no_report("ship/vessel")
with mode("private", 0):
    expect_no_report("private/temporary")

# A surveyed folder isn't retired from inside it, even if the way down or the way up is denied.
top = os.getcwd()
os.makedirs("home/factory/site.conf/locked/inner")
os.makedirs("home/factory/other.conf")
os.chdir("home/factory/site.conf/locked/inner")
ways = {"home": "../../..", "home/factory/site.conf/locked": f"{top}/home/factory"}
for denied, factory in ways.items():
    with mode(f"{top}/{denied}", 0):
        result = run("--retire", f"{factory}/site.conf", factory, ".")
        assert (result.returncode, result.stdout) == (2, ""), result
        assert "goes through it" in result.stderr, result
        result = run("--retire", f"{factory}/other.conf", factory, ".")
        assert result.returncode == 1 and "other.conf.off" in result.stdout, result
