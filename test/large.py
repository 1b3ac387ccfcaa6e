#!/usr/bin/env python3
"""Surveys far more than a ship would have: many fragments, many fixes, and huge files."""
import os
from functools import partial

from support import program
from support.disk import write_lines

survey = partial(program.survey, exit_codes=[1])  # Every report here needs attention.


def bytes_read():
    """Linux counts what this process has read, along with its children that have ended."""
    with open("/proc/self/io") as counts:
        return int(counts.readline().removeprefix("rchar:"))


# However a log is named or reached, and whatever is asked, none of it is read.
write_lines("logs/50-rate.txt", ["rate = 10"])
write_lines("logs/gnss.log", [f"{tick} gnss fix=3 sats=9" for tick in range(30_000)])
write_lines("logs/gnss.log.1", [f"{tick} gnss fix=3 sats=9" for tick in range(1_000_000)])
os.symlink("gnss.log.1", "logs/.latest.conf")
for options in [], ["--all"], ["--key=rate"], ["--fix=logs/50-rate.txt"]:
    before = bytes_read()
    report = survey(*options, "logs").stdout
    assert bytes_read() - before < 100_000, (options, bytes_read() - before)
    assert report.count("looks like a log") == 3 and report.count("mv -i") == 1, report

for unit in range(1000):
    write_lines(f"factory/50-unit{unit}.conf", [f"unit{unit}.key{key} = 1" for key in range(10)])
    write_lines(f"vessel/10-unit{unit}.conf", [f"unit{unit}.key0 = 2"])
report = survey("factory", "vessel").stdout
assert report.count("overridden by") == 1000
assert report.count("mv -i") == report.count("changes from 1 to 2") == 1000
report = survey(*(f"--key=unit{unit}" for unit in range(0, 1000, 2)), "factory", "vessel").stdout
assert report.count(" = 1  (") == 5000 and report.count("mv -i") == 500
report = survey("--plan", "factory", "vessel").stdout
assert report.count("mv -i") == report.count("changes from 1 to 2") == 1000
retirees = [f"--retire=factory/50-unit{unit}.conf" for unit in range(1000)]
report = survey(*retirees, "factory").stdout
assert report.count("mv -i") == 1000 and report.count("is no longer set") == 10_000

long_line = "long = " + "x" * 10_000_000
write_lines("huge/all.txt", [f"key{key} = 1" for key in range(300_000)] + [long_line])
assert survey("--fix", "huge/all.txt", "huge").stdout.count(" is set to ") == 300_001
os.rename("huge/all.txt", "huge/all.conf")
os.mkdir("off")
os.symlink("/dev/null", "off/all.conf")
assert survey("--all", "huge", "off").stdout.count(" is set to ") == 300_001

write_lines("twice/all.conf", [f"key{key} = {value}" for value in (1, 2) for key in range(300_000)])
write_lines("twice/log.conf", [f"time = {tick}" for tick in range(1_000_000)])
report = survey("twice").stdout
assert report.count(" replaces that with ") == 300_001
assert "twice/log.conf:1 sets time to 0, but line 1000000 replaces that with 999999\n" in report
report = survey(*(f"--key=key{key}" for key in range(100)), "twice").stdout
assert report.count(" replaces that with ") == 300_001 and report.count(" = 2  (") == 100
