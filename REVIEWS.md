# Reviews

## 2027-01-09, of 26c365c
I found two bugs, both at the edges, and none in what loads, the final settings or `--key`.

**Tried:** 1,500 random sets of folders with random keys, against a loader of my own, running each plan
that wasn't refused and planning again. Odd keys and spellings of paths. Hard links, and links through
files, to devices and to overlong names. A folder inside another, a file replaced during 500 surveys,
a saved report among the fragments, 500 MB logs and a plan for 60,000 fragments (4 s).

### Bugs
**1. A log with `=` in its lines takes ten times the memory that README.md gives.**

```sh
mkdir factory temporary
echo 'gnss.mask = 5' > factory/20-gnss.conf
python3 -c '
import datetime as d
for i in range(9_800_000):
    t = d.datetime(2027, 1, 1) + d.timedelta(milliseconds=100 * i)
    print(t.isoformat(timespec="milliseconds"), "gnss fix=3 sats=9 hdop=0.9")' > temporary/gnss.log
fragments factory temporary > report
```

- Right: "a 500 MB log in one of the folders takes about that much memory", says README.md, whose only
  exception is for keys that are set twice. The same log with spaces for its `=` signs takes 557 MB.
- Seen: 5.3 GB and 10 s. The report is 676 MB, since it suggests
  `mv -i -- temporary/gnss.log temporary/gnss.conf`, with a change for each line of the log. With
  `--key gnss` the report is 329 bytes, and still takes 4.0 GB. With `--plan` it takes 1.8 GB. The
  survey runs on the ship's positioning computer, which may not have that to spare.

**2. A plan retires a surveyed folder if it's run from inside that folder.** This needs one surveyed
folder inside another, under an accepted name, so it's rare.

```sh
mkdir -p factory/site.conf
echo 'a = 1' > factory/50-a.conf
echo 'a = 2' > factory/site.conf/10-a.conf
cd factory/site.conf
fragments --retire ../site.conf .. .
```

- Right: a refusal, since README.md refuses to rename what a surveyed folder depends on. The same
  request is refused from the top, as `--retire factory/site.conf factory factory/site.conf`.
- Seen: a plan with `mv -i -- ../site.conf ../site.conf.off`, which says that `a changes from 1 to 2`.
  After its commands, the loader's folder factory/site.conf is missing, and `a` is still 1.

### For the owner to decide
Each of these follows the written rules, but could hurt an engineer.
- **Should a log or a saved report be offered as a fix?** Four lines of the log above are, with no
  warning. So is `fragments factory vessel temporary > temporary/report.txt` in the next survey, once
  there are 20 settings. That one has a warning of ignored lines, but its rename would spoil every
  value: `k1 changes from 1 to 1  (factory/20-a.conf:1)`.
- **Should `--key` point out a fix that's under the wrong heading?** Add `gnss.mask = 15` to the end of
  a file that has an `[imu]` heading. The whole report shows it as `imu.gnss.mask`, but `--key gnss`
  shows only the old value, calls the file "in effect" and exits with 0.
- **Should a missing folder be a warning?** `fragments factory vesel` gives the factory's values as
  final and exits with 0. The only sign is a note in the list of folders.
- **Should a badly named fix get a warning if no setting can be read from it?** 60-a.conf.txt, in
  UTF-16 or with CR line ends after a comment, is only listed as "doesn't end in .conf", and the exit
  code is 0 even with `--all`. Mending its name isn't enough, which only the next survey says.

I also tried the two limits of plans that the owner has accepted, and they're as README.md says.

## 2027-01-09, of 11db3bf
I found one more bug, in the reading of headings. The code hasn't changed since the review above.

**Tried:** 4,000 random sets of real folders, with links through folders and other links, nested folders,
two endings and dotfiles. I ran each of 14,150 suggestions and 16,882 plans in bash, and each changed
just what it listed. Following the advice and surveying again. Near misses of headings, and of backups'
names. Folders that are named with backslashes or bad UTF-8, or reached through /proc. Extreme file
dates and sizes, links into /proc and /sys, mistyped options, a closed output and 16 file descriptors.

### Bugs
**1. A heading with a comment that ends in `]` spoils the fix below it, with no warning.** A unit in
brackets is enough.

```sh
mkdir factory vessel
printf '[antenna]\nheight = 0\n' > factory/20-antenna.conf
printf '[antenna]  # height in [m]\nheight = 31.5\n' > vessel/50-ship.conf
fragments factory vessel
```

- Right: the warning that vessel/50-ship.conf:1 is ignored, and exit code 1. README.md says under Limits
  that a comment can't follow a heading, so that the line is ignored and the keys below it go under the
  heading before. That's what happens with `# height in m`.
- Seen: no warning, exit code 0, and vessel/50-ship.conf is "in effect", while `antenna.height` stays 0.
  The only sign is a setting `'antenna]  # height in [m.height' = 31.5`, which `--key antenna` leaves
  out. Named 50-ship.conf.txt, the file is offered a rename, also with no warning. The line
  `[gnss] offset = [1, 2, 3]` gets no warning either.

### For the owner to decide
Each of these follows the written rules, but could hurt an engineer.
- **Should the factory's own layers be offered as a fix?** factory/10-defaults.conf sets a mask and a
  rate, factory/20-model.conf changes the rate, and vessel/50-ship.conf changes the mask. Nothing is
  amiss, but the plain survey exits with 1 and suggests renaming the defaults to 51-defaults.conf. That
  undoes the ship's mask, as its list of changes says. `--plan` has no commands.
- **Should a dated backup stay one once our own advice has renamed its original?**
  vessel/30-imu_20261201.conf overrides vessel/30-imu.conf, and gets its warning. Run the suggested or
  planned rename of the original to 31-imu.conf. The backup still loads, but now has no warning, and the
  next survey suggests renaming it to 32-imu_20261201.conf, which undoes the fix.
- **Should a marker count before a time with a `T` in it?** Beside 30-imu.conf, both
  30-imu_old_20261201.conf and 30-imu_20261201T1200.conf get the backup warning, but
  30-imu_old_20261201T1200.conf wins with none, and `--plan` exits with 0. Likewise,
  30-imu.conf.bak-2026-12-01T12:00 is offered as a fix.
- **Should a link to /dev/null that disables nothing get a warning?** With temporary/40-logs.conf typed
  for 40-log.conf, factory/40-log.conf still loads, and the exit code is 0.
- **Should an empty file or a folder that hides a namesake get one?** If a power cut leaves
  vessel/20-gnss.conf empty, all of factory/20-gnss.conf's settings are gone, and the exit code is 0.
- **Does the loader run as root?** A survey by root calls a fix with mode 600 "in effect", though a loader
  under another user couldn't read it. README.md doesn't say to run the survey as the loader's user.

**Too slight to count:** the time for suggestions also grows with the number of settings, which README.md
leaves out. A table of 260,000 settings takes 500 suggestions from 0.1 s to 22 s. And a plan can retire a
file to the very path of a surveyed folder that's missing, as in `--retire v/a.conf v v/a.conf.off`, after
which the survey stops with "it isn't a folder".
