# Reviews

## 2027-01-09, of 26c365c
I found two bugs, both at the edges, and none in what loads, the final settings or `--key`.

**Tried:** 1,500 random sets of folders with random keys, against a loader of my own, running each plan
that wasn't refused and planning again. Odd keys and spellings of paths. Hard links, and links through
files, to devices and to overlong names. A folder inside another, a file replaced during 500 surveys,
a saved report among the fragments, 500 MB logs and a plan for 60,000 fragments (4 s).

### Bugs
**1. A log with `=` in its lines takes ten times the memory that README.md gives.**

```sh
mkdir factory temporary
echo 'gnss.mask = 5' > factory/20-gnss.conf
python3 -c '
import datetime as d
for i in range(9_800_000):
    t = d.datetime(2027, 1, 1) + d.timedelta(milliseconds=100 * i)
    print(t.isoformat(timespec="milliseconds"), "gnss fix=3 sats=9 hdop=0.9")' > temporary/gnss.log
fragments factory temporary > report
```

- Right: "a 500 MB log in one of the folders takes about that much memory", says README.md, whose only
  exception is for keys that are set twice. The same log with spaces for its `=` signs takes 557 MB.
- Seen: 5.3 GB and 10 s. The report is 676 MB, since it suggests
  `mv -i -- temporary/gnss.log temporary/gnss.conf`, with a change for each line of the log. With
  `--key gnss` the report is 329 bytes, and still takes 4.0 GB. With `--plan` it takes 1.8 GB. The
  survey runs on the ship's positioning computer, which may not have that to spare.

**2. A plan retires a surveyed folder if it's run from inside that folder.** This needs one surveyed
folder inside another, under an accepted name, so it's rare.

```sh
mkdir -p factory/site.conf
echo 'a = 1' > factory/50-a.conf
echo 'a = 2' > factory/site.conf/10-a.conf
cd factory/site.conf
fragments --retire ../site.conf .. .
```

- Right: a refusal, since README.md refuses to rename what a surveyed folder depends on. The same
  request is refused from the top, as `--retire factory/site.conf factory factory/site.conf`.
- Seen: a plan with `mv -i -- ../site.conf ../site.conf.off`, which says that `a changes from 1 to 2`.
  After its commands, the loader's folder factory/site.conf is missing, and `a` is still 1.

### For the owner to decide
Each of these follows the written rules, but could hurt an engineer.
- **Should a log or a saved report be offered as a fix?** Four lines of the log above are, with no
  warning. So is `fragments factory vessel temporary > temporary/report.txt` in the next survey, once
  there are 20 settings. That one has a warning of ignored lines, but its rename would spoil every
  value: `k1 changes from 1 to 1  (factory/20-a.conf:1)`.
- **Should `--key` point out a fix that's under the wrong heading?** Add `gnss.mask = 15` to the end of
  a file that has an `[imu]` heading. The whole report shows it as `imu.gnss.mask`, but `--key gnss`
  shows only the old value, calls the file "in effect" and exits with 0.
- **Should a missing folder be a warning?** `fragments factory vesel` gives the factory's values as
  final and exits with 0. The only sign is a note in the list of folders.
- **Should a badly named fix get a warning if no setting can be read from it?** 60-a.conf.txt, in
  UTF-16 or with CR line ends after a comment, is only listed as "doesn't end in .conf", and the exit
  code is 0 even with `--all`. Mending its name isn't enough, which only the next survey says.

I also tried the two limits of plans that the owner has accepted, and they're as README.md says.
