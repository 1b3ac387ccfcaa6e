# Notes

## Open questions about the spec
- **Which loader is it?** The spec says "given the loader's rules" and doesn't give them. The user
  gives the folders, the endings and whether dotfiles load. The rest follows systemd's drop-in
  folders: one order by name across all the folders, and the last setting wins. A loader that goes
  folder by folder, or keeps the first setting, isn't covered.
- **What's in a fragment?** The spec doesn't say. It's taken to be `key = value` lines, with
  `[section]` headings and comments. A setting replaces an earlier one, and never adds to a list.
  Does the loader allow a comment after a heading, or lines that end in CR alone? Here `[gnss] # fix`
  is ignored with a warning, so its keys go under the heading before, and a lone CR is part of a value.
- **Is the survey run on a copy of the ship's disk?** It's taken to run on the ship's computer. In a
  copy, an absolute link leads outside the copy, and the report can be wrong with no warning. A
  `--root` option would mend that.
- **How do engineers name their backups?** The rules under Warnings are a guess, and some names could
  be either. `10-net-192.168.100.10.conf` is taken for a dated copy of `10-net.conf`. `50-imu_old.txt`
  is taken for a fix and offered a name, since `50-gyro-backup.txt` may well be one.
- **Should a key that's set twice in one fragment get a warning?** The later line wins and nothing is
  said, so a fix that's typed at the top of a file can go unnoticed.

## Rules that must always hold
1. Every fragment is reported once, as loaded or with the true reason that it's skipped.
2. Fragments load in the byte order of their names, even when the numbers look out of order.
3. Each final setting is the one from the last loaded fragment that sets it.
4. A suggested name really makes the fix take effect, and overwrites or hides no other fragment.
5. A suggested rename lists every setting that it would change, and no other.
6. What couldn't be read is never passed off as empty.
7. The survey changes nothing on the disk.

## Other rules that a user would notice
**Folders**
- A missing folder counts as empty, and the report says so. It's an error if all are missing.
- A folder that's given twice, even through a link, counts once, at its higher priority.
- Links are followed as this machine sees them, so an absolute link in a copied or mounted image
  leads outside the image.
- A link is marked unreadable if even the real path of something on its way is too long for Linux.
- Pipes, sockets and devices are never opened, and are reported as skipped.
- If the loader would open a fragment that the survey can't read, the final settings are marked
  uncertain. No rename is suggested whose outcome depends on such a fragment.

**The text of a fragment**
- `mask` under `[gnss]` is the same setting as `gnss.mask` under no heading. Case matters.
- Spaces around keys and values, CR before LF, and a UTF-8 byte order mark are dropped. Quotes,
  backslashes and a `#` after a value are part of the value.
- A line that makes no sense is ignored, and the text ends at a NUL byte. Both get a warning if the
  fragment loads.
- A fragment is "overridden" only where the final value differs from its own.

**Warnings**
- A name looks like a backup if it ends in a word such as bak, old, orig or copy (before any numbers
  and the ending), has such a word as one of its extensions, has `~`, `(2)`, `.save` or `.dpkg-` in
  it, or starts with `#`, "Copy of" or such a word and a number. Under `--ending=`, a name's own
  extension counts as its ending.
- So does another fragment's name with such a word in front, or with a date added anywhere. Any eight
  or more digits count as a date, with or without separators.
- Two neighbors in the load order get a warning if the first starts with the greater number.

**Suggested renames**
- A neglected fix is any fragment with a value that isn't final. Without `--all`, that leaves out
  backups, badly named files that have a NUL byte or more senseless lines than settings, and
  well-named fragments in the first folder that lose only to higher folders.
- A rename stays in its folder, and sorts after the fragments that win over it. Its name isn't used
  in any folder, pointed to by a link there, or given in another suggestion.
- None is suggested for a fragment that a link in these folders depends on. Links from other
  folders can't be seen, and nor can the rest of a chain that enters a folder that's denied.
- Each is worked out as if it were the only one, so survey again after making one.

**Output**
- Paths and keys are spelled as bash reads them, with every byte beyond ASCII escaped. A value is
  only quoted if it's empty, is unsafe to print or starts like a quoted one.
