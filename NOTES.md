# Notes

## Open questions about the spec
- Should an unreadable fragment get a warning when a namesake that sets nothing hides it? The ticket
  asks for one where the hidden fragment "has a setting", which can't be told. It gets one, since
  staying quiet could break rules 6 and 14.

## Rules that must always hold
1. Every fragment is reported once, as loaded or with the true reason that it's skipped.
2. Fragments load in the byte order of their names, even when the numbers look out of order.
3. Each final setting is the one from the last loaded fragment that sets it.
4. A suggested name really makes the fix take effect, and overwrites or hides no other fragment.
5. A suggested rename lists every setting that it would change, and no other.
6. What couldn't be read is never passed off as empty.
7. The survey changes nothing on the disk.
8. A loaded fragment that gives one key two different values always gets a warning, and the lines and
   values that it names are true.
9. A rename is never suggested for a fragment with trouble in its text unless the same report warns
   of that trouble. The same goes for every fragment that a plan makes load.
10. Run in order, a plan's commands overwrite nothing, and change exactly the settings listed.
11. After a plan, just the ranked fragments load, and each key has the value of the one that decides it.
12. After a plan, a plain `--plan` has no commands.
13. Every chosen setting that has a final value is shown, with the same value and source as without
    `--key`. Without `--key`, every setting is chosen.
14. A readable namesake that sets nothing never hides settings without a warning, unless it links to
    /dev/null.
15. No plan moves a surveyed folder, wherever it's run from.

## Other rules that a user would notice
**Folders**
- A missing folder counts as empty, and the report says so. It's an error if all are missing.
- A folder that's given twice, even through a link, counts once, at its higher priority.
- A link is marked unreadable if even the real path of something on its way is too long for Linux.
- Pipes, sockets and devices are never opened, and are reported as skipped.
- If the loader would open a fragment that the survey can't read, the final settings are marked
  uncertain. No rename is suggested whose outcome depends on such a fragment.

**Logs**
- A file, or a link to one, is taken for a log if the loader ignores its name, and that name ends in
  `.log` (in lower case) or the file has over 1,000,000 bytes. A hidden or disabled one never is.
- Its row in Skipped ends with `; it looks like a log or other data`, even if `--fix` names it. If it
  can't be opened, the row first says that it's unreadable.
- It gets no suggestion, even with `--all`, and the closing hint doesn't count it.

**The text of a fragment**
- `mask` under `[gnss]` is the same setting as `gnss.mask` under no heading. Case matters.
- Spaces around keys and values, CR before LF, and a UTF-8 byte order mark are dropped. Quotes,
  backslashes and a `#` after a value are part of the value.
- A line that starts with `[` is a heading only if it ends at the `]` that closes that bracket,
  counting brackets in pairs. So `[port[0]]` is one, and `[gnss] offset = [1, 2]` makes no sense.
- A line that makes no sense is ignored, and the text ends at a NUL byte. A CR alone ends no line.
- A fragment is "overridden" only where the final value differs from its own.

**Warnings**
- A name looks like a backup if it ends in a word such as bak, old, orig or copy (before any numbers
  and the ending), has such a word as one of its extensions, has `~`, `(2)`, `.save` or `.dpkg-` in
  it, or starts with `#`, "Copy of" or such a word and a number. Under `--ending=`, a name's own
  extension counts as its ending.
- So does another fragment's name with such a word in front, or with a date added anywhere. Any eight
  or more digits count as a date, with or without separators.
- Two neighbors in the load order get a warning if the first starts with the greater number.
- Four warnings are about a fragment's text: an ignored line, a NUL, a CR and a repeated key. A
  fragment gets them if it loads, if this report suggests a rename for it or if the plan makes it
  load, and not otherwise. They give its present path, and don't look past a NUL.
- The CR warning is for the first line, even a comment, that has a CR left once the white space at
  its two ends is dropped.
- Each key that a fragment gives different values gets one warning, even if a later fragment
  overrides it. It names the first line whose value differs from the fragment's last, and then the
  last line that sets the key.
- A broken link gets a warning if it has an accepted name and no namesake in a higher folder. A loop
  counts as broken, and a link to /dev/null doesn't.
- A hidden fragment that has a setting gets a warning if the highest namesake sets nothing, as a file
  of comments, a folder, a pipe or a broken link does. A link to /dev/null or an unreadable namesake
  causes none. A hidden fragment that's itself unreadable may have a setting, so it gets one.
- Warnings about loaded fragments come first, in load order, and the others follow in the order of
  Skipped. One fragment's go: hidden, backup, numbers, ignored line, NUL, CR, and then its repeated
  keys, by the first line that each names.

**Suggested renames**
- A neglected fix is any fragment but a log with a value that isn't final. Without `--all`, that
  leaves out:
  - backups
  - files with an ignored name that have a NUL byte or more senseless lines than settings, or whose
    name ends in `.disabled`, or in `.off` and any digits (in lower case)
  - fragments that load from the first folder, if a different folder is given too, even a missing one
  - fragments that load and lose only to higher folders, going by where the final values come from
  - fragments that a link to /dev/null disables, and those in the first folder that a namesake hides
- A rename stays in its folder, and sorts after the fragments that win over it. Its name isn't used
  in any folder, pointed to by a link there, or given in another suggestion.
- None is suggested for a fragment that a link in these folders depends on. The rest of a chain that
  enters a folder that's denied can't be seen.
- Each is worked out as if it were the only one, so survey again after making one.

**Plans**
- A PATH names the entry itself, and not what it links to. It may end in a slash only if it's a
  folder. Two spellings of one entry count as giving it twice, and so does giving it to both options.
- A name is taken if it's used in any folder, pointed to by a link there, or given earlier in the
  plan. That goes for retiring too, so two namesakes become `.off` and `.off2`.
- Rank goes by the present names, and so does what looks like a backup.
- A link that loops depends on itself.
- A folder isn't retired if the way from a link, or to a surveyed folder, goes through it. Nor does
  it get a name that such a way goes through. The way to a relative path includes the real folders
  from the root down to where its leading `.` and `..` lead. If that real path can't be found, no
  folder is retired.
- `ln -s` follows only a rename that would let a namesake load, so not one that uncovers a broken
  link, a folder or another link to /dev/null. It doesn't excuse an unreadable namesake, which the
  loader could open between the two commands.
- A refusal gives only the first reason that's found.

**Chosen settings**
- A KEY is compared byte by byte with a setting's whole name, heading included. Nothing is trimmed
  from it, so `--key gnss.` doesn't choose `gnss.mask`.
- Suggestions are worked out for all settings, and then some are left out. One that's left out still
  holds its new name, and its fragment still gets the warnings about its text.
- A fragment whose chosen values are all final gets no suggestion, even if its rename would change a
  chosen setting by letting a namesake load.

**Output**
- Paths and keys are spelled as bash reads them, with every byte beyond ASCII escaped. A value is
  only quoted if it's empty, is unsafe to print or starts like a quoted one.
