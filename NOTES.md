# Notes

## Rules that must always hold
1. Every fragment is reported once, as loaded or with the true reason that it's skipped.
2. Fragments load in the byte order of their names, even when the numbers look out of order.
3. Each final setting is the one from the last loaded fragment that sets it. Every chosen one is
   shown, with the same value and source as without `--key`.
4. A suggested rename, or a plan that's run in order, overwrites nothing and changes exactly the
   settings that it lists. A suggested rename makes its fix take effect, and hides no other fragment.
5. After a plan, just the ranked fragments load, each key has the value of the one that decides it,
   and a plain `--plan` has no commands.
6. No plan moves a surveyed folder, wherever it's run from.
7. Trouble in a fragment's text, such as a key with two different values, gets a warning if the
   fragment loads, or if the same report would make it load. The lines and values named are true.
8. A readable namesake that sets nothing never hides settings without a warning, unless it links to
   /dev/null.
9. What couldn't be read is never passed off as empty.
10. The survey changes nothing on the disk.

## Other rules that a user would notice
**Folders**
- A missing folder counts as empty, and the report says so. It's an error if all are missing.
- A folder that's given twice, even through a link, counts once, at its higher priority. A missing
  one counts each time, so the first folder of `gone factory gone` is `gone`.
- A link is marked unreadable if even the real path of something on its way is too long for Linux.
- Pipes, sockets and devices are never opened, and are reported as skipped.

**Logs**
- A link to a file can be taken for a log too. `.log` counts only in lower case.
- A log's row in Skipped ends with `; it looks like a log or other data`, even if `--fix` names it. If
  it can't be opened, the row first says that it's unreadable.
- The closing hint doesn't count a log.

**The text of a fragment**
- `mask` under `[gnss]` is the same setting as `gnss.mask` under no heading. Case matters.
- Spaces around keys and values, CR before LF, and a UTF-8 byte order mark are dropped. Quotes,
  backslashes and a `#` after a value are part of the value.
- A line that starts with `[` is a heading only if it ends at the `]` that closes that bracket,
  counting brackets in pairs. So `[port[0]]` is one, and `[gnss] offset = [1, 2]` makes no sense.
- A line that makes no sense is ignored, and the text ends at a NUL byte.
- A fragment is "overridden" only where the final value differs from its own.

**Warnings**
- A name looks like a backup if it ends in a word such as bak, old, orig or copy (before any numbers
  and the ending), has such a word as one of its extensions, has `~`, `(2)`, `.save` or `.dpkg-` in
  it, or starts with `#`, "Copy of" or such a word and a number. Under `--ending=`, a name's own
  extension counts as its ending.
- So does another fragment's name with such a word in front, or with a date added anywhere. Any eight
  or more digits count as a date, with or without separators.
- Two neighbors in the load order get a warning if the first starts with the greater number.
- Four warnings are about a fragment's text: an ignored line, a NUL, a CR and a repeated key. Only
  the fragments of rule 7 get them. They give its present path, and don't look past a NUL.
- The CR warning is for the first line, even a comment, that has a CR left once the white space at
  its two ends is dropped.
- Each key that a fragment gives different values gets one warning, even if a later fragment
  overrides it. It names the first line whose value differs from the fragment's last, and then the
  last line that sets the key.
- A broken link gets a warning if it has an accepted name and no namesake in a higher folder. A loop
  counts as broken, and a link to /dev/null doesn't.
- The warning of rule 8 goes by the highest namesake. A file of comments, a folder, a pipe and a
  broken link all set nothing, and an unreadable namesake causes no warning. A hidden fragment that's
  itself unreadable may have a setting, so it gets the warning.
- Warnings about loaded fragments come first, in load order, and the others follow in the order of
  Skipped. One fragment's go: hidden, backup, numbers, ignored line, NUL, CR, and then its repeated
  keys, by the first line that each names.

**Suggested renames**
- Of the things that need `--all`:
  - Prose, binary data and what was switched off are files with an ignored name. Prose has more
    ignored lines than settings, and binary data has a NUL byte. A name that's switched off ends in
    `.disabled`, or in `.off` and any digits, in lower case.
  - The first folder is the first of several if a different one is given too, even a missing one.
  - A fragment was replaced from a higher folder if a link to /dev/null disables it, if it's in the
    first folder and a namesake hides it, or if it loads and the final values that it loses to all
    come from higher folders.
- A rename stays in its folder, and sorts after the fragments that win over it. Its name isn't used
  in any folder, pointed to by a link there, or given in another suggestion.
- None is suggested if its outcome depends on an unreadable fragment, or if a link in these folders
  depends on the fragment. The rest of a chain that enters a folder that's denied can't be seen.

**Plans**
- A PATH names the entry itself, and not what it links to. It may end in a slash only if it's a
  folder. Two spellings of one entry count as giving it twice, and so does giving it to both options.
- A name is taken just as for a suggestion, or if it's given earlier in the plan. That goes for
  retiring too, so two namesakes become `.off` and `.off2`.
- Rank goes by the present names, and so does what looks like a backup.
- A link that loops depends on itself.
- A link or a surveyed folder depends on each folder that the way to it goes through, and a retired
  folder gets no name that such a way goes through. The way to a relative path includes the real
  folders from the root down to where its leading `.` and `..` lead. If that real path can't be
  found, no folder is retired.
- No `ln -s` follows a rename that only uncovers a broken link, a folder or another link to
  /dev/null. Nor does one excuse an unreadable namesake, which the loader could open between the two
  commands.
- A refusal gives only the first reason that's found.

**Chosen settings**
- A KEY is compared byte by byte with a setting's whole name, heading included. Nothing is trimmed
  from it, so `--key gnss.` doesn't choose `gnss.mask`.
- A suggestion that `--key` leaves out still holds its new name, so no other gets it.
- A fragment whose chosen values are all final gets no suggestion, even if its rename would change a
  chosen setting by letting a namesake load.

**Output**
- Paths and keys are spelled as bash reads them, with every byte beyond ASCII escaped. A value is
  only quoted if it's empty, is unsafe to print or starts like a quoted one.
