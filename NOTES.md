# Notes

## Open questions about the spec
- **Which loader is it?** The spec says "given the loader's rules" and doesn't give them. The user
  gives the folders, the endings and whether dotfiles load. The rest follows systemd's drop-in
  folders: one order by name across all the folders, and the last setting wins. A loader that goes
  folder by folder, or keeps the first setting, isn't covered.
- **What's in a fragment?** The spec doesn't say. It's taken to be `key = value` lines, with
  `[section]` headings and comments. A setting replaces an earlier one, and never adds to a list.

## Rules that must always hold
1. Every fragment is reported once, as loaded or with the true reason that it's skipped.
2. Fragments load in the byte order of their names, even when the numbers look out of order.
3. Each final setting is the one from the last loaded fragment that sets it.
4. A suggested name really makes the fix take effect, and overwrites or hides no other fragment.
5. A suggested rename lists every setting that it would change, and no other.
6. What couldn't be read is never passed off as empty.
7. The survey changes nothing on the disk.
