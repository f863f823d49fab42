# Notes

## Open questions about the spec
None.

## Rules that must always hold
1. Every machine gets back exactly its own settings.
2. A setting that's absent never comes back as empty, nor an empty one as absent.
3. For the tree that was chosen, no setting could be stored with fewer overrides.
4. Every group has an override of its own.
5. Restoring one machine takes a short walk from the root, and reads only the blocks that it needs.
   In a small archive whose kinds share few values, that can be most of the file.
6. A damaged archive or change file is reported. It never restores wrong settings, or crashes the
   program.
7. A command that fails creates no archive or change file, and leaves the file that it would
   replace, and those that it reads, as they were. It must fail on a snapshot that ends inside a
   line or has no machines, and on a change file that's damaged or made from other settings. The one
   failure that may leave the whole new file in place is a disk's on the last sync, which exits
   with 2.
8. An archive that an earlier release wrote still opens, even if it has no machines.
9. Nobody but its owner can read a new archive or change file, even as it's written, until the owner
   shares it.
10. Applying the changes from OLD to NEW onto OLD gives every machine exactly its settings in NEW,
    including those that `diff` was told to ignore.
11. `diff` shows every difference, once, and nothing else, but never a change to an ignored setting.
    `show` prints just what the `diff` that saved the change file would have printed.
12. In the text that a command prints, no name or value can move a terminal's cursor back, or erase
    what's there.
13. `-o /dev/stdout` writes a file, and not text. It gets just the archive's or the change file's
    exact bytes, even on a terminal: there's no summary, nothing is escaped, and the ignored changes
    are there too.

## Other rules
- The order of a machine's settings isn't kept. So a name that one machine lists twice is refused,
  since only the order could say which value counts.
- A value that has several lines has to be escaped by whatever takes the snapshot.
- A value that only one machine has needs no dictionary number. It's stored with that machine.
- The tree may differ between releases.
- Above the root, every setting is absent. So the root's defaults count as overrides, and a root
  that has none is removed like any other group, which leaves several trees side by side.
- Where a value could be set in a group or below it at the same cost, it's set below.
- The same machines and settings make the same archive, whatever their order in the snapshot, and
  on any number of cores.
- A snapshot may have empty lines, and machines with no settings.
- Names can't be empty. A machine's can't contain `=`, and a setting's can't start with `[`, so that
  no line can be read both ways. Two machines can't have the same name.
- A carriage return is part of a value. After a `]` it's a mistake, so a snapshot with Windows line
  endings is refused, as is one that starts with a byte-order mark.
- A snapshot is refused if it has over 2^30 machines, or over 2^30 different `name=value` lines,
  since their numbers are 32 bits wide. The second is reported at the snapshot's last line.
- If a snapshot has several mistakes, the first is the one that's reported. A last line that has no
  line feed is reported as cut short, whatever else is wrong with it.
- `pack` won't save over its snapshot even if that's on standard input.
- A snapshot file whose size or time changes as it's read is refused, with exit code 2, whatever
  mistakes it has. That misses a writer that's paused or inside one long write, and standard input
  that's a pipe, is partly read or is open for writing.
- If `pack` or `apply` has saved the archive and can't print its summary, it warns, and exits
  with 0.
- If a command finds a mistake in what it's about to save, it exits with 101, and saves nothing.
- `unpack` and `tree` check the whole archive before they print anything.
- If the reader of their output stops early, `get`, `unpack`, `diff` and `show` exit with 2, and
  `tree` with 141.
- `get` needs an archive in a file, and not a pipe.
- A machine that's renamed is shown as one that was removed and one that was added.
- `apply` reads each change file once, and all of them before it refuses any for what it holds. So
  one that's damaged or can't be read is reported ahead of an earlier one that doesn't fit. If
  several were forged to have the right checksums, which is named may depend on their sizes.
- Only `apply`'s last result needs a machine. OLD, or a night on the way, may have none.
- `diff` and `apply` take an archive as damaged if its names are out of order, or if it has a name
  or a value that no snapshot could have, even if its checksums are right.
- `--ignore` takes the next argument as its NAME, even if that starts with `-`. A NAME that no
  snapshot could have, such as `[web-1]`, matches nothing.
