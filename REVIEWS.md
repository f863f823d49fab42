# Reviews

## 2027-01-09, at 10821a6
**No bug found.**

### What I tried
- **Odd text.** About 7,000 random fleets, each over two to five nights, against a plain model of
  all seven commands. Names and values had raw bytes, leading dashes, and text that looks like a
  header, an option or a diff's line. Machines left and came back, and `--ignore` was given in every
  position. A separate count of the fewest overrides agreed with `tree`'s, on a sample of settings.
- **Large fleets.** 137 of up to 60,000 machines made the same archive in another order, on fewer
  cores, from a pipe and by `apply`. A planted mistake was reported at its line, also where the
  file's parts meet. slow/nightly.py passes, and 1,000 change files apply in 0.1 s.
- **Awkward shapes.** 14 fleets, with a million empty machines, millions of names, 150 MB values or
  no structure at all. Each came back exactly, and no command took over 14 s.
- **Damage.** 41,000 runs on archives of both formats and a change file, cut short or with bytes
  changed. Each was refused, apart from some `get`s that still gave the right answer.
- **Files.** Links, pipes, closed and full outputs, one command piped into the next, an input named
  as the output, a pipe that stalls for two minutes, signals, `kill -9`, two `pack`s to one archive,
  and reading an archive as it's replaced or overwritten. Nothing was lost or wrong.

### For the owner to decide
These do what README.md or NOTES.md says, but could hurt a user. I saw each, and the worst is first.

1. **A snapshot that's cut just after a line feed replaces a whole archive.** With an archive of
   machines `a` and `b`, `printf '[a]\npw=new\n' | fleettree pack - -o latest.tree` exits with 0,
   and `b` is gone. A file whose writer has paused is packed as far as it goes, too. Only the
   routine's `collect > fleet.txt &&` guards against this. Should a snapshot have to mark its end?
2. **A value with several lines can move settings to a machine that doesn't exist.** If a collector
   doesn't escape a `motd` of `hi`, `[section]` and `k=v`, then `pack` succeeds, and the machine's
   later settings go to one named `section`. Is it enough to leave that to the collector?
3. **An ignored secret is in the change file, where `show` doesn't reveal it.** After
   `diff OLD NEW --ignore pw -o night`, `show night` prints nothing, but `grep -a pw= night` prints
   both passwords. Someone who checks a file with `show` before sharing it would miss them.
4. **One lost change file cuts off every later night.** Without the sixth of 1,000, `apply` refuses
   the seventh. README.md advises keeping a whole archive now and then, but its routine doesn't.
5. **The nightly routine stops sharing `latest.tree`.** After `chgrp ops` and `chmod 640`, the next
   `mv tonight.tree latest.tree` leaves it at 0600, in its owner's group. README.md says that a
   replaced archive stays shared, which is only so if `fleettree` itself replaces it.
6. **Large machines make `diff` need a lot of memory.** Two 4 MB archives, of 600 machines with 4 MB
   of settings each, took 2 GB on four cores. By README.md, that grows with the number of cores.
