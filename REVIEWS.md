# Reviews

## 2027-01-09, at 197d58c
**One bug, which costs space.** No settings were lost or wrong. This looked where the review below
didn't, and that one's six questions are still open.

### Bug: a large fleet's identical machines aren't grouped, if kinds differ in what they lack
**Input.** 100,000 machines of 40 kinds. Each kind lacks 25 of the same 1,000 settings.

    python3 -c '
    kinds = ["".join(f"pkg{s}=1\n" for s in range(1000) if s // 25 != k) for k in range(40)]
    for m in range(100_000): print(f"[m{m}]\n{kinds[m % 40]}", end="")
    ' | fleettree pack - -o fleet.tree

**The right answer** is about 2,000 overrides: a root that sets 1,000, and a group for each kind
that removes 25. SPEC.md says that similar machines are clustered, and README.md that a planted
hierarchy is found. A heuristic may miss the best tree, but this one is a thousand times worse, on
machines that are exact copies. The first release (d4f8fcc) finds the right one.

**What it did.** It exits with 0, and `tree` shows 92,240 machines that each repeat their kind's 25
removals. One machine more is enough to bring this on:

| Machines | Overrides | Bytes | First release's overrides | Its bytes |
|-|-|-|-|-|
| 83,886 | 2,000 | 417,978 | 2,000 | 402,203 |
| 83,887 | 1,990,450 | 3,440,606 | 2,000 | 402,206 |
| 100,000 | 2,310,300 | 4,005,143 | 2,000 | 477,407 |

If a kind has `=0` for its 25 settings, instead of lacking them, there are 2,000. Less tidy fleets
of 100,000 suffer too, so try these after a fix:
- Each machine has a host name, one of 6 sites with 50 settings, and one of 300 images that lacks a
  random 5% of 900 packages: 1,997,046 overrides, against the first release's 177,359.
- Each has the first n of 2,000 patches, for a random n: 145,761, against 7,478.
- Machine m has `rack={m // 40}` and the 30 settings of role `m % 8`, and every 5,003rd also has the
  same 50,000 users: 970,444, against 70,462.

### What I tried
- **Earlier releases.** 1,405 random fleets of three nights, packed by today's program and by one of
  three earlier releases, and then mixed in `get`, `unpack`, `diff`, `show` and `apply`, against a
  plain model. Their sizes were at the edges of blocks and bit widths, and they ran with
  `STET_CORES` from 1 to 256. `pack`'s summary agreed with `tree`.
- **How good the tree is.** About twenty fleets of up to 100,000 machines with a known structure,
  against the first release. That found the bug. Nine were also read and applied from format 1.
- **Long and large.** Two runs of 365 nights on 100,000 machines, a 4.8 GB archive and a 2.4 GB
  change file. Each came back exactly, and no `pack` or `apply` that I timed took over 15 s.
- **Names.** About 40 odd file names in each position, odd ways to write options, and 1,600 odd
  characters as machines and as ignored names.
- **Surroundings.** Limits on file size, open files, stack and memory, sockets and non-blocking
  pipes, odd umasks, and valgrind's processor. Each gave the right answer or an error.

### For the owner to decide
1. **`apply`'s memory grows with every night, and fast if a setting is noisy.** With one `uptime`
   that changes on all 100,000 machines, a year took 5.9 GB, and ran out under a 4 GB limit. With
   12 such settings, 30 nights took 4 GB, where README.md's quiet month takes 250 MB. `--ignore`
   hides the cause: `show` prints nothing, though each change file is four times the size of a whole
   archive. Should README.md say when to keep whole archives instead?
2. **A value can erase lines of a diff on a terminal.** `diff` prints control bytes as they are. A
   machine that changes `admin`, and sets `motd` to the bytes `ESC[3A ESC[G ESC[J` with no spaces,
   tells the terminal to wipe both changes. Should they be escaped on a terminal?
3. **The nightly routine leaves every password readable.** Under umask 022, `collect > fleet.txt`
   makes a 0644 file, which stays beside the 0600 archives. Should it start with `umask 077`?
4. **`get` can read nearly the whole archive,** which NOTES.md's rule 5 says it doesn't. With 250
   kinds of 400 machines, and 1,000 values of 32 bytes for each kind, it read 8.3 of 9.3 MB to print
   38 KB. That took only 3 ms from the system's cache, so I don't count it as a bug.

## 2027-01-09, at 10821a6
**No bug found.**

### What I tried
- **Odd text.** About 7,000 random fleets, each over two to five nights, against a plain model of
  all seven commands. Names and values had raw bytes, leading dashes, and text that looks like a
  header, an option or a diff's line. Machines left and came back, and `--ignore` was given in every
  position. A separate count of the fewest overrides agreed with `tree`'s, on a sample of settings.
- **Large fleets.** 137 of up to 60,000 machines made the same archive in another order, on fewer
  cores, from a pipe and by `apply`. A planted mistake was reported at its line, also where the
  file's parts meet. slow/nightly.py passes, and 1,000 change files apply in 0.1 s.
- **Awkward shapes.** 14 fleets, with a million empty machines, millions of names, 150 MB values or
  no structure at all. Each came back exactly, and no command took over 14 s.
- **Damage.** 41,000 runs on archives of both formats and a change file, cut short or with bytes
  changed. Each was refused, apart from some `get`s that still gave the right answer.
- **Files.** Links, pipes, closed and full outputs, one command piped into the next, an input named
  as the output, a pipe that stalls for two minutes, signals, `kill -9`, two `pack`s to one archive,
  and reading an archive as it's replaced or overwritten. Nothing was lost or wrong.

### For the owner to decide
These do what README.md or NOTES.md says, but could hurt a user. I saw each, and the worst is first.

1. **A snapshot that's cut just after a line feed replaces a whole archive.** With an archive of
   machines `a` and `b`, `printf '[a]\npw=new\n' | fleettree pack - -o latest.tree` exits with 0,
   and `b` is gone. A file whose writer has paused is packed as far as it goes, too. Only the
   routine's `collect > fleet.txt &&` guards against this. Should a snapshot have to mark its end?
2. **A value with several lines can move settings to a machine that doesn't exist.** If a collector
   doesn't escape a `motd` of `hi`, `[section]` and `k=v`, then `pack` succeeds, and the machine's
   later settings go to one named `section`. Is it enough to leave that to the collector?
3. **An ignored secret is in the change file, where `show` doesn't reveal it.** After
   `diff OLD NEW --ignore pw -o night`, `show night` prints nothing, but `grep -a pw= night` prints
   both passwords. Someone who checks a file with `show` before sharing it would miss them.
4. **One lost change file cuts off every later night.** Without the sixth of 1,000, `apply` refuses
   the seventh. README.md advises keeping a whole archive now and then, but its routine doesn't.
5. **The nightly routine stops sharing `latest.tree`.** After `chgrp ops` and `chmod 640`, the next
   `mv tonight.tree latest.tree` leaves it at 0600, in its owner's group. README.md says that a
   replaced archive stays shared, which is only so if `fleettree` itself replaces it.
6. **Large machines make `diff` need a lot of memory.** Two 4 MB archives, of 600 machines with 4 MB
   of settings each, took 2 GB on four cores. By README.md, that grows with the number of cores.
