# fleettree
Compresses the settings of a fleet of machines. It clusters similar machines into a tree, puts each
value as high in that tree as pays, and stores each machine as a leaf with a few overrides. It also
shows what changed between two archives, and can keep a night as just its changes.

## Using it
Build it with `stet release -o out/fleettree`. A snapshot has a `[machine]` line for each machine,
and then its `name=value` lines:

    cat > fleet.txt <<END
    [web-1]
    os=linux
    role=web
    motd=
    [web-2]
    os=linux
    role=web
    [db-1]
    os=linux
    role=db
    port=5432
    [db-2]
    os=linux
    role=db
    port=5432
    END
    out/fleettree pack fleet.txt -o fleet.tree    # or - for standard input
    out/fleettree get fleet.tree web-1            # one machine's settings
    out/fleettree unpack fleet.tree               # the whole snapshot
    out/fleettree tree fleet.tree                 # the groups and their overrides

The last prints this, in which `+` sets a value. A removed setting would be shown as `- name`.

    group 1
      + os=linux
      group 2
        + port=5432
        + role=db
        [db-1]
        [db-2]
      group 3
        + role=web
        [web-1]
          + motd=
        [web-2]

A setting's name ends at the first `=`. Nothing is trimmed, there are no comments or escapes, and
any byte but a line feed may be in a value. `motd=` is empty, which isn't the same as having no such
line. Machines and settings come back sorted by name.

It exits with 1 for a mistake in a snapshot, a file that's damaged or of the wrong kind, or a change
file that doesn't fit. It exits with 2 for a wrong command line or a file that can't be read or
written, and with 3 if `get` finds no such machine.

### On a terminal
A name or a value could hold codes that erase what's on your screen. So if standard output is a
terminal, `get`, `unpack`, `tree`, `diff` and `show` print these bytes as `\x` and two hex digits,
as in `+ motd=\x1b[3A\x1b[G\x1b[J`:

- each byte of a control character, which is U+0000 to U+001F except tab, and U+007F to U+009F
- each byte that isn't part of valid UTF-8

All else stays as it is, including backslashes, so `\x1b` may also be just those four characters.
**Output to a pipe or a file keeps the exact bytes,** even if it ends up on a terminal, as after
`| cat` or `| tee`. So does `-o /dev/stdout`, even on a terminal.

### Seeing what changed
`fleettree diff OLD NEW` prints how two archives' settings differ, whatever their trees or formats.
It exits with 0 either way, and prints nothing if they're the same.

    removed 1
    [old-1]
    added 1
    [web-3]
    changed 2
    - ssl=1.0
    + ssl=1.1
    + tls=on
    [db-1]
    [web-1]

A `-` line has a setting's old value and a `+` line its new one, and an absent side has no line.
Changes that happened on exactly the same machines share a block. Blocks with more machines come
first, and a tie goes to the earlier name where their machines first differ.

### Ignoring noisy settings
`fleettree diff OLD NEW --ignore boot_time` compares as if no machine had a setting of that name.
Repeat the option for each name. A name is matched whole, byte for byte, so that one doesn't cover
`boot_time.source`. One that's empty or has a `=` is a wrong command line. Removed and added
machines are still listed.

With `-o`, the change file remembers the names, and `show` leaves them out too. **The ignored
changes are still in the file,** so that `apply` restores the whole night. Ignoring a setting
doesn't make the file smaller, or keep a secret out of it.

### The nightly routine
Keep the first night's archive, the latest one, and a change file for each night between. To start:

    mkdir changes
    install -m 600 /dev/null fleet.txt &&
      collect > fleet.txt &&
      fleettree pack fleet.txt -o first.tree &&
      cp -p first.tree latest.tree

Then each night:

    night=changes/$(date -u +%FT%H%M%S)
    install -m 600 /dev/null fleet.txt &&
      collect > fleet.txt &&
      cp -p latest.tree tonight.tree &&
      fleettree pack fleet.txt -o tonight.tree &&
      fleettree diff latest.tree tonight.tree --ignore boot_time -o "$night" &&
      mv tonight.tree latest.tree &&
      fleettree show "$night"

The snapshot has every password, so `install` first replaces any old one with an empty file that
only you can read. `cp -p` gives `tonight.tree` the group and mode of `latest.tree`, which `pack`
keeps, so an archive that you've shared stays shared.

`diff -o` saves a change file even if nothing changed, and `show` prints it as `diff` would have,
without either archive. The time is in the name so that a second run on one day doesn't replace the
first one's file.

**A noisy night's change file can be larger than a whole archive.** It spells out every old and new
value, ignored or not. With one `uptime` that changes on all of 100,000 machines, it takes 5 MB,
where the archive may take 1 MB. For such a fleet, it can be cheaper to keep each night's archive.

### Restoring a past night
Give `apply` the first archive, and every change file up to that night, in order:

    fleettree apply first.tree changes/2027-01-0[1-7]T* -o jan-7.tree
    fleettree get jan-7.tree web-1

That saves the very archive that `pack` would make of the night's snapshot, and prints its summary.

A change file fits only the machines and settings that it was made from. If you skip or repeat a
night, `apply` names the first file that doesn't fit, and saves nothing. If the routine was stopped
just before its `mv`, the next night's file has those changes too, so leave the stopped night's out.

**A lost or damaged change file cuts off every night after it,** up to the next whole archive. So
keep a whole one now and then, such as each month's first, and apply from there.

### If the collector dies
Every line must end with a line feed. `pack` refuses a snapshot that ends inside a line, or that has
no machines, with exit code 1, and saves nothing.

**A snapshot that's cut just after a line feed can't be told from a whole one.** `pack` saves it,
without the settings and machines that never arrived. So don't pipe a collector into `pack`. Collect
into a file, and pack only if the collector succeeded:

    install -m 600 /dev/null fleet.txt &&
      collect > fleet.txt &&
      out/fleettree pack fleet.txt -o fleet.tree

### Sharing an archive
Settings hold passwords and keys, and an archive isn't encrypted. So a new one has mode 0600,
however open the umask is. To let a group read it:

    chgrp ops fleet.tree && chmod 640 fleet.tree

An archive that's replaced keeps its permissions, so it stays shared. That goes for one that an
earlier release left open to everyone too, until you run `chmod 600` on it. With `-o /dev/stdout`,
the permissions are up to whatever takes the output. A disk that has no modes, such as FAT, can't
keep an archive private.

All that goes for what `apply` and `diff -o` save too. A change file has old and new values in plain
text. Neither command saves over a file that it reads.

## Size and speed
slow/nightly.py generates a fleet of 100,000 machines with about 1,000 settings each, and times it.
These are on four cores, with the files in the system's cache:

| | Now | First release |
|-|-|-|
| Snapshot | 2.6 GB | |
| Archive | 26 MB, with 2.8 million overrides | 36 MB, with 6.2 million |
| `pack` | 0.9 s, and 150 MB of memory | 6.3 s, and 1,660 MB |
| `unpack`, to /dev/null | 0.15 s, and 64 MB | 1.05 s, and 270 MB |
| `unpack`, to a pipe | 1.2 s | 2.4 s |
| `get` | 0.72 ms, and 2.6 MB | 5.7 ms, and 5.2 MB |

Most of a `get` is starting the process. `pack` takes about twice as long if each machine lists its
settings in a different order, and nearly three times as long from a pipe, which one core reads.

Ten million values that nobody shares take 1.7 s and 420 MB to pack. Millions of values that a few
machines share take about as long as they did in the first release. A few machines with half a
million settings each take about a tenth longer than they did then, and half as much memory again.

`unpack` holds up to four batches of 32 machines for each core, so very large machines cost memory.
With 4 MB of settings each, it takes 1.3 GB.

These are for two nights of slow/nightly.py's fleet:

| | 3,000 machines change | 12 settings are rolled out | All get 12 new values of their own |
|-|-|-|-|
| `diff` | 0.5 s, and 140 MB | 1.2 s, and 150 MB | 2.0 s, and 430 MB |
| `diff -o` | 2.4 s, and 140 MB | 3.2 s, and 150 MB | 4.0 s, and 460 MB |
| `apply` | 2.0 s, and 180 MB | 2.8 s, and 180 MB | 3.0 s, and 340 MB |

slow/month.sh applies thirty nights to a fleet of the same size, in 2.4 s and 250 MB. Much of the
time of `diff -o` and `apply` goes to SHA-256, so they're slower on a processor that has no
instructions for it. `diff` holds 128 machines for each core, so very large machines cost memory
here too. A change file is the printed text, an archive of the added machines, and under 200 bytes.

`apply` replays about 500 MB's worth of nights at a time, and packs the result before it goes on, so
more nights need no more memory. If one setting changes on all 100,000 machines every night, a year
takes 550 MB. With 12 such settings, thirty nights take 720 MB. Those take 10 s and 6 s if each
machine has 20 other settings, and 28 s and 16 s if it has 1,000.

`--ignore` adds next to nothing on an ordinary night, and about 0.1 s to `diff` or `show` if all get
12 new values of their own. Its change file is the usual one, plus the names.

`pack` writes format 2, which the first release can't read. Format 1 still opens, but more slowly.
A release from before `--ignore` takes a change file that was made with it as damaged.

## How it works
- src/reading.stet and src/scanner.stet read the text on all cores, and src/merging.stet puts the
  results together. A machine's shared lines are a set of bits, and its own values are kept as text.
- src/cluster.stet chooses the tree. That's a heuristic, so a better tree may exist. It compares
  machines by their values (src/traits.stet), as the first release did, and finds the same tree. A
  large fleet takes a shortcut. If many of its machines are identical, those are merged first
  (src/twins.stet). Otherwise, if its lines come in packs, such as a role's, it's compared by those,
  and by where each machine strays from them (src/factors.stet).
- src/parsimony.stet places the overrides, and src/family.stet drops the groups that got none.
- src/layout.stet and src/blockfile.stet describe the file. It's in small blocks with their own
  checksums, and `get` (src/lookup.stet) reads only those that it needs.
- src/comparing.stet compares two archives a few machines at a time, as the text that `unpack` would
  print (src/listing.stet). src/ignoring.stet takes the ignored settings out of the finished diff,
  for both `diff` and `show`.
- A change file (src/change_file.stet) has a *fingerprint* of the settings before and after, which
  is a sum of each machine's SHA-256. `apply` replays the diff's text (src/replay.stet), a batch of
  files at a time (src/chain.stet), and hands the machines to `pack`'s own reader.
- src/format.stet, src/meaning.stet and src/fitch.stet never run. They say, for the claims, where
  each thing is in an archive, what settings that gives a machine, and what the fewest overrides
  are.

## What's proved, checked and tested
That every machine gets back its own settings rests on three steps. Reading the snapshot is tested,
and loosely checked on every run. The archive is checked in full against what was read, before it's
saved. And `get` and `unpack` are proved to find the settings that the archive holds.

An archive *gives* a machine the value that's set nearest to it in the tree, starting with the
machine itself. If that's a removal, or there's none, the setting is absent and has no line. An
empty value has a line. This is about format 2, except where format 1 is named.

### Proved
For every command, three things are only tested: reading the command line, choosing the exit code
for a failure, and that sound input isn't refused.

- **`get`** prints just the settings that the archive gives the named machine, if it succeeds and
  the file doesn't change as it's read. They're escaped only on a terminal. Its search never
  overlooks a machine in an archive that `pack` saved.
- **Terminals.** If standard output is one, all that's printed there is valid UTF-8, with no control
  characters but tabs and line feeds. That leaves out `-o /dev/stdout`, the help and error messages.
  Escaping leaves text alone if it has no such bytes. How it spells the rest is only tested.
- **`unpack`** works out just the machines' names and the settings that the archive gives them, 32
  machines at a time. That it prints each of those batches once, in order, is only tested.
- **Fewest overrides.** Given the chosen tree and each machine's value of a setting, the overrides
  give every machine that value, and no fewer could. A value that only one machine has counts as
  one override. Finding the machines' values is only tested, and so is that dropping the empty
  groups and writing the file add no overrides.
- **Groups and depth.** In the tree that's built, every group has an override of its own. In a fleet
  of up to 100,000, no machine has over 56 groups above it, and a fleet that's a fifth larger adds
  about one. That the file has this same tree is only tested.
- **No crash in decoding a file.** Whatever bytes a file has, these steps can't panic: decoding an
  archive of either format, looking up a machine in it, making `unpack`'s text, and decoding and
  parsing a change file. They could still run out of memory. The other steps are only tested,
  including reading a snapshot, printing `tree`'s outline, converting format 1, comparing archives,
  hiding ignored settings and replaying changes.
- **Success means saved.** `pack`, `apply` and `diff -o` only succeed if they've saved their file,
  and never fail after that, even if a summary can't be printed. But a save that fails on a failing
  disk may still have replaced the file.
- **No empty archive.** If no machines were read from the snapshot, or none are left after
  `apply`'s changes, nothing is saved.
- **`diff`'s comparisons.** It tells correctly which machines were removed, which were added and
  which are in both archives, and takes each once. Given one machine's sorted settings on two
  nights, it finds every difference, once, and nothing else, with absent and empty kept apart.
  Making those changes to the earlier settings gives exactly the later ones. Splitting a machine's
  text into settings, gathering the changes into blocks and printing those are only tested.
- **`--ignore`'s filter.** Given a diff's blocks, it drops just the changes to ignored settings, and
  any block that this leaves with no changes. Every other change stays, on the same machines, as
  does every removed and added machine, all in the same order. With no names to ignore, the text
  isn't touched. Reading the blocks from the diff's text, and that `diff` and `show` print what the
  filter leaves, are only tested.
- **`apply` checks its change files before it saves.** Each one that it read had the right checksum.
  The first was made from settings with the archive's fingerprint, and each later one from the
  fingerprint that the one before it ends with. It's only tested that these are the files that were
  named, that damage changes the checksum, and that different settings have different fingerprints.
- **`get` on format 1.** Of the overrides that it reads on the way from a machine to the root, the
  nearest decides each setting. Finding that way, and the values themselves, is only tested.

### Checked on every `pack` and `apply`
If either check fails, the command panics and saves nothing. That they pass is only tested. For
`apply`, the snapshot is the text that its changes lead to.
- **The archive against what was read.** It's proved that the only file these commands save is an
  archive that passed this check. It's also proved what passing means: the archive has just the
  machines that were read, and gives each just its settings, with absent and empty ones kept apart.
- **What was read against the snapshot's bytes.** A checksum of each machine's lines is worked out
  from both (src/tally.stet). It's an 8-bit sum, so it can miss a slip, such as two bytes that
  change places. Nothing about it, or about reading a snapshot, is proved.

### Checked for every change file
- **Before it's saved,** `diff -o` applies it to OLD, and panics unless the result has NEW's
  fingerprint, which covers ignored settings too.
- **When it's applied,** the result has to have the fingerprint that the last file ends with, or
  `apply` reports damage and saves nothing.

Both checks are about the settings that the changes lead to. Neither looks at the old values that
`show` prints, and `diff` without `-o` has no such check.

### Only tested
- `diff` prints what a plain version of it does, and `show` the same. With `--ignore`, that's the
  plain diff of snapshots that lack those settings. `apply` saves the same bytes as `pack`, whatever
  was ignored. All three are also tried on 100,000 machines.
- `apply` needs under 1 GB for many nights in which all of 100,000 machines change, from files or
  pipes. How the nights are cut into batches doesn't change its result.
- Snapshots are read as a plain reader reads them, mistakes included, however they're divided among
  cores.
- A snapshot that ends inside a line is refused, wherever it's cut, from a file or a pipe.
- A snapshot file that changes as it's read is refused, within the limits that NOTES.md gives, and
  no command replaces a file that it's reading.
- A new archive or change file is private, and one that's replaced keeps its mode. An archive is
  also tested to be private as it's written.
- The nightly routine, run as it's shown, keeps the snapshot private and `latest.tree` as shared as
  it was.
- The tree that's left when the empty groups are gone has the fewest overrides. That's compared with
  a plain method on generated fleets, and for ten settings of a saved archive of 100,000 machines.
- The clustering finds a hierarchy that was planted, and `get` reads little.
- Fleets of up to 100,000 whose kinds differ in what they lack, in their patches or in a rare, huge
  pack get at most a tenth more overrides than the first release gave them, with drift or without.
- A few machines that are far larger than the rest don't make `pack` slow.
- A file or a pipe of the wrong kind is refused by its first eight bytes, whatever its size.
- A flipped bit or a file that's cut short is reported. `get` only notices damage in what it reads.
- Archives that earlier releases saved, in both formats, still open, as do change files
  (src/saved).
- After a crash, a power cut or a failing disk, the archive or change file is the old one or the new
  one.
