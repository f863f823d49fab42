# fleettree
fleettree stores the settings of a fleet of machines in one small archive, and gives any machine's
settings back exactly. It groups similar machines into a tree, keeps each shared value as high in
that tree as pays, and stores each machine as a few overrides. It can also show what changed between
two archives, and keep a night as just its changes.

## Packing a fleet, and getting a machine back
Build the program with `stet release -o out/fleettree`. It reads a *snapshot*, which has a
`[machine]` line for each machine, followed by that machine's `name=value` lines. These commands
write a small snapshot, pack it, and get one machine back:

```sh
cat > fleet.txt <<END
[web-1]
os=linux
role=web
motd=
[web-2]
os=linux
role=web
[db-1]
os=linux
role=db
port=5432
[db-2]
os=linux
role=db
port=5432
END
out/fleettree pack fleet.txt -o fleet.tree
out/fleettree get fleet.tree web-1
```

`pack` prints a summary of six lines, and `get` prints the machine's three settings:

```
machines   4
settings   11
groups     3
depth      2
overrides  5
bytes      212
motd=
os=linux
role=web
```

`out/fleettree unpack fleet.tree` prints the whole snapshot. `out/fleettree tree fleet.tree` prints
the groups and their overrides, where `+ name=value` sets a value and `- name` removes one.

A setting's name ends at the first `=`. Nothing is trimmed, there are no comments or escapes, and a
value may have any byte but a line feed. `motd=` is empty, which isn't the same as being absent.
Machines and settings come back sorted by name. Before you pack a real fleet, read
[Keeping snapshots and archives safe](#keeping-snapshots-and-archives-safe).

The exit code is 1 for a mistake in a snapshot, a file that's damaged or of the wrong kind, or a
change file that doesn't fit. It's 2 for a wrong command line or a file that can't be read or
written, and 3 if `get` finds no such machine.

## What's proved, and what's only tested
Three steps get a machine its own settings back. Reading the snapshot is tested, and loosely checked
on every run. The archive is checked in full against what was read, before it's saved. Finally,
`get` and `unpack` are proved to find the settings that the archive holds.

An archive *gives* a machine the value that's set nearest to it in the tree, starting with the
machine itself. If that's a removal, or there's none, the setting is absent. All of this is about
today's archives, except where the older format 1 is named.

### Proved
- **`get` prints just the settings that the archive gives the named machine,** if it succeeds and
  the file doesn't change as it's read. They're escaped only on a terminal. Its search never
  overlooks a machine in an archive that `pack` saved. In format 1, it's only proved that the
  nearest of the overrides that it reads decides each setting.
- **`unpack` works out just the machines' names and the settings that the archive gives them,** 32
  machines at a time. That it prints each of those batches once, in order, is only tested.
- **The overrides are the fewest possible for the chosen tree,** and give each machine its value. A
  value that only one machine has counts as one override. Finding the machines' values is only
  tested, and so is that dropping the empty groups and writing the file add no overrides.
- **Every group has an override of its own, and the tree is shallow.** In a fleet of up to 100,000,
  no machine has over 56 groups above it, and a fleet that's a fifth larger adds about one. That the
  file has this same tree is only tested.
- **`pack`, `apply` and `diff -o` only succeed if they've saved their file,** and never fail after
  that. But a save that fails on a failing disk may still have replaced the file. An archive with no
  machines is never saved.
- **No file can crash the steps that decode it,** though they could run out of memory. Those are
  decoding an archive of either format, looking up a machine, making `unpack`'s text, and decoding
  and parsing a change file. The rest are only tested, including reading a snapshot, printing
  `tree`'s outline, converting format 1, comparing archives, hiding ignored settings and replaying
  changes.
- **A terminal gets only valid UTF-8, with no control characters but tabs and line feeds.** That
  leaves out `-o /dev/stdout`, the help and error messages. Escaping leaves such text alone, and how
  it spells the rest is only tested.
- **`diff` tells correctly which machines were removed, added or kept,** and takes each once. Given
  one machine's sorted settings on two nights, it finds every difference, once, and nothing else,
  with absent and empty kept apart. Making those changes gives exactly the later settings. Splitting
  a machine's text into settings, gathering the changes into blocks and printing those are only
  tested.
- **`--ignore` drops just the changes to ignored settings,** and any block that this leaves with no
  changes. All else stays, in order, and with no names to ignore the text isn't touched. Reading the
  blocks from a diff's text, and printing what's left of them, are only tested.
- **`apply` checks its change files before it saves.** Each one that it read had the right checksum.
  The first was made from the archive's *fingerprint*, a hash of all its settings, and each later
  one from the fingerprint that the one before it ends with. It's only tested that these are the
  files that were named, that damage changes the checksum, and that different settings have
  different fingerprints.

### Checked on every run
If one of these checks fails, the command saves nothing. That they pass is only tested.
- **`pack` and `apply` check the archive against what they read.** It's proved that they only save
  an archive that passed, and that such an archive has just the machines that were read and gives
  each just its settings, with absent and empty ones kept apart.
- **They also check what they read against the snapshot's bytes,** which for `apply` is the text
  that its changes lead to. This uses an 8-bit sum for each machine, so it can miss a slip, such as
  two bytes that change places. Nothing about it is proved.
- **`diff -o` tries out its change file,** which has to lead to the later archive's fingerprint.
  `apply` reports damage unless its result has the fingerprint that its last file ends with. Neither
  check looks at the old values that `show` prints, and `diff` without `-o` has no such check.

### Only tested
- Each command reads its command line, chooses the right exit code, and accepts sound input.
- A snapshot is read as a plain reader reads it, mistakes included, on any number of cores. One that
  ends inside a line is refused. So is one that changes as it's read, within NOTES.md's limits.
- `diff` and `show` print what a plain model does, with or without `--ignore`, and `apply` saves the
  same bytes as `pack`. All three are also tried on 100,000 machines, where `apply` needs under 1 GB
  for many nights.
- The saved tree has the fewest overrides, by a plain count on generated fleets and on ten settings
  of 100,000 machines. The clustering finds a planted hierarchy, and stays within a tenth of known
  good counts on four shapes of large fleet. A few huge machines don't make `pack` slow.
- `get` reads little of a large archive, and only notices damage in what it reads. Otherwise, a
  flipped bit or a file that's cut short is reported. A file of the wrong kind is refused by its
  first eight bytes.
- No command replaces a file that it reads. After a crash, a power cut or a failing disk, the saved
  file is the old one or the new one.
- A new file is private, and one that's replaced keeps its mode. An archive is private even as it's
  written.
- Archives and change files from earlier releases still open.
- The example above runs as it's shown. So does the nightly routine, which keeps the snapshot
  private and `latest.tree` as shared as it was.

## Keeping a fleet's history
### Seeing what changed
`fleettree diff OLD NEW` prints how two archives' settings differ, whatever their trees or formats.
It exits with 0 either way, and prints nothing if they're the same.

    removed 1
    [old-1]
    added 1
    [web-3]
    changed 2
    - ssl=1.0
    + ssl=1.1
    + tls=on
    [db-1]
    [web-1]

A `-` line has a setting's old value and a `+` line its new one, and an absent side has no line.
Changes that happened on exactly the same machines share a block. Blocks with more machines come
first, and a tie goes to the earlier name where their machines first differ.

With `-o FILE`, `diff` saves a *change file* instead, even if nothing changed. `fleettree show FILE`
prints that as `diff` would have, without either archive.

`--ignore boot_time` compares as if no machine had a setting of that name. Repeat the option for
each name. A name is matched whole, byte for byte, so that one doesn't cover `boot_time.source`. One
that's empty or has a `=` is a wrong command line. Removed and added machines are still listed.

A change file remembers the ignored names, and `show` leaves them out too. **The ignored changes are
still in the file,** so that `apply` restores the whole night. Ignoring a setting doesn't make the
file smaller, or keep a secret out of it.

### The nightly routine
Keep the first night's archive, the latest one, and a change file for each night between. Here
`collect` is your own command that prints a snapshot, and `fleettree` is on your PATH. To start:

    mkdir changes
    install -m 600 /dev/null fleet.txt &&
      collect > fleet.txt &&
      fleettree pack fleet.txt -o first.tree &&
      cp -p first.tree latest.tree

Then each night:

    night=changes/$(date -u +%FT%H%M%S)
    install -m 600 /dev/null fleet.txt &&
      collect > fleet.txt &&
      cp -p latest.tree tonight.tree &&
      fleettree pack fleet.txt -o tonight.tree &&
      fleettree diff latest.tree tonight.tree --ignore boot_time -o "$night" &&
      mv tonight.tree latest.tree &&
      fleettree show "$night"

The snapshot has every password, so `install` first replaces any old one with an empty file that
only you can read. `cp -p` gives `tonight.tree` the group and mode of `latest.tree`, so an archive
that you've shared stays shared. The time is in the name so that a second run on one day doesn't
replace the first one's file.

**The routine needs a `latest.tree` that its owner can write.** At mode 440, `pack` stops with exit
code 2, and the `tonight.tree` that's left stops later nights until it's removed. To recover, run
`chmod u+w latest.tree` and `rm -f tonight.tree`.

**A noisy night's change file can be larger than a whole archive.** It spells out every old and new
value, ignored or not. With one `uptime` that changes on all of 100,000 machines, it takes 5 MB,
where the archive may take 1 MB. For such a fleet, it can be cheaper to keep each night's archive.

### Restoring a past night
Give `apply` the first archive, and every change file up to that night, in order:

    fleettree apply first.tree changes/2027-01-0[1-7]T* -o jan-7.tree
    fleettree get jan-7.tree web-1

That saves the very archive that `pack` would make of the night's snapshot, and prints its summary.

A change file fits only the machines and settings that it was made from. If you skip or repeat a
night, `apply` names the first file that doesn't fit, and saves nothing. If the routine was stopped
just before its `mv`, the next night's file has those changes too, so leave the stopped night's out.

**A lost or damaged change file cuts off every night after it,** up to the next whole archive. So
keep a whole one now and then, such as each month's first, and apply from there.

## Keeping snapshots and archives safe
### If the collector dies
Every line must end with a line feed. `pack` refuses a snapshot that ends inside a line, or that has
no machines, with exit code 1, and saves nothing.

**A snapshot that's cut just after a line feed can't be told from a whole one.** `pack` saves it,
without the settings and machines that never arrived. So although `pack -` reads standard input,
don't pipe a collector into it. Collect into a file, and pack only if the collector succeeded:

    install -m 600 /dev/null fleet.txt &&
      collect > fleet.txt &&
      out/fleettree pack fleet.txt -o fleet.tree

### Sharing an archive
Settings hold passwords and keys, and **neither an archive nor a change file is encrypted.** A
change file has old and new values in plain text. So a new file has mode 0600, however open the
umask is. To let a group read one, run `chgrp ops fleet.tree && chmod 640 fleet.tree`.

A command replaces an existing file, unless that's one that it reads. The file keeps its
permissions, so it stays shared. That goes for one that an earlier release left open to everyone
too, until you run `chmod 600` on it. With `-o /dev/stdout`, the permissions are up to whatever
takes the output. A disk that has no modes, such as FAT, can't keep a file private.

### On a terminal
A name or a value could hold codes that erase what's on your screen. So if standard output is a
terminal, `get`, `unpack`, `tree`, `diff` and `show` print some bytes as `\x` and two hex digits, as
in `+ motd=\x1b[3A`. Those are the bytes of control characters (U+0000 to U+001F except tab, and
U+007F to U+009F), and any that aren't part of valid UTF-8.

All else stays as it is, including backslashes, so `\x1b` may also be just those four characters.
**Output to a pipe or a file keeps the exact bytes,** even if it ends up on a terminal, as after
`| cat` or `| tee`. So does `-o /dev/stdout`, even on a terminal.

## Speed and limits
slow/nightly.py makes a 2.6 GB snapshot of 100,000 machines with about 1,000 settings each, which
packs into 26 MB. These times are for that fleet, on four cores, with the files in the system's
cache. In the last three rows, the low figures are for a night when 3,000 machines change, and the
high ones for a night when each machine gets 12 new values.

| Command | Time | Memory |
|-|-|-|
| `pack` | 0.9 s | 150 MB |
| `get` | 0.72 ms | 2.6 MB |
| `unpack` | 0.15 s to /dev/null, or 1.2 s to a pipe | 64 MB |
| `diff` | 0.5 to 2.0 s | 140 to 430 MB |
| `diff -o` | 2.4 to 4.0 s | 140 to 460 MB |
| `apply` | 2.0 to 3.0 s | 180 to 340 MB |

- **`get` can read most of a small archive whose kinds of machine share few values.** With 250 kinds
  of 1,000 values each, it read 8.3 of 9.3 MB, in 3 ms.
- **The shortcut that groups large fleets can miss a better tree.** 5,000 kinds crossed with 8 roles
  get 1.5 times the overrides that the first release found. That costs space, and nothing else.
- `pack` takes about twice as long if each machine lists its settings in a different order, and
  nearly three times as long from a pipe.
- Very large machines cost memory, since `unpack` and `diff` hold up to 128 for each core. With 4 MB
  of settings each, `unpack` takes 1.3 GB.
- `diff -o` and `apply` are slower on a processor that has no instructions for SHA-256.
- `apply` replays about 500 MB's worth of nights at a time, so more nights need no more memory.
  Thirty quiet nights take 2.4 s and 250 MB (slow/month.sh). A year in which one setting changes on
  every machine every night takes 28 s and 550 MB, and thirty nights with 12 such take 720 MB.
- The first release can't read today's archives, which are format 2. Its own format 1 still opens,
  but more slowly. A release from before `--ignore` takes a change file that was made with that
  option as damaged.

## Where things are
- src/main.stet reads the command line, and src/commands has the commands and their tests. They open
  archives and change files with src/inputs.stet, and print with src/printing.stet. The scripts in
  test/ try the built program.
- src/reading.stet and src/scanner.stet read a snapshot on all cores, src/merging.stet puts the
  results together, and src/tally.stet checks them.
- src/cluster.stet chooses the tree, which is a heuristic. src/parsimony.stet places the overrides,
  and src/family.stet drops the groups that got none.
- src/layout.stet and src/blockfile.stet describe the archive. It's in small blocks with their own
  checksums, and `get` (src/lookup.stet) reads only those that it needs.
- src/comparing.stet compares two archives, and src/ignoring.stet takes the ignored settings out of
  the finished diff.
- src/change_file.stet is a change file's format, which holds the diff's text, an archive of the
  added machines and two fingerprints. src/replay.stet makes and replays such files, and
  src/chain.stet cuts a run of them into batches and says which is at fault.
- src/format.stet, src/meaning.stet and src/fitch.stet never run. They say, for the claims, where
  each thing is in an archive, what settings that gives a machine, and what the fewest overrides
  are.
