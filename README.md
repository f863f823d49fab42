# fleettree
Compresses the settings of a fleet of machines. It clusters similar machines into a tree, puts each
value as high in that tree as pays, and stores each machine as a leaf with a few overrides.

## Using it
Build it with `stet release -o out/fleettree`. A snapshot has a `[machine]` line for each machine,
and then its `name=value` lines:

    cat > fleet.txt <<END
    [web-1]
    os=linux
    role=web
    motd=
    [web-2]
    os=linux
    role=web
    [db-1]
    os=linux
    role=db
    port=5432
    [db-2]
    os=linux
    role=db
    port=5432
    END
    out/fleettree pack fleet.txt -o fleet.tree    # or - for standard input
    out/fleettree get fleet.tree web-1            # one machine's settings
    out/fleettree unpack fleet.tree               # the whole snapshot
    out/fleettree tree fleet.tree                 # the groups and their overrides

The last prints this, in which `+` sets a value. A removed setting would be shown as `- name`.

    group 1
      + os=linux
      group 2
        + port=5432
        + role=db
        [db-1]
        [db-2]
      group 3
        + role=web
        [web-1]
          + motd=
        [web-2]

A setting's name ends at the first `=`. Nothing is trimmed, there are no comments or escapes, and
any byte but a line feed may be in a value. `motd=` is empty, which isn't the same as having no such
line. Machines and settings come back sorted by name.

It exits with 1 for a mistake in a snapshot or a damaged archive, with 2 for a wrong command line or
a file that can't be read or written, and with 3 if `get` finds no such machine.

## Size and speed
slow/nightly.py generates a fleet of 100,000 machines with about 1,000 settings each, and times it.
These are on four cores, with the files in the system's cache:

| | Now | First release |
|-|-|-|
| Snapshot | 2.6 GB | |
| Archive | 26 MB, with 2.8 million overrides | 36 MB, with 6.2 million |
| `pack` | 0.86 s, and 142 MB of memory | 6.3 s, and 1,660 MB |
| `unpack`, to /dev/null | 0.15 s, and 64 MB | 1.05 s, and 270 MB |
| `unpack`, to a pipe | 1.2 s | 2.4 s |
| `get` | 0.72 ms, and 2.6 MB | 5.7 ms, and 5.2 MB |

Most of a `get` is starting the process. `pack` takes about twice as long if each machine lists its
settings in a different order, and nearly three times as long from a pipe, which one core reads.

Ten million values that nobody shares take 1.7 s and 420 MB to pack. Millions of values that a few
machines share, or a few machines with half a million settings each, take about as long as they did
in the first release, and the second takes half as much memory again.

`pack` writes format 2, which the first release can't read. Format 1 still opens, but more slowly.

## How it works
- src/reading.stet and src/scanner.stet read the text on all cores, and src/merging.stet puts the
  results together. A machine's shared lines are a set of bits, and its own values are kept as text.
- src/cluster.stet chooses the tree. That's a heuristic, so a better tree may exist. For 100,000
  machines, it's at most 56 groups deep. It compares machines by their values (src/traits.stet), as
  the first release did, and finds the same tree. But if a fleet is large and its lines come in
  packs, such as a role's, it compares them by those (src/factors.stet).
- src/parsimony.stet places the overrides, and src/family.stet drops the groups that got none.
- src/layout.stet and src/blockfile.stet describe the file. It's in small blocks with their own
  checksums, and `get` (src/lookup.stet) reads only those that it needs.

## What's proved, checked and tested
Proved:
- When the tree is built, every group that's kept has an override of its own.
- Given the sorted overrides on a path, the function `resolve` gives each setting the value that's
  nearest the path's end, and leaves it out if that's a removal. `unpack` uses it for large groups,
  and `get` for format 1. The rest of restoring a machine is only tested.
- No bytes can make the code that decodes an archive of format 1, or looks up a machine in one,
  panic. Nor can they make reading one block of either format panic. It could still run out of
  memory, and converting or printing what was decoded is only tested.
- The only file that the program saves is an archive that passed the check below.

Checked on every `pack`: before the archive is saved, it's decoded again, and every machine is
restored and compared with the settings that were read for it.

Only tested:
- Each setting has the fewest overrides that the tree allows. That's compared with a plain method on
  every binary tree of up to six machines, and on larger generated ones, also with their empty
  groups removed.
- Snapshots are read as a plain reader reads them, mistakes included, however they're divided among
  cores. They're printed exactly, with empty and absent settings kept apart, and `get` agrees with
  `unpack`.
- No bytes make the code that decodes an archive of format 2, or looks up a machine in one, panic.
- The clustering finds a hierarchy that was planted, the tree stays shallow, and `get` reads little.
- A flipped bit or a file that's cut short is reported. `get` only notices damage in what it reads.
- After a crash, a power cut or a failing disk, the archive is the old one or the new one.
