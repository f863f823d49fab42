# fleettree
Compresses the settings of a fleet of machines. It clusters similar machines into a tree, puts each
value as high in that tree as pays, and stores each machine as a leaf with a few overrides.

## Using it
Build it with `stet release -o out/fleettree`. A snapshot has a `[machine]` line for each machine,
and then its `name=value` lines:

    cat > fleet.txt <<END
    [web-1]
    os=linux
    role=web
    motd=
    [web-2]
    os=linux
    role=web
    [db-1]
    os=linux
    role=db
    port=5432
    [db-2]
    os=linux
    role=db
    port=5432
    END
    out/fleettree pack fleet.txt -o fleet.tree    # or - for standard input
    out/fleettree get fleet.tree web-1            # one machine's settings
    out/fleettree unpack fleet.tree               # the whole snapshot
    out/fleettree tree fleet.tree                 # the groups and their overrides

The last prints this, in which `+` sets a value. A removed setting would be shown as `- name`.

    group 1
      + os=linux
      group 2
        + port=5432
        + role=db
        [db-1]
        [db-2]
      group 3
        + role=web
        [web-1]
          + motd=
        [web-2]

A setting's name ends at the first `=`. Nothing is trimmed, there are no comments or escapes, and
any byte but a line feed may be in a value. `motd=` is empty, which isn't the same as having no such
line. Machines and settings come back sorted by name.

It exits with 1 for a mistake in a snapshot or a damaged archive, with 2 for a wrong command line or
a file that can't be read or written, and with 3 if `get` finds no such machine.

## Size and speed
This is a generated fleet of 100,000 machines with about 290 settings each, on four cores:

| | |
|-|-|
| Snapshot | 552 MB, with 28.7 million settings |
| Archive | 3.4 MB, with 498,000 overrides. `xz -6` makes 10.9 MB of the snapshot |
| `pack` | 1.1 s, and 490 MB of memory |
| `unpack` | 0.15 s |
| `get` | 1 ms |

Values that nobody shares cost the most: ten million random ones take 5 s and 2 GB to pack.

## How it works
- src/snapshot.stet reads the text, and numbers its names and values.
- src/traits.stet and src/cluster.stet choose the tree. That's a heuristic, so a better tree may
  exist. For 100,000 machines, it's at most 56 groups deep.
- src/parsimony.stet places the overrides, and src/family.stet drops the groups that got none.
- src/archive.stet, src/records.stet and src/blocks.stet describe the file. It's in small blocks with
  their own checksums, and `get` reads only those that it needs.

## What's proved, checked and tested
Proved:
- When the tree is built, every group that's kept has an override of its own.
- Given the sorted overrides on a machine's path, each setting gets the value that's nearest the
  machine, and is left out if that's a removal. Finding the path is only tested.
- No bytes can make the code that decodes an archive, or looks up a machine in one, panic. It could
  still run out of memory, and printing what was decoded is only tested.
- The only file that the program saves is an archive that passed the check below.

Checked on every `pack`: before the archive is saved, it's decoded again, and every machine is
restored and compared with the settings that were read for it.

Only tested:
- Each setting has the fewest overrides that the tree allows. That's compared with a plain method on
  every binary tree of up to six machines, and on larger generated ones, also with their empty
  groups removed.
- Snapshots are read and printed exactly, with empty and absent settings kept apart, and `get` agrees
  with `unpack`.
- The clustering finds a hierarchy that was planted, the tree stays shallow, and `get` reads little.
- A flipped bit or a file that's cut short is reported. `get` only notices damage in what it reads.
- After a crash, a power cut or a failing disk, the archive is the old one or the new one.
