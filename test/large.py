#!/usr/bin/env python3
# Runs $PROGRAM on 100,000 machines of about 290 settings each, which is some 550 MB of text.
#
# The fleet is made from a known hierarchy (role, system, site, hardware and rack), with a few
# settings drifting on each machine, so there's a count of overrides to compare the result with.
import filecmp
import hashlib
import os
import random
import time
from collections import Counter, defaultdict, namedtuple

from tool import counts_in, pack, run

RACKS, SLOTS = 2500, 40
Node = namedtuple("Node", "parent is_group overrides")
rng = random.Random(1)
defaults = {f"sys.option{i:03}": str(rng.randrange(1000)) for i in range(200)}


def layer(prefix, name, changed, added, removed=0):
    overrides = {key: f"{name}-{rng.randrange(100)}" for key in rng.sample(list(defaults), changed)}
    overrides.update({f"{prefix}.key{i:02}": f"{name}.{i}" for i in range(added)})
    overrides.update({key: None for key in rng.sample(list(defaults), removed)})
    return overrides


def lines_of(settings):
    return {key: "" if value is None else f"{key}={value}\n" for key, value in settings.items()}


def make_racks():
    """Returns each rack's lines by name, and the overrides that the hierarchy needs for them."""
    levels = [
        [layer(f"role{i}", f"role{i}", 25, 40, 3) for i in range(40)],
        [layer("os", f"os{i}", 8, 20) for i in range(4)],
        [layer("site", f"site{i}", 5, 15) for i in range(8)],
        [layer("hw", f"hw{i}", 2, 10) for i in range(6)],
    ]
    racks, groups, planted = [], set(), len(defaults)
    for rack in range(RACKS):
        settings, path = dict(defaults), ()
        for level in levels:
            path += (rng.randrange(len(level)),)
            overrides = level[path[-1]]
            if path not in groups:
                groups.add(path)
                planted += sum(settings.get(key) != value for key, value in overrides.items())
            settings.update(overrides)
        settings.update({"net.rack": f"r{rack}", "net.gateway": f"10.{rack >> 8}.{rack & 255}.1"})
        planted += 2
        racks.append(lines_of(settings))
    return racks, planted


def digest(text):
    return hashlib.sha1(text).digest()


def write_snapshot(out):
    """Returns a digest of each machine's sorted settings, and the overrides that were planted."""
    racks, planted = make_racks()
    places = [(rack, slot) for rack in range(RACKS) for slot in range(SLOTS)]
    rng.shuffle(places)
    digests, options = {}, list(defaults)
    for rack, slot in places:
        name = f"r{rack:04}-{slot:02}.example.net"
        own = {
            "net.hostname": name,
            "net.address": f"10.{rack >> 8}.{rack & 255}.{slot + 2}",
            "hw.serial": f"{rng.getrandbits(40):010X}",
        }
        for key in rng.sample(options, rng.randrange(4)):
            own[key] = rng.choice([None, "", "0", "1"])
        planted += sum(racks[rack].get(key) != line for key, line in lines_of(own).items())
        lines = {**racks[rack], **lines_of(own)}
        out.write(f"[{name}]\n{''.join(lines.values())}".encode())
        digests[name] = digest("".join(map(lines.get, sorted(lines))).encode())
    return digests, planted


def check_pack():
    with open("fleet.txt", "wb") as out:
        digests, planted = write_snapshot(out)
    with open("fleet.txt") as snapshot:
        counts = counts_in(pack(iter(lambda: snapshot.read(1 << 20), ""), "fleet.tree"))
    print(counts, "planted:", planted)
    assert counts["machines"] == RACKS * SLOTS
    assert counts["overrides"] <= planted * 1.02
    assert counts["depth"] <= 56
    assert counts["bytes"] < 4_000_000
    return digests


def check_parts():
    """A file is read in parts on all cores, with the same result as a pipe gives."""
    run("pack", "fleet.txt", "-o", "parts.tree")
    assert filecmp.cmp("fleet.tree", "parts.tree", shallow=False)

    with open("fleet.txt", "r+b") as snapshot:
        line_count = sum(block.count(b"\n") for block in iter(lambda: snapshot.read(1 << 20), b""))
        snapshot.truncate(snapshot.tell() - 1)
    refused = run("pack", "fleet.txt", "-o", "parts.tree", exit_code=1)
    message = b"the snapshot is cut short: its last line has no line feed"
    assert refused.stdout == b""
    assert refused.stderr == b"fleettree: line %d: %s\n" % (line_count, message)
    assert filecmp.cmp("fleet.tree", "parts.tree", shallow=False)

    # An earlier mistake is the one that's reported.
    with open("fleet.txt", "r+b") as snapshot:
        start = snapshot.read(100_000_000) + snapshot.readline()
        line_number = start.count(b"\n") + 1
        snapshot.seek(len(start))
        snapshot.write(b"mistake\n")
    refused = run("pack", "fleet.txt", "-o", "parts.tree", exit_code=1)
    assert refused.stderr == b"fleettree: line %d: expected NAME=VALUE or [MACHINE]\n" % line_number
    os.remove("fleet.txt")


def check_unpack(digests):
    result = run("unpack", "fleet.tree")
    assert result.stdout.startswith(b"[")
    restored = []
    for machine in result.stdout[1:].split(b"["):
        name, settings = machine.split(b"]\n")
        restored.append((name.decode(), digest(settings)))
    assert restored == sorted(digests.items())


def read_tree():
    """Returns each node in preorder, with its parent's position and its overrides."""
    nodes, path = [], []
    for line in run("tree", "fleet.tree").stdout.decode().splitlines():
        text = line.lstrip(" ")
        if text[0] in "+-":
            name, equals, value = text[2:].partition("=")
            nodes[-1].overrides[name] = value if equals else None
        else:
            del path[(len(line) - len(text)) // 2 :]
            nodes.append(Node(path[-1] if path else None, text.startswith("group"), {}))
            path.append(len(nodes) - 1)
    return nodes


def fewest_overrides(nodes, name):
    """Hartigan's method, which suits a tree whose groups have any number of children."""
    values = {None: None}
    for at, node in enumerate(nodes):
        values[at] = node.overrides.get(name, values[node.parent])

    # Each child votes for its best values, and needs an override if it inherits any other.
    votes, children, total = defaultdict(Counter), Counter(), 0
    for at, node in reversed(list(enumerate(nodes))):
        best = [values[at]]
        if node.is_group:
            most = max(votes[at].values())
            best = [value for value, count in votes.pop(at).items() if count == most]
            total += children[at] - most
        votes[node.parent].update(best)
        children[node.parent] += 1
    return total + children[None] - votes[None][None]


def check_tree():
    """Looks at the tree that was saved, after its empty groups have gone."""
    nodes = read_tree()
    assert sum(not node.is_group for node in nodes) == RACKS * SLOTS
    assert all(node.overrides for node in nodes if node.is_group)

    # These have few values, many, or only own ones, and some are on only a few machines.
    names = ["os.key00", "role3.key07", "site.key01", "net.rack", "net.hostname"]
    for name in names + rng.sample(list(defaults), 5):
        assert sum(name in node.overrides for node in nodes) == fewest_overrides(nodes, name), name


def check_get(digests):
    names = rng.sample(list(digests), 100)
    start = time.monotonic()
    for name in names:
        assert digest(run("get", "fleet.tree", name).stdout) == digests[name]
    print(f"get takes {(time.monotonic() - start) * 1000 / len(names):.1f} ms")

    # The last tenth of the archive has only leaves. With that wiped, the machines whose leaves were
    # there are refused, and the rest don't notice, since get never reads that far.
    size = os.path.getsize("fleet.tree")
    with open("fleet.tree", "r+b") as archive:
        archive.seek(size - size // 10)
        archive.write(bytes(size // 10))
    first, last = min(names), max(names)
    assert digest(run("get", "fleet.tree", first).stdout) == digests[first]
    assert run("get", "fleet.tree", last, exit_code=1).stdout == b""


expected = check_pack()
check_parts()
check_unpack(expected)
check_tree()
check_get(expected)
