#!/usr/bin/env python3
# Runs $PROGRAM's diff, show and apply on 100,000 machines, through some ordinary nights and then a
# rollout. The arguments are how many settings a machine has, and how many ordinary nights pass.
import filecmp
import os
import random
import sys
import time
from collections import defaultdict, namedtuple

from tool import pack, run

SETTINGS, NIGHTS = map(int, sys.argv[1:] or [100, 3])
MACHINES, CHANGED, REPLACED = 100_000, 3000, 20
IGNORED = ["key0", "motd", "b.some_option001", "nobody_has_this"]
rng = random.Random(1)

# A machine has one layer of each level, and the rest of its settings are its own.
Machine = namedtuple("Machine", "layers own")
Layer = namedtuple("Layer", "settings text")


def text_of(settings):
    return "".join(f"{name}={value}\n" for name, value in settings.items())


def layer(level):
    names = (f"{level}.some_option{i:03}" for i in range(SETTINGS // 4))
    settings = {name: str(rng.randrange(3) * 1111) for name in names}
    return Layer(settings, text_of(settings))


LEVELS = [[layer(level) for _ in range(count)] for level, count in zip("abcd", (1, 8, 30, 6))]


def new_machine():
    own = {f"key{i}": f"{rng.getrandbits(128):x}" for i in range(12)}
    return Machine(tuple(map(rng.choice, LEVELS)), {**own, "ssl": "1.0"})


def ordinary_night(fleet, night):
    later = dict(fleet)
    for name in rng.sample(list(fleet), CHANGED):
        layers, own = fleet[name]
        if rng.randrange(10) == 0:
            layers = (layers[0], rng.choice(LEVELS[1]), *layers[2:])
        setting, value = rng.choice(["key0", "ssl", "motd"]), rng.choice([None, "", name, night])
        own = {key: old for key, old in {**own, setting: value}.items() if old is not None}
        later[name] = Machine(layers, own)
    for name in rng.sample(list(fleet), REPLACED):
        del later[name]
        later[f"{name}-{night}"] = new_machine()
    return later


def rollout(fleet):
    """Half of its dozen settings get a value for each machine, which is the costly kind."""
    def rolled(own):
        keys = {f"key{i}": f"{rng.getrandbits(128):x}" for i in range(6)}
        return {**own, **keys, **{f"b.new{i}": "on" for i in range(5)}, "ssl": "3.0"}

    return {name: Machine(layers, rolled(own)) for name, (layers, own) in fleet.items()}


def snapshot(fleet):
    for name, (layers, own) in fleet.items():
        yield f"[{name}]\n{''.join(layer.text for layer in layers)}{text_of(own)}"


def expected_diff(old, new, ignored=()):
    holders, blocks = defaultdict(list), defaultdict(list)
    for name in sorted(name for name in old.keys() & new.keys() if old[name] is not new[name]):
        before, after = dict(old[name].own), dict(new[name].own)
        for earlier, later in zip(old[name].layers, new[name].layers):
            if earlier is not later:
                before.update(earlier.settings)
                after.update(later.settings)
        for setting in ignored:
            before.pop(setting, None)
            after.pop(setting, None)
        for setting in {setting for setting, _ in before.items() ^ after.items()}:
            holders[setting, before.get(setting), after.get(setting)].append(name)
    for change, names in holders.items():
        blocks[tuple(names)].append(change)

    lines = []
    for word, names in [("removed", old.keys() - new.keys()), ("added", new.keys() - old.keys())]:
        if names:
            lines += [f"{word} {len(names)}", *(f"[{name}]" for name in sorted(names))]
    for names in sorted(blocks, key=lambda names: (-len(names), names)):
        lines.append(f"changed {len(names)}")
        for setting, *sides in sorted(blocks[names]):
            lines += [f"{sign} {setting}={v}" for sign, v in zip("-+", sides) if v is not None]
        lines += (f"[{name}]" for name in names)
    return "".join(f"{line}\n" for line in lines).encode()


def timed(*arguments):
    start = time.monotonic()
    result = run(*arguments)
    print(f"{arguments[0]} {arguments[-1]}: {time.monotonic() - start:.1f} s")
    return result.stdout


def check_night(old, new, night):
    """Returns the summary of the new night's archive."""
    summary = pack(snapshot(new), f"{night}.tree")
    archives, expected = [f"{night - 1}.tree", f"{night}.tree"], expected_diff(old, new)
    assert timed("diff", *archives) == expected
    assert timed("diff", *archives, "-o", f"{night}.changes") == b""
    assert timed("show", f"{night}.changes") == expected

    room = len(expected) + 200
    if added := {name: new[name] for name in new.keys() - old.keys()}:
        pack(snapshot(added), "added.tree")
        room += os.path.getsize("added.tree")
    assert os.path.getsize(f"{night}.changes") <= room
    return summary


def check_ignoring(old, new, night):
    archives, expected = [f"{night - 1}.tree", f"{night}.tree"], expected_diff(old, new, IGNORED)
    options = [word for name in IGNORED for word in ("--ignore", name)]
    assert timed("diff", *archives, *options) == expected
    assert timed("diff", *archives, *options, "-o", f"{night}.ignoring") == b""
    assert timed("show", f"{night}.ignoring") == expected
    assert os.path.getsize(f"{night}.ignoring") <= os.path.getsize(f"{night}.changes") + 100


def check_apply(first, last, summary, suffix="changes"):
    changes = [f"{night}.{suffix}" for night in range(first + 1, last + 1)]
    assert timed("apply", f"{first}.tree", *changes, "-o", "again.tree") == summary
    assert filecmp.cmp("again.tree", f"{last}.tree", shallow=False)


nights = [{f"m{number}.example.net": new_machine() for number in range(MACHINES)}]
pack(snapshot(nights[0]), "0.tree")
for number in range(1, NIGHTS + 1):
    nights.append(ordinary_night(nights[-1], number))
    packed = check_night(*nights[-2:], number)
check_apply(0, NIGHTS, packed)
check_ignoring(*nights[-2:], NIGHTS)

nights.append(rollout(nights[-1]))
packed = check_night(*nights[-2:], NIGHTS + 1)
check_apply(NIGHTS, NIGHTS + 1, packed)
check_ignoring(*nights[-2:], NIGHTS + 1)
check_apply(NIGHTS - 1, NIGHTS + 1, packed, "ignoring")
