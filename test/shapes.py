#!/usr/bin/env python3
# Checks that $PROGRAM finds about as good a tree as the first release did, for fleets of several
# shapes and sizes.
import random

from tool import counts_in, pack


def lines(prefix, numbers, value=1):
    return "".join(f"{prefix}{number}={value}\n" for number in numbers)


def kinds(count, _rng):
    """Each kind lacks 25 of the same 1,000 settings."""
    texts = [lines("pkg", (s for s in range(1000) if s // 25 != kind)) for kind in range(40)]
    return (texts[m % 40] for m in range(count))


def images(count, rng):
    sites = [lines("site", range(50), site) for site in range(6)]
    texts = [lines("pkg", (s for s in range(900) if rng.random() >= 0.05)) for _ in range(300)]
    return (f"host=m{m}\n{rng.choice(sites)}{rng.choice(texts)}" for m in range(count))


def patches(count, rng):
    texts = [lines("patch", range(n)) for n in range(2001)]
    return (rng.choice(texts) for _ in range(count))


def users(count, _rng):
    roles = [lines("role", range(30), role) for role in range(8)]
    text = lines("user", range(50_000))
    return (f"rack={m // 40}\n{roles[m % 8]}{'' if m % 5003 else text}" for m in range(count))


def drifting(shape):
    """Half of the machines lose or change a setting, so that few are copies of each other."""
    def drifted(text, rng):
        if not text or rng.randrange(2):
            return text
        start = text.rfind("\n", 0, rng.randrange(len(text))) + 1
        middle, end = text.index("=", start), text.index("\n", start) + 1
        return text[:start] + rng.choice(["", f"{text[start:middle]}=x\n"]) + text[end:]

    def machines(count, rng):
        return (drifted(text, rng) for text in shape(count, rng))

    machines.__name__ = f"drifting {shape.__name__}"
    return machines


def overrides(machines):
    snapshot = (f"[m{m}]\n{text}" for m, text in enumerate(machines))
    return counts_in(pack(snapshot, "fleet.tree"))["overrides"]


# How many overrides the first release gave each size of fleet.
FIRST_RELEASE = {
    kinds: {20_000: 2000, 100_000: 2000},
    images: {20_000: 97_611, 50_000: 127_409, 100_000: 177_956},
    patches: {5000: 7366, 20_000: 7462, 100_000: 7469},
    users: {50_000: 60_452, 100_000: 70_462},
    drifting(kinds): {100_000: 38_829},
    drifting(images): {100_000: 293_018},
    drifting(patches): {20_000: 97_212},
    drifting(users): {100_000: 117_689},
}

worse = []
for shape, sizes in FIRST_RELEASE.items():
    for count, first in sizes.items():
        found = overrides(shape(count, random.Random(1)))
        if found > 1.1 * first:
            worse.append(f"{count} {shape.__name__}: {found} overrides against {first}")
assert not worse, "\n".join(worse)
