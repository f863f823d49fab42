#!/usr/bin/env python3
# Checks that $PROGRAM packs a fleet with a few huge machines about as quickly as an even one.
import os

from tool import pack

MACHINES = 100_000


def peer(at):
    return f"peer.m{at}=key{at}\n"


def pack_seconds(machines):
    """Returns the processor's time, which depends little on what else is running."""
    snapshot = "".join(f"[{name}]\n{lines}" for name, lines in machines.items())
    before = os.times().children_user
    pack([snapshot], "fleet.tree")
    return os.times().children_user - before


def gateways(count, step):
    """Each has the line of one machine in every `step`."""
    return {
        f"gateway{number}": "".join(map(peer, range(number % step, MACHINES, step)))
        for number in range(count)
    }


# Each machine shares a line with a partner, or else with gateways that have many such lines.
partners = {f"partner{at}": peer(at) for at in range(MACHINES)}
for roles in (1, 7):
    fleet = {f"m{at}": f"role={at % roles}\n{peer(at)}" for at in range(MACHINES)}
    even = pack_seconds({**fleet, **partners})
    for count, step in [(1, 1), (3, 1), (2, 2), (8, 4)]:
        lopsided = pack_seconds({**fleet, **gateways(count, step)})
        assert lopsided < 5 * even, f"{roles, count, step}: {lopsided:.1f} s against {even:.1f} s"
