#!/usr/bin/env python3
# Checks that $PROGRAM packs a fleet with one huge machine about as quickly as an even one.
import os
import subprocess

PROGRAM = os.environ["PROGRAM"]
MACHINES = 100_000


def peer(at):
    return f"peer.m{at}=key{at}\n"


def pack_seconds(machines):
    """Returns the processor's time, which depends little on what else is running."""
    snapshot = "".join(f"[{name}]\n{lines}" for name, lines in machines.items()).encode()
    before = os.times().children_user
    subprocess.run([PROGRAM, "pack", "-", "-o", "fleet.tree"], input=snapshot, check=True)
    return os.times().children_user - before


# Each machine shares a line with a partner, or else with a gateway that has all such lines.
fleet = {f"m{at}": f"os=linux\n{peer(at)}" for at in range(MACHINES)}
even = pack_seconds({**fleet, **{f"partner{at}": peer(at) for at in range(MACHINES)}})
lopsided = pack_seconds({**fleet, "gateway": "".join(map(peer, range(MACHINES)))})
assert lopsided < 5 * even, f"{lopsided:.1f} s with a gateway, and {even:.1f} s with partners"
