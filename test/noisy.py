#!/usr/bin/env python3
# Checks that $PROGRAM's apply needs under 1 GB for many nights in which 100,000 machines change.
import filecmp
import random
import shlex
import subprocess

from tool import PROGRAM, pack, peak_bytes, run

MACHINES = 100_000
rng = random.Random(1)


def uptimes(count):
    def machine(number, _night):
        lines = "".join(f"uptime{at}={rng.randrange(10**7)}\n" for at in range(count))
        return f"[m{number}]\nos=linux\nrole={number % 8}\n{lines}"

    return machine


def new_names(number, night):
    """Each machine's settings come and go, in very short lines."""
    return f"[m{number}]\n" + "".join(f"{night}{at}={number}\n" for at in range(4))


def new_machines(number, night):
    return f"[m{number}-{night}]\nrack={number // 2}\n"


def check(machine, nights, operand="{}.changes"):
    """Three nights take turns, so that only three change files have to be made."""
    for night in range(3):
        pack((machine(number, night) for number in range(MACHINES)), f"{night}.tree")
    for night in range(3):
        run("diff", f"{night}.tree", f"{(night + 1) % 3}.tree", "-o", f"{night}.changes")

    # An operand may be a pipe, which takes bash to make.
    operands = " ".join(operand.format(night % 3) for night in range(nights))
    script = f"exec {shlex.quote(PROGRAM)} apply 0.tree {operands} -o last.tree > /dev/null"
    peak = peak_bytes(subprocess.Popen(["bash", "-c", script]))
    print(f"{nights} nights: {peak >> 20} MB")
    assert filecmp.cmp("last.tree", f"{nights % 3}.tree", shallow=False)
    assert peak < 10**9, f"{nights} nights took {peak >> 20} MB"


check(uptimes(1), 365)
check(uptimes(12), 30, "<(cat {}.changes)")
check(new_names, 40)
check(new_machines, 100)
