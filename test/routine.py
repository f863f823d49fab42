#!/usr/bin/env python3
# Runs README.md's nightly routine just as it's shown, and checks who can read what it leaves.
import itertools
import os
import re
import stat
import subprocess
import tempfile
from pathlib import Path

from tool import PROGRAM, README, run

BLOCKS = re.findall(r"(?:^    .*\n)+", README, re.M)
START, NIGHT, ONE_OFF = (code for code in BLOCKS if "collect >" in code)

# Another group than our own, if we may give a file one.
GROUP = 4242 if os.geteuid() == 0 else max({*os.getgroups()} - {os.getegid()}, default=os.getegid())

# The collector notes the snapshot's mode as it writes, and each night is named by its password.
COMMANDS = {
    "collect": 'ls -l fleet.txt >> modes; printf "[a]\\npw=%s\\n" "$PASSWORD"; [ "$PASSWORD" ]',
    "date": 'echo "$PASSWORD"',
}


def run_routine(code, mask, password):
    """The collector fails if there's no password."""
    variables = {"PATH": f"{os.getcwd()}/out:{os.environ['PATH']}", "PASSWORD": password}
    result = subprocess.run(
        ["sh", "-c", f"umask {mask}\n{code}"], env={**os.environ, **variables}, capture_output=True
    )
    assert (result.returncode == 0) == bool(password), result
    assert Path("modes").read_text().splitlines()[-1].startswith("-rw-------"), code
    assert access("fleet.txt")[0] == 0o600, code
    return result.stdout


def access(name):
    return stat.S_IMODE(os.stat(name).st_mode), os.stat(name).st_gid


def set_up():
    os.chdir(tempfile.mkdtemp(dir=HOME))
    os.mkdir("out")
    os.symlink(PROGRAM, "out/fleettree")
    for name, script in COMMANDS.items():
        Path("out", name).write_text(f"#!/bin/sh\n{script}\n")
        os.chmod(f"out/{name}", 0o700)


HOME = os.getcwd()
set_up()
run_routine(START, "022", "first")
os.chown("latest.tree", -1, GROUP)
os.chmod("latest.tree", 0o640)
assert run_routine(NIGHT, "022", "second").endswith(b"- pw=first\n+ pw=second\n[a]\n")
assert access("latest.tree") == (0o640, GROUP)

# That holds whatever the umask, the sharing and the files that were left, and if a collector dies.
for mask, mode in itertools.product(["000", "022", "077"], [0o600, 0o640, 0o664]):
    set_up()
    for code in [ONE_OFF, START, NIGHT]:
        Path("fleet.txt").write_text("old")
        os.chmod("fleet.txt", 0o666)
        with open("fleet.txt") as opened_earlier:
            run_routine(code, mask, "first")
            assert opened_earlier.read() == "old"

    os.chown("latest.tree", -1, GROUP)
    os.chmod("latest.tree", mode)
    for password in ["second", "", "third"]:
        Path("tonight.tree").touch()
        os.chmod("tonight.tree", 0o666)
        run_routine(NIGHT, mask, password)
        assert access("latest.tree") == (mode, GROUP)

    nights = [f"changes/{night}" for night in ["first", "second", "third"]]
    assert all(access(name)[0] == 0o600 for name in ["first.tree", "fleet.tree", *nights])
    restored = run("apply", "first.tree", *nights, "-o", "/dev/stdout").stdout
    assert restored == Path("latest.tree").read_bytes()
