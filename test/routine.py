#!/usr/bin/env python3
# Runs README.md's nightly routine just as it's shown, and checks who can read what it leaves.
import os
import re
import stat
import subprocess
import tempfile
from pathlib import Path

PROGRAM = os.path.abspath(os.environ["PROGRAM"])
README = (Path(__file__).resolve().parent.parent / "README.md").read_text()
START, NIGHT, ONE_OFF = (code for code in re.findall(r"(?:^    .*\n)+", README, re.M) if "collect >" in code)

# Another group than our own, if we may give a file one.
GROUP = 4242 if os.geteuid() == 0 else max(os.getgroups(), key=lambda group: group != os.getegid())

# The collector notes the mode of the file that it's writing to.
COMMANDS = {
    "collect": 'ls -lL /dev/fd/3 3>&1 1>>"$MODES"\nprintf "[a]\\npw=%s\\n" "$PASSWORD"\n[ "$PASSWORD" ]',
    "date": 'echo "$PASSWORD"',
}


def run(code, mask, password):
    """The collector fails if there's no password."""
    variables = {"PATH": f"{os.getcwd()}/out:{os.environ['PATH']}", "PASSWORD": password, "MODES": "modes"}
    result = subprocess.run(
        ["sh", "-c", f"umask {mask}\n{code}"], env={**os.environ, **variables}, capture_output=True
    )
    assert (result.returncode == 0) == bool(password), result
    assert Path("modes").read_text().splitlines()[-1].startswith("-rw-------"), code
    assert access("fleet.txt")[0] == 0o600, code
    return result.stdout


def access(name):
    return stat.S_IMODE(os.stat(name).st_mode), os.stat(name).st_gid


def set_up():
    os.chdir(tempfile.mkdtemp(dir=HOME))
    os.mkdir("out")
    os.symlink(PROGRAM, "out/fleettree")
    for name, script in COMMANDS.items():
        Path("out", name).write_text(f"#!/bin/sh\n{script}\n")
        os.chmod(f"out/{name}", 0o700)


HOME = os.getcwd()
set_up()
run(START, "022", "first")
os.chown("latest.tree", -1, GROUP)
os.chmod("latest.tree", 0o640)
assert run(NIGHT, "022", "second").endswith(b"- pw=first\n+ pw=second\n[a]\n")
assert access("latest.tree") == (0o640, GROUP)
