#!/usr/bin/env python3
# Checks that $PROGRAM refuses a large file of the wrong kind without reading it all.
import os
import subprocess

PROGRAM = os.environ["PROGRAM"]
SNAPSHOT = b"[a]\nx=1\n"
NOT_ARCHIVE, NOT_CHANGES = "it isn't an archive", "it isn't a change file"


def refuse_file(arguments, start, message):
    """The rest of the file is a hole, which takes no room on the disk."""
    with open("wrong", "wb") as file:
        file.write(start)
        file.truncate(1 << 30)
    command = [PROGRAM, *arguments.format("wrong").split()]
    with subprocess.Popen(command, stderr=subprocess.PIPE) as process:
        error = process.stderr.read().decode()
        _, status, usage = os.wait4(process.pid, 0)
    assert (os.waitstatus_to_exitcode(status), error) == (1, f"fleettree: {message}\n".format("wrong"))
    assert usage.ru_maxrss < 200_000, f"{arguments} took {usage.ru_maxrss // 1024} MB"


refuse_file("unpack {}", SNAPSHOT, NOT_ARCHIVE)
