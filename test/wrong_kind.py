#!/usr/bin/env python3
# Checks that $PROGRAM refuses a large file of the wrong kind without reading it all.
import os
import subprocess
from pathlib import Path

PROGRAM = os.environ["PROGRAM"]
SNAPSHOT = b"[a]\nx=1\n"
NOT_ARCHIVE, NOT_CHANGES = "it isn't an archive", "it isn't a change file"


def refuse_file(arguments, start, message):
    """The rest of the file is a hole, which takes no room on the disk."""
    with open("wrong", "wb") as file:
        file.write(start)
        file.truncate(1 << 30)
    command = [PROGRAM, *arguments.format("wrong").split()]
    with subprocess.Popen(command, stderr=subprocess.PIPE) as process:
        error = process.stderr.read().decode()
        _, status, usage = os.wait4(process.pid, 0)
    assert os.waitstatus_to_exitcode(status) == 1
    assert error == f"fleettree: {message.format('wrong')}\n"
    assert usage.ru_maxrss < 200_000, f"{arguments} took {usage.ru_maxrss // 1024} MB"


def refuse_pipe(arguments, start, message):
    """The pipe is left open, so a command that waits for its end runs out of time."""
    command = [PROGRAM, *arguments.format("/dev/stdin").split()]
    with subprocess.Popen(command, stdin=subprocess.PIPE, stderr=subprocess.PIPE) as process:
        process.stdin.write(start)
        process.stdin.flush()
        assert process.wait(timeout=30) == 1
        assert process.stderr.read().decode() == f"fleettree: {message.format('/dev/stdin')}\n"


def run(arguments, given=b""):
    return subprocess.check_output([PROGRAM, *arguments.split()], input=given)


# These are large enough to come through a pipe in several pieces.
run("pack - -o old", SNAPSHOT)
run("pack - -o new", b"[a]\nx=" + b"2" * 300_000 + b"\n")
run("diff old new -o changes")
run("diff new new -o quiet")

for arguments, right, message in [
    ("unpack {}", "new", NOT_ARCHIVE),
    ("tree {}", "new", NOT_ARCHIVE),
    ("diff {} old", "new", "{}: " + NOT_ARCHIVE),
    ("diff old {}", "new", "{}: " + NOT_ARCHIVE),
    ("diff old {} -o /dev/stdout", "new", "{}: " + NOT_ARCHIVE),
    ("apply {} quiet -o /dev/stdout", "new", "{}: " + NOT_ARCHIVE),
    ("show {}", "changes", "{}: " + NOT_CHANGES),
    ("apply old {} -o /dev/stdout", "changes", "{}: " + NOT_CHANGES),
    ("apply old changes quiet {} -o /dev/stdout", "quiet", "{}: " + NOT_CHANGES),
]:
    other_kind = Path("changes" if right == "new" else "new").read_bytes()
    for start in [SNAPSHOT, bytes(8), other_kind[:100]]:
        refuse_file(arguments, start, message)
        refuse_pipe(arguments, start, message)

    piped = run(arguments.format("/dev/stdin"), Path(right).read_bytes())
    assert piped == run(arguments.format(right))
