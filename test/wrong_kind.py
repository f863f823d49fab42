#!/usr/bin/env python3
# Checks that $PROGRAM refuses a large file of the wrong kind without reading it all.
from pathlib import Path
from subprocess import PIPE

from tool import peak_bytes, run, start

SNAPSHOT = b"[a]\nx=1\n"
NOT_ARCHIVE, NOT_CHANGES = "it isn't an archive", "it isn't a change file"


def refuse_file(arguments, first_bytes, message):
    """The rest of the file is a hole, which takes no room on the disk."""
    with open("wrong", "wb") as file:
        file.write(first_bytes)
        file.truncate(1 << 30)
    with start(*arguments.format("wrong").split(), stderr=PIPE) as process:
        error = process.stderr.read().decode()
        peak = peak_bytes(process, exit_code=1)
    assert error == f"fleettree: {message.format('wrong')}\n"
    assert peak < 200_000 * 1024, f"{arguments} took {peak >> 20} MB"


def refuse_pipe(arguments, first_bytes, message):
    """The pipe is left open, so a command that waits for its end runs out of time."""
    with start(*arguments.format("/dev/stdin").split(), stdin=PIPE, stderr=PIPE) as process:
        process.stdin.write(first_bytes)
        process.stdin.flush()
        assert process.wait(timeout=30) == 1
        assert process.stderr.read().decode() == f"fleettree: {message.format('/dev/stdin')}\n"


# These are large enough to come through a pipe in several pieces.
run("pack", "-", "-o", "old", given=SNAPSHOT)
run("pack", "-", "-o", "new", given=b"[a]\nx=" + b"2" * 300_000 + b"\n")
run("diff", "old", "new", "-o", "changes")
run("diff", "new", "new", "-o", "quiet")

for arguments, right, message in [
    ("unpack {}", "new", NOT_ARCHIVE),
    ("tree {}", "new", NOT_ARCHIVE),
    ("diff {} old", "new", "{}: " + NOT_ARCHIVE),
    ("diff old {}", "new", "{}: " + NOT_ARCHIVE),
    ("diff old {} -o /dev/stdout", "new", "{}: " + NOT_ARCHIVE),
    ("apply {} quiet -o /dev/stdout", "new", "{}: " + NOT_ARCHIVE),
    ("show {}", "changes", "{}: " + NOT_CHANGES),
    ("apply old {} -o /dev/stdout", "changes", "{}: " + NOT_CHANGES),
    ("apply old changes quiet {} -o /dev/stdout", "quiet", "{}: " + NOT_CHANGES),
]:
    other_kind = Path("changes" if right == "new" else "new").read_bytes()
    for first_bytes in [SNAPSHOT, bytes(8), other_kind[:100]]:
        refuse_file(arguments, first_bytes, message)
        refuse_pipe(arguments, first_bytes, message)

    piped = run(*arguments.format("/dev/stdin").split(), given=Path(right).read_bytes())
    assert piped.stdout == run(*arguments.format(right).split()).stdout
