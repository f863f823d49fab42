"""What the scripts here share. This has no #! line, so it isn't run as a test itself."""
import os
import subprocess
from pathlib import Path
from subprocess import PIPE

PROGRAM = os.path.abspath(os.environ["PROGRAM"])
README = (Path(__file__).resolve().parent.parent / "README.md").read_text()


def run(*arguments, given=b"", exit_code=0):
    """Runs a command to its end, checks its exit code, and returns the finished process."""
    result = subprocess.run([PROGRAM, *arguments], input=given, capture_output=True, timeout=120)
    assert result.returncode == exit_code, (arguments, result.returncode, result.stderr)
    return result


def start(*arguments, **streams):
    """Starts a command, for a script that handles its streams itself."""
    return subprocess.Popen([PROGRAM, *arguments], **streams)


def pack(pieces, archive):
    """Pipes a snapshot into pack, a piece of text at a time, and returns the summary."""
    with start("pack", "-", "-o", archive, stdin=PIPE, stdout=PIPE) as process:
        for piece in pieces:
            process.stdin.write(piece.encode())
        summary, _ = process.communicate()
    assert process.returncode == 0
    return summary


def counts_in(summary):
    return {name: int(count) for name, count in map(str.split, summary.decode().splitlines())}


def peak_bytes(process, exit_code=0):
    """Waits for a process, checks its exit code, and returns the most memory that it held."""
    _, status, usage = os.wait4(process.pid, 0)
    process.returncode = os.waitstatus_to_exitcode(status)
    assert process.returncode == exit_code, (process.args, process.returncode)
    return usage.ru_maxrss * 1024
