#!/usr/bin/env python3
# Runs $PROGRAM's commands on a real terminal, with every sort of byte in every name and value.
import os
import pty
import random
import re
import tty

from tool import run, start

rng = random.Random(1)

# Single bytes, characters at the edges of the rules, and sequences that UTF-8 doesn't allow.
PIECES = [bytes([byte]) for byte in range(1, 256) if byte not in b"\n=["]
PIECES += [chr(c).encode() for c in [*range(0x80, 0xA2), 0xE9, 0x202E, 0xFFFD, 0x1F600, 0x10FFFF]]
PIECES += [b"\xc0\x9b", b"\xe0\x80\x9b", b"\xed\xa0\x80", b"\xf4\x90\x80\x80", b"\xe2\x82"]
PIECES += [b"\\x1b"]


def escaped(output):
    def hex_bytes(found):
        return "".join(f"\\x{byte:02x}" for byte in found[0].encode(errors="surrogateescape"))

    text = output.decode(errors="surrogateescape")
    return re.sub("[\0-\x08\x0b-\x1f\x7f-\x9f\udc80-\udcff]", hex_bytes, text).encode()


def on_terminal(*arguments, exit_code=0):
    """Returns what the command wrote to standard output and standard error."""
    ours, its = pty.openpty()
    tty.setraw(its)
    with start(*arguments, stdout=its, stderr=its) as process:
        os.close(its)
        output = b""
        try:
            while chunk := os.read(ours, 1 << 16):
                output += chunk
        except OSError:  # Linux reports the end this way.
            pass
    os.close(ours)
    assert process.returncode == exit_code, arguments
    return output


def word():
    return b"".join(rng.choices(PIECES, k=rng.randint(1, 5)))


def snapshot(machines, settings):
    """Some values are shared, and some are a machine's own."""
    return b"".join(
        b"[%s]\n" % machine
        + b"".join(b"%s=%s\n" % (name, rng.choice([name, word(), b"\0"])) for name in names)
        for machine in machines
        for names in [rng.sample(settings, len(settings) - 1)]
    )


def all_names():
    return [piece + word() + b"%d" % at for at, piece in enumerate(PIECES)]


machines, settings = all_names(), all_names()
assert run("pack", "-", "-o", "old", given=snapshot(machines[:-9], settings[20:30])).stdout
assert run("pack", "-", "-o", "new", given=snapshot(machines[9:], settings[25:])).stdout
run("diff", "old", "new", "-o", "changes")

for command in [
    ["diff", "old", "new"],
    ["diff", "old", "new", "--ignore", settings[26]],
    ["show", "changes"],
    ["get", "new", machines[-1]],
    ["get", "--", "new", machines[-1]],
    ["unpack", "new"],
    ["tree", "new"],
]:
    exact = run(*command).stdout
    assert exact != escaped(exact) == on_terminal(*command), command

# A message doesn't pass on a name's bytes either.
message = on_terminal("get", "new", b"\x1b[J\r\x9b\xc2\x9b", exit_code=3)
assert message == escaped(message)

# What's saved to /dev/stdout is a file, and isn't for reading.
for command in [["diff", "old", "new"], ["apply", "old", "changes"]]:
    saving = [*command, "-o", "/dev/stdout"]
    assert on_terminal(*saving) == run(*saving).stdout != b""
