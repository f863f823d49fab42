#!/usr/bin/env python3
# Times $PROGRAM on a data center's nightly snapshot, and checks what it restores. It writes 2.7 GB
# to the working folder, and takes a minute or two.
#
# With the argument `shuffled`, each machine lists its settings in an order of its own.
import base64
import hashlib
import os
import random
import subprocess
import sys
import time

PROGRAM = os.environ["PROGRAM"]
RACKS, SLOTS = 2500, 40
WORDS = "core net ipv4 tcp sched vm fs mem max min rate limit timeout queue size cache".split()
FLAG_ODDS = [0.01, 0.02, 0.05, 0.1, 0.2, 0.3, 0.4, 0.5]
rng = random.Random(1)


def names(prefix, count):
    return [f"{prefix}.{rng.choice(WORDS)}_{rng.choice(WORDS)}{i}" for i in range(count)]


def lines_of(settings):
    return {name: f"{name}={value}\n" for name, value in settings.items()}


def layer(setting_names, value):
    return lines_of({name: value() for name in setting_names})


def patch_waves(packages, system):
    def version():
        return f"{rng.randrange(12)}.{rng.randrange(30)}.{rng.randrange(20)}-1.el{system}"

    installed = packages[:340] + rng.sample(packages[340:], 110)
    waves = [layer(installed, version)]
    while len(waves) < 8:
        waves.append({**waves[-1], **layer(rng.sample(installed, 40), version)})
    return waves


def own_settings(host, rack, slot):
    def digits(count):
        return f"{rng.getrandbits(4 * count):0{count}x}"

    return {
        "net.hostname": host,
        "net.ipv4": f"10.{rack >> 8}.{rack & 255}.{slot + 2}",
        "net.ipv6": f"fd00:{rack:x}::{slot + 2:x}",
        "net.bmc": f"172.{16 + (rack >> 8)}.{rack & 255}.{slot + 2}",
        "net.mac0": ":".join(digits(2) for _ in range(6)),
        "net.mac1": ":".join(digits(2) for _ in range(6)),
        "hw.serial": digits(10),
        "hw.disk_serial": digits(14),
        "hw.board_serial": digits(12),
        "sys.boot_time": 1_790_000_000 + rng.randrange(9_000_000),
        "sys.machine_id": digits(32),
        "ssh.host_key": base64.b64encode(rng.randbytes(60)).decode(),
    }


def machines():
    """Yields each machine's name, and its lines by setting."""
    def word():
        return f"{rng.choice(WORDS)}-{rng.randrange(20)}"

    kernel = layer(names("kernel", 400), lambda: rng.choice([0, 1, 1, rng.randrange(70_000)]))
    packages, services = names("pkg", 560), names("svc", 40)
    systems = [wave for system in (7, 8, 9) for wave in patch_waves(packages, system)]
    roles = [layer(services + names(f"app{role}", 50), word) for role in range(60)]
    parts, facilities = names("hw", 25), names("site", 20)
    models = [layer(parts, word) for _ in range(10)]
    sites = [layer(facilities, lambda: f"{word()}.dc{site}.example.net") for site in range(6)]
    racks = [
        (rng.choice(models), rng.randrange(6), rng.sample(roles, rng.randint(1, 3)))
        for _ in range(RACKS)
    ]

    places = [(rack, slot) for rack in range(RACKS) for slot in range(SLOTS)]
    rng.shuffle(places)
    for rack, slot in places:
        model, site, rack_roles = racks[rack]
        lines = {**kernel, **rng.choice(systems), **rng.choice(rack_roles), **model, **sites[site]}
        for name in rng.sample(list(lines), rng.randrange(6)):
            lines[name] = rng.choice(["", f"{name}=\n", f"{name}={rng.randrange(1000)}\n"])

        host = f"dc{site}-r{rack:04}-{slot:02}.example.net"
        rest = {"net.rack": f"r{rack}", "net.gateway": f"10.{rack >> 8}.{rack & 255}.1"}
        rest.update({f"flag.{i}": int(rng.random() < odds) for i, odds in enumerate(FLAG_ODDS)})
        yield host, {**lines, **lines_of(rest), **lines_of(own_settings(host, rack, slot))}


def digest(text):
    return hashlib.sha1(text).digest()


def write_snapshot(is_shuffled):
    """Returns a digest of each machine's sorted settings."""
    digests = {}
    with open("nightly.txt", "w") as out:
        for host, lines in machines():
            listed = list(lines.values())
            if is_shuffled:
                rng.shuffle(listed)
            out.write(f"[{host}]\n{''.join(listed)}")
            digests[host] = digest("".join(map(lines.get, sorted(lines))).encode())
        out.flush()
        os.fsync(out.fileno())
    return digests


def timed(label, commands):
    start = time.monotonic()
    for arguments in commands:
        subprocess.run([PROGRAM, *arguments], stdout=subprocess.DEVNULL, check=True)
    print(f"{label}: {time.monotonic() - start:.2f} s")


def check_unpack(digests):
    with subprocess.Popen([PROGRAM, "unpack", "nightly.tree"], stdout=subprocess.PIPE) as unpack:
        restored, rest = [], b""
        assert unpack.stdout.read(1) == b"["
        while chunk := unpack.stdout.read(1 << 20):
            *whole, rest = (rest + chunk).split(b"[")
            restored += [digest(machine.split(b"]\n")[1]) for machine in whole]
        restored.append(digest(rest.split(b"]\n")[1]))
    assert unpack.returncode == 0 and restored == [digests[host] for host in sorted(digests)]


expected = write_snapshot("shuffled" in sys.argv)
hosts = rng.sample(list(expected), 1000)
timed("pack", [["pack", "nightly.txt", "-o", "nightly.tree"]])
timed("unpack", [["unpack", "nightly.tree"]])
timed("1,000 gets", [["get", "nightly.tree", host] for host in hosts])
print(f"archive: {os.path.getsize('nightly.tree') / 1e6:.1f} MB")

check_unpack(expected)
for host in hosts:
    assert digest(subprocess.check_output([PROGRAM, "get", "nightly.tree", host])) == expected[host]
