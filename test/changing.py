#!/usr/bin/env python3
"""Changes a real log while pack is partway through it."""
import os
import subprocess
from pathlib import Path

PROGRAM = os.environ["PROGRAM"]
LOG = subprocess.check_output([PROGRAM, "sample", "-n", "100000"])
LONGER = subprocess.check_output([PROGRAM, "sample", "-n", "110000", "--seed", "2"])


def pack_while(line, meddle):
    """Holds pack after its first block, by not reading its output. Returns what that unpacks to."""
    Path("log").write_bytes(LOG)
    script = f'flowpack() {{ "$PROGRAM" "$@"; }}; {line}'
    packing = subprocess.Popen(["sh", "-c", script], bufsize=0, stdout=subprocess.PIPE, stderr=subprocess.PIPE)
    start = b""
    while len(start) < 8:
        start += packing.stdout.read(8 - len(start))
    meddle()
    rest, said = packing.communicate()
    unpacking = subprocess.run([PROGRAM, "unpack"], input=start + rest, capture_output=True)
    return packing.returncode, said, unpacking.stdout if unpacking.returncode == 0 else unpacking.stderr


def write_at(at, text):
    with open("log", "r+b") as log:
        log.seek(at)
        log.write(text)


def empty_under_writer():
    os.truncate("log", 0)
    write_at(len(LOG), LONGER[:1000])


def copy_over():
    Path("log").write_bytes(LONGER)


def rotate():
    os.rename("log", "log.1")
    copy_over()


# Every way to give pack a regular file, and how many bytes of it come before those that it reads.
SKIPPED = 5000
ROUTES = (
    ("flowpack pack log", 0),
    ("flowpack pack < log", 0),
    ("flowpack pack - <> log", 0),
    ("flowpack pack /dev/stdin < log", 0),
    ("flowpack pack /dev/fd/3 3< log", 0),
    (f"(dd bs={SKIPPED} count=1 > /dev/null 2>&1; flowpack pack) < log", SKIPPED),
)

for line, first in ROUTES:
    refused = (
        empty_under_writer,
        copy_over,
        lambda: os.truncate("log", 0),
        lambda: os.truncate("log", len(LOG) - 1),
        lambda: write_at(first, b"#"),
        lambda: write_at(first + 4095, b"#"),
    )
    for at, meddle in enumerate(refused):
        code, said, unpacked = pack_while(line, meddle)
        assert code == 2 and said.endswith(b": it's busy\n"), (line, at, code, said)
        assert unpacked == b"flowpack: the packed file is cut short\n", (line, at)

    # None of these touches the first 4,096 bytes that were read, or any that are still to be.
    harmless = (rotate, lambda: os.remove("log"), lambda: os.utime("log"), lambda: write_at(first + 4096, b"#"))
    for at, meddle in enumerate(harmless):
        assert pack_while(line, meddle) == (0, b"", LOG[first:]), (line, at)

    # Standard input that's partly read, or open for writing, is read on to its new end.
    added = b"more\n" if first or "<>" in line else b""
    assert pack_while(line, lambda: write_at(len(LOG), b"more\n")) == (0, b"", LOG[first:] + added), line

# A file in /proc is made anew for each read, so it isn't held to what it had.
for line in ("/proc/sys/kernel/random/uuid", "< /proc/sys/kernel/random/uuid"):
    if os.path.exists(line.lstrip("< ")):
        subprocess.run(f'"$PROGRAM" pack {line} -o out', shell=True, check=True)
