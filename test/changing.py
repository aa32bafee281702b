#!/usr/bin/env python3
"""Changes a real log while pack is partway through it."""
import os
import subprocess
from pathlib import Path

PROGRAM = os.environ["PROGRAM"]
LOG = subprocess.check_output([PROGRAM, "sample", "-n", "100000"])
LONGER = subprocess.check_output([PROGRAM, "sample", "-n", "110000", "--seed", "2"])


def pack_while(line, meddle):
    """Holds pack after its first block, by not reading its output. Returns what that unpacks to."""
    Path("log").write_bytes(LOG)
    script = f'flowpack() {{ "$PROGRAM" "$@"; }}; {line}'
    packing = subprocess.Popen(["sh", "-c", script], bufsize=0, stdout=subprocess.PIPE, stderr=subprocess.PIPE)
    start = b""
    while len(start) < 8:
        start += packing.stdout.read(8 - len(start))
    meddle()
    rest, said = packing.communicate()
    unpacking = subprocess.run([PROGRAM, "unpack"], input=start + rest, capture_output=True)
    return packing.returncode, said, unpacking.stdout if unpacking.returncode == 0 else unpacking.stderr


def write_at(at, text):
    with open("log", "r+b") as log:
        log.seek(at)
        log.write(text)


def empty_under_writer():
    os.truncate("log", 0)
    write_at(len(LOG), LONGER[:1000])


def copy_over():
    Path("log").write_bytes(LONGER)


CUT_SHORT = b"flowpack: the packed file is cut short\n"
for meddle in (empty_under_writer, copy_over):
    code, said, unpacked = pack_while("flowpack pack log", meddle)
    assert (code, said) == (2, b"flowpack: \"log\": it's busy\n") and unpacked == CUT_SHORT, (meddle, code, said)
