#!/usr/bin/env python3
"""Runs the built program with its standard streams redirected, which a simulated machine can't do."""
import subprocess
from pathlib import Path

LOG = b"a heading\n1,2,10.0.0.1,40001,10.0.0.2,443,1800,14000\n"
SAME_FILE = b"flowpack: the output would replace the input\n"


def shell(line):
    script = f'flowpack() {{ "$PROGRAM" "$@"; }}; {line}'
    done = subprocess.run(["sh", "-c", script], stdin=subprocess.DEVNULL, capture_output=True)
    return done.returncode, done.stderr


for line in ("flowpack pack -o log < log", "flowpack pack log >> log"):
    Path("log").write_bytes(LOG)
    assert (shell(line), Path("log").read_bytes()) == ((2, SAME_FILE), LOG), line
