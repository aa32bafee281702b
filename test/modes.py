#!/usr/bin/env python3
"""Checks who may read the files that the built program makes."""
import os
import stat
import subprocess
from pathlib import Path

LOG = b"a heading\n1,2,10.0.0.1,40001,10.0.0.2,443,1800,14000\n"


def shell(line, umask=0o022):
    script = f'flowpack() {{ "$PROGRAM" "$@"; }}; {line}'
    subprocess.run(["sh", "-ec", script], stdin=subprocess.DEVNULL, umask=umask, check=True)


def mode_of(path):
    return stat.S_IMODE(os.stat(path).st_mode)


Path("log").write_bytes(LOG)
os.chmod("log", 0o600)
shell("flowpack pack log -o log.fp")
assert mode_of("log.fp") == 0o600, oct(mode_of("log.fp"))
shell("flowpack unpack log.fp -o back")
assert mode_of("back") == 0o600, oct(mode_of("back"))
