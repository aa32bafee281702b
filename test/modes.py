#!/usr/bin/env python3
"""Checks who may read the files that the built program makes."""
import itertools
import os
import shutil
import stat
import subprocess
from pathlib import Path

LOG = b"a heading\n1,2,10.0.0.1,40001,10.0.0.2,443,1800,14000\n"

# Modes don't stop root unless it gives up its capabilities.
IS_ROOT = os.geteuid() == 0
OBEYING_MODES = "setpriv --bounding-set -all --inh-caps -all" if IS_ROOT else ""


def shell(line, umask=0o022, prefix=""):
    script = f'flowpack() {{ {prefix} "$PROGRAM" "$@"; }}; {line}'
    subprocess.run(["sh", "-ec", script], stdin=subprocess.DEVNULL, umask=umask, check=True)


def mode_of(path):
    return stat.S_IMODE(os.stat(path).st_mode)


Path("log").write_bytes(LOG)
os.chmod("log", 0o600)
shell("flowpack pack log -o log.fp")
assert mode_of("log.fp") == 0o600, oct(mode_of("log.fp"))
shell("flowpack unpack log.fp -o back")
assert mode_of("back") == 0o600, oct(mode_of("back"))

# Every way to give a command a regular file, and some ways to give it something else.
FILES = (
    "{run} in",
    "{run} soft",
    "{run} < in",
    "{run} - < in",
    "{run} /dev/stdin < in",
    "{run} <> in",
    "{run} /dev/fd/3 3< in",
    "(read -r heading; {run}) < headed",
    "(rm in; {run}) < in",
    "chmod 600 spare; {run} in < spare",
    "chmod 644 spare; {run} in < spare",
)
STREAMS = (
    "cat in | {run}",
    "cat in | {run} /dev/stdin",
    "mkfifo -m 600 pipe; cat in > pipe & {run} pipe",
    "mkfifo -m 600 pipe; cat in > pipe & {run} < pipe",
)

# What -o names, and the file that gets the result. Only `old` is there already.
OUTPUTS = (
    ("new", "new"),
    ("deep/new", "deep/new"),
    ("to-new", "deep/new"),
    ("deep/to-link", "deep/new"),
    ("old", "old"),
    ("to-old", "old"),
)
OLD_MODE = 0o664


def set_up(given, mode):
    shutil.rmtree("work", ignore_errors=True)
    os.makedirs("work/deep")
    for name, contents in (("in", given), ("headed", b"skipped\n" + given), ("spare", b"")):
        Path("work", name).write_bytes(contents)
        os.chmod(f"work/{name}", mode)
    Path("work/old").write_bytes(b"")
    os.chmod("work/old", OLD_MODE)
    for link, to in (("soft", "in"), ("to-new", "deep/new"), ("deep/to-link", "../to-new"), ("to-old", "old")):
        os.symlink(to, f"work/{link}")


def check(command, given, expected, source, output, mode, umask):
    named, written = output
    set_up(given, mode)
    line = source.format(run=f"flowpack {command} -o {named}")
    shell(f"cd work; {line}", umask)

    is_private = source in FILES and not mode & stat.S_IROTH
    wanted = OLD_MODE if written == "old" else 0o600 if is_private else 0o666 & ~umask
    result = Path("work", written)
    assert (mode_of(result), result.read_bytes()) == (wanted, expected), (line, oct(mode), oct(umask))


def check_written_in_place(command, given, expected):
    """An output that isn't a file to replace gets the result, whether the input is private or not."""
    lines = (
        "{run} >> old",
        "{run} -o /dev/stdout >> old",
        "{run} -o /dev/stdout | cat >> old",
        "{run} -o /dev/stderr 2>> old",
        "{run} -o /dev/fd/3 3>> old",
        "ln -s /dev/stdout screen; {run} -o screen >> old",
        "mkfifo pipe; cat pipe >> old & {run} -o pipe; wait",
    )
    for line, mode in itertools.product(lines, (0o600, 0o644)):
        set_up(given, mode)
        before = os.stat("work/old")
        shell("cd work; " + line.format(run=f"flowpack {command} in"))
        assert (mode_of("work/old"), Path("work/old").read_bytes()) == (OLD_MODE, expected), line
        assert os.path.samestat(before, os.stat("work/old")), line
        shell(f"flowpack {command} work/in -o /dev/null")


packed = Path("log.fp").read_bytes()
for job in (("pack", LOG, packed), ("unpack", packed, LOG)):
    for source, output, mode in itertools.product(FILES + STREAMS, OUTPUTS, (0o600, 0o644)):
        check(*job, source, output, mode, 0o022)
    modes = (0o400, 0o640, 0o660, 0o773, 0o404, 0o604, 0o777)
    for source, mode, umask in itertools.product((FILES[0], STREAMS[0]), modes, (0, 0o002, 0o027, 0o077)):
        check(*job, source, OUTPUTS[0], mode, umask)
    check_written_in_place(*job)

shell("flowpack sample -o made")
assert mode_of("made") == 0o644


def left_in_folder(folder_mode, command, out, mode, umask):
    """Returns each file that a command leaves in a folder, which is another user's if it can be."""
    set_up(packed, mode)
    if IS_ROOT:
        os.chown("work/deep", 1234, 1234)
    os.chmod("work/deep", folder_mode)
    shell(f"cd work; flowpack {command} -o {out}", umask, OBEYING_MODES)
    os.chmod("work/deep", 0o755)
    return {path.name: (mode_of(path), path.read_bytes()) for path in Path("work/deep").iterdir()}


# Any folder that may be written gets just what an ordinary one does.
commands = ("pack in", "pack in --delete", "pack < in", "unpack in", "sample")
for case in itertools.product(commands, ("deep/new", "to-new"), (0o600, 0o644), (0o002, 0o027)):
    ordinary = left_in_folder(0o777, *case)
    assert "new" in ordinary, case
    for folder_mode in (0o333, 0o1333, 0o1777) + ((0o733, 0o1733) if IS_ROOT else ()):
        assert left_in_folder(folder_mode, *case) == ordinary, (oct(folder_mode), case)
