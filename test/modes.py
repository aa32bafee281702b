#!/usr/bin/env python3
"""Checks who may read the files that the built program makes."""
import itertools
import os
import shutil
import stat
from pathlib import Path

from helpers import IS_ROOT, QUIET_SUCCESS, SMALL_LOG, rule, run, shell

PACKED = run("pack", data=SMALL_LOG).stdout

# Each command, with its input and its result.
JOBS = (("pack", SMALL_LOG, PACKED), ("unpack", PACKED, SMALL_LOG))

# Modes don't stop root unless it gives up its capabilities.
OBEYING_MODES = "setpriv --bounding-set -all --inh-caps -all" if IS_ROOT else ""

# Every way to give a command a regular file, and some ways to give it something else.
FILES = (
    "{run} in",
    "{run} soft",
    "{run} < in",
    "{run} - < in",
    "{run} /dev/stdin < in",
    "{run} <> in",
    "{run} /dev/fd/3 3< in",
    "(read -r heading; {run}) < headed",
    "(rm in; {run}) < in",
    "chmod 600 spare; {run} in < spare",
    "chmod 644 spare; {run} in < spare",
)
STREAMS = (
    "cat in | {run}",
    "cat in | {run} /dev/stdin",
    "mkfifo -m 600 pipe; cat in > pipe & {run} pipe",
    "mkfifo -m 600 pipe; cat in > pipe & {run} < pipe",
)

# What -o names, and the file that gets the result. Only `old` is there already.
OUTPUTS = (
    ("new", "new"),
    ("deep/new", "deep/new"),
    ("to-new", "deep/new"),
    ("deep/to-link", "deep/new"),
    ("old", "old"),
    ("to-old", "old"),
)
OLD_MODE = 0o664


def expect_success(line, umask=0o022, prefix=""):
    ending = shell(f"set -e; umask {umask:03o}; {line}", prefix)
    assert ending == QUIET_SUCCESS, (line, ending)


def mode_of(path):
    return stat.S_IMODE(os.stat(path).st_mode)


def set_up(given, mode):
    shutil.rmtree("work", ignore_errors=True)
    os.makedirs("work/deep")
    for name, contents in (("in", given), ("headed", b"skipped\n" + given), ("spare", b"")):
        Path("work", name).write_bytes(contents)
        os.chmod(f"work/{name}", mode)
    Path("work/old").write_bytes(b"")
    os.chmod("work/old", OLD_MODE)
    for link, to in (("soft", "in"), ("to-new", "deep/new"), ("deep/to-link", "../to-new"), ("to-old", "old")):
        os.symlink(to, f"work/{link}")


def check_mode(command, given, expected, source, output, mode, umask):
    named, written = output
    set_up(given, mode)
    line = source.format(run=f"flowpack {command} -o {named}")
    expect_success(f"cd work; {line}", umask)

    is_private = source in FILES and not mode & stat.S_IROTH
    wanted = OLD_MODE if written == "old" else 0o600 if is_private else 0o666 & ~umask
    result = Path("work", written)
    assert (mode_of(result), result.read_bytes()) == (wanted, expected), (line, oct(mode), oct(umask))


@rule("a private log stays private when it's packed, and when it's unpacked again")
def _():
    Path("log").write_bytes(SMALL_LOG)
    os.chmod("log", 0o600)
    expect_success("flowpack pack log -o log.fp")
    assert mode_of("log.fp") == 0o600, oct(mode_of("log.fp"))
    expect_success("flowpack unpack log.fp -o back")
    assert mode_of("back") == 0o600, oct(mode_of("back"))


@rule("a new file is private just when its input is a private file, and an old one keeps its mode")
def _():
    for job, source, output, mode in itertools.product(JOBS, FILES + STREAMS, OUTPUTS, (0o600, 0o644)):
        check_mode(*job, source, output, mode, 0o022)


@rule("a file is private if others may not read it, and the umask decides the usual mode")
def _():
    modes, umasks = (0o400, 0o640, 0o660, 0o773, 0o404, 0o604, 0o777), (0, 0o002, 0o027, 0o077)
    for job, source, mode, umask in itertools.product(JOBS, (FILES[0], STREAMS[0]), modes, umasks):
        check_mode(*job, source, OUTPUTS[0], mode, umask)


@rule("an output that's written in place gets the result, whether the input is private or not")
def _():
    lines = (
        "{run} >> old",
        "{run} -o /dev/stdout >> old",
        "{run} -o /dev/stdout | cat >> old",
        "{run} -o /dev/stderr 2>> old",
        "{run} -o /dev/fd/3 3>> old",
        "ln -s /dev/stdout screen; {run} -o screen >> old",
        "mkfifo pipe; cat pipe >> old & {run} -o pipe; wait",
    )
    for (command, given, expected), line, mode in itertools.product(JOBS, lines, (0o600, 0o644)):
        set_up(given, mode)
        before = os.stat("work/old")
        expect_success("cd work; " + line.format(run=f"flowpack {command} in"))
        assert (mode_of("work/old"), Path("work/old").read_bytes()) == (OLD_MODE, expected), line
        assert os.path.samestat(before, os.stat("work/old")), line
        expect_success(f"flowpack {command} work/in -o /dev/null")


@rule("a sample gets the usual mode")
def _():
    expect_success("flowpack sample -o made")
    assert mode_of("made") == 0o644


def left_in_folder(folder_mode, command, out, mode, umask):
    """Returns each file that a command leaves in a folder, which is another user's if it can be."""
    set_up(PACKED, mode)
    if IS_ROOT:
        os.chown("work/deep", 1234, 1234)
    os.chmod("work/deep", folder_mode)
    expect_success(f"cd work; flowpack {command} -o {out}", umask, OBEYING_MODES)
    os.chmod("work/deep", 0o755)
    return {path.name: (mode_of(path), path.read_bytes()) for path in Path("work/deep").iterdir()}


@rule("any folder that may be written gets just what an ordinary one does")
def _():
    commands = ("pack in", "pack in --delete", "pack < in", "unpack in", "sample")
    for case in itertools.product(commands, ("deep/new", "to-new"), (0o600, 0o644), (0o002, 0o027)):
        ordinary = left_in_folder(0o777, *case)
        assert "new" in ordinary, case
        for folder_mode in (0o333, 0o1333, 0o1777) + ((0o733, 0o1733) if IS_ROOT else ()):
            assert left_in_folder(folder_mode, *case) == ordinary, (oct(folder_mode), case)
