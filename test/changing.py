#!/usr/bin/env python3
"""Changes a real file while pack or unpack is partway through it."""
import os
import signal
import subprocess
import time
from pathlib import Path

from helpers import PROGRAM, QUIET_SUCCESS, rule, run, shell, shell_command

LOG = run("sample", "-n", "100000").stdout
LONGER = run("sample", "-n", "110000", "--seed", "2").stdout

# This one takes long enough that a run can be stopped partway through it.
DAY = run("sample", "-n", "500000").stdout
PACKED_DAY = run("pack", data=DAY).stdout


def busy(name):
    return 2, f'flowpack: "{name}": it\'s busy\n'


def meddle_after_first_block(line, meddle):
    """Holds pack after its first block, by not reading its output.

    Returns how it ends, and what its output unpacks to or else why that's refused.
    """
    Path("log").write_bytes(LOG)
    packing = subprocess.Popen(shell_command(line), bufsize=0, stdout=subprocess.PIPE, stderr=subprocess.PIPE)
    start = b""
    while len(start) < 8:
        start += packing.stdout.read(8 - len(start))
    meddle()
    rest, said = packing.communicate()
    unpacking = subprocess.run([PROGRAM, "unpack"], input=start + rest, capture_output=True)
    return (packing.returncode, said.decode()), unpacking.stdout if unpacking.returncode == 0 else unpacking.stderr


def write_at(at, text):
    with open("log", "r+b") as log:
        log.seek(at)
        log.write(text)


def empty_under_writer():
    os.truncate("log", 0)
    write_at(len(LOG), LONGER[:1000])


def copy_over():
    Path("log").write_bytes(LONGER)


def rotate():
    os.rename("log", "log.1")
    copy_over()


# Every way to give pack a regular file, and how many bytes of it come before those that it reads.
SKIPPED = 5000
ROUTES = (
    ("flowpack pack log", 0),
    ("flowpack pack < log", 0),
    ("flowpack pack - <> log", 0),
    ("flowpack pack /dev/stdin < log", 0),
    ("flowpack pack /dev/fd/3 3< log", 0),
    (f"(dd bs={SKIPPED} count=1 > /dev/null 2>&1; flowpack pack) < log", SKIPPED),
)


@rule("a log that shrinks, or loses the first 4,096 bytes that were read, is refused as busy")
def _():
    for line, first in ROUTES:
        changes = (
            empty_under_writer,
            copy_over,
            lambda: os.truncate("log", 0),
            lambda: os.truncate("log", len(LOG) - 1),
            lambda: write_at(first, b"#"),
            lambda: write_at(first + 4095, b"#"),
        )
        for at, meddle in enumerate(changes):
            (code, said), unpacked = meddle_after_first_block(line, meddle)
            assert code == 2 and said.endswith(": it's busy\n"), (line, at, code, said)
            assert unpacked == b"flowpack: the packed file is cut short\n", (line, at)


@rule("a change is harmless if it leaves those bytes, and any that are still to be read")
def _():
    for line, first in ROUTES:
        changes = (rotate, lambda: os.remove("log"), lambda: os.utime("log"), lambda: write_at(first + 4096, b"#"))
        for at, meddle in enumerate(changes):
            assert meddle_after_first_block(line, meddle) == (QUIET_SUCCESS, LOG[first:]), (line, at)


@rule("added lines are left out, unless standard input is partly read or open for writing too")
def _():
    for line, first in ROUTES:
        added = b"more\n" if first or "<>" in line else b""
        result = meddle_after_first_block(line, lambda: write_at(len(LOG), b"more\n"))
        assert result == (QUIET_SUCCESS, LOG[first:] + added), line


@rule("an output that's written in place isn't blamed for a log that changes")
def _():
    os.mkfifo("pipe")
    for line in ("{run}", "{run} -o /dev/stdout", "{run} -o /dev/fd/3 3>&1", "cat pipe & {run} -o pipe"):
        ending, _ = meddle_after_first_block(line.format(run="flowpack pack log"), lambda: os.truncate("log", 0))
        assert ending == busy("log"), (line, ending)


@rule("a file in /proc, which is made anew for each read, isn't held to what it had")
def _():
    name = "/proc/sys/kernel/random/uuid"
    if os.path.exists(name):
        for source in (name, f"< {name}"):
            assert shell(f"flowpack pack {source} -o out") == QUIET_SUCCESS, source


def unfinished_size():
    return sum(path.stat().st_size for path in Path().glob(".*.saving~"))


def meddle_during_save(line, given, whole_size, meddle):
    """Stops a run once its -o file is partly written. Returns how it ends, and any file that it adds."""
    for _ in range(20):
        Path("log").write_bytes(given)
        os.chmod("log", 0o644)
        before = set(os.listdir())
        saving = subprocess.Popen(["sh", "-c", f'exec "$PROGRAM" {line}'], umask=0o022, stderr=subprocess.PIPE, text=True)
        while True:
            time.sleep(0.01)
            os.kill(saving.pid, signal.SIGSTOP)
            if os.waitid(os.P_PID, saving.pid, os.WSTOPPED | os.WEXITED | os.WNOWAIT).si_code != os.CLD_STOPPED:
                is_partway = False
                break
            if unfinished_size() > 0:
                is_partway = unfinished_size() < whole_size / 2
                break
            os.kill(saving.pid, signal.SIGCONT)

        try:
            if is_partway:
                meddle()
        finally:
            os.kill(saving.pid, signal.SIGCONT)
        said = saving.communicate()[1]
        if is_partway:
            return (saving.returncode, said), set(os.listdir()) - before

        # On a busy machine, the run may get too far before it's stopped.
        assert (saving.returncode, said) == QUIET_SUCCESS, (line, said)
        os.remove("new")
    raise AssertionError(f"couldn't stop {line} partway")


@rule("it's pack's input that's busy, even once some of a new file is written")
def _():
    changes = (lambda: os.truncate("log", 0), lambda: os.truncate("log", len(DAY) - 1), lambda: write_at(0, b"#"))
    for line, name in (
        ("pack log -o new", "log"),
        ("pack log -o new --delete", "log"),
        ("pack -o new < log", "standard input"),
        ("pack -o new <> log", "standard input"),
    ):
        for at, meddle in enumerate(changes):
            result = meddle_during_save(line, DAY, len(PACKED_DAY), meddle)
            assert result == (busy(name), set()), (line, at, result)


@rule("it's unpack's input that's busy, even once some of a new file is written")
def _():
    for line, name in (("unpack log -o new", "log"), ("unpack -o new < log", "standard input")):
        result = meddle_during_save(line, PACKED_DAY, len(DAY), lambda: os.truncate("log", 0))
        assert result == (busy(name), set()), (line, result)


@rule("it's the output that's busy for any other run, while pack --delete is writing it")
def _():
    def run_others():
        Path("day.fp").write_bytes(PACKED_DAY)
        for mode in (0o600, 0o644):
            os.chmod("day.fp", mode)
            for line in ("pack day.fp", "pack day.fp --delete", "unpack day.fp", "sample"):
                ending = shell(f"flowpack {line} -o new")
                assert ending == busy("new"), (line, ending)
        os.remove("day.fp")

    assert meddle_during_save("pack log -o new --delete", DAY, len(PACKED_DAY), run_others) == (QUIET_SUCCESS, {"new"})
    assert Path("new").read_bytes() == PACKED_DAY
