#!/usr/bin/env python3
"""Runs pack --delete on real files, links, pipes and devices, which a simulated machine can't do."""
import contextlib
import fcntl
import itertools
import os
import subprocess
import time
from pathlib import Path

from helpers import IS_ROOT, PROGRAM, QUIET_SUCCESS, SMALL_LOG, enter_empty_folder, rule, run, shell

PACKED = run("pack", data=SMALL_LOG).stdout
KEPT = 'flowpack: "log" was packed, but not deleted: '


def start_afresh():
    enter_empty_folder()
    Path("log").write_bytes(SMALL_LOG)


def files():
    return {name: (os.lstat(name).st_mode, os.path.isfile(name) and Path(name).read_bytes()) for name in os.listdir()}


def is_packed_and_kept(out):
    return (Path("log").read_bytes(), Path(out).read_bytes()) == (SMALL_LOG, PACKED)


@rule("the option changes nothing but the log, whether the output is new or linked to")
def _():
    set_ups = ("true", "ln -s far out", "ln log twin")
    for set_up, mode, umask in itertools.product(set_ups, ("400", "600", "644"), ("022", "077")):
        results = []
        for ending in ("--delete", "&& rm -f log"):
            start_afresh()
            line = f"{set_up}; chmod {mode} log; umask {umask}; flowpack pack log -o out {ending}"
            assert shell(line) == QUIET_SUCCESS, line
            results.append(files())
        assert results[0] == results[1] and results[0]["out"][1] == PACKED, (set_up, mode, umask)


@rule("the log is deleted however the command line names it")
def _():
    spellings = ("--delete -o out log", "--out=out --delete -- log", '"$PWD/log" -o out --delete', "here/log -o out --delete")
    for arguments in spellings:
        start_afresh()
        os.symlink(".", "here")
        assert shell(f"flowpack pack {arguments}") == QUIET_SUCCESS, arguments
        assert sorted(os.listdir()) == ["here", "out"], arguments


def start_with_odd_files():
    start_afresh()
    assert shell("ln -s log soft; ln -s nowhere dangling; ln log hard; mkfifo pipe; mkdir folder") == QUIET_SUCCESS
    return files()


@rule("an input that isn't a regular file is refused")
def _():
    before = start_with_odd_files()
    for name in ("soft", "dangling", "pipe", "folder", "/dev/null", "/dev/stdin"):
        message = f"flowpack: --delete needs a regular file, and {name} isn't one\n"
        code, said = shell(f"flowpack pack {name} -o out --delete < log")
        assert (code, said.replace('"', ""), files()) == (2, message, before), (name, said)


@rule("what a plain pack refuses, such as an output that's the log, is refused in the same words")
def _():
    before = start_with_odd_files()
    for arguments in ("log -o soft", "log -o hard", "log -o folder", "log -o /dev/full", "log/x -o out", "x -o hard"):
        failure = shell(f"flowpack pack {arguments}")
        assert failure[0] == 2 and shell(f"flowpack pack {arguments} --delete") == failure, arguments
        assert files() == before, arguments


def refusal_to_replace(out):
    return 2, f"flowpack: --delete won't replace {out}, which already exists\n"


@rule("a regular file is never replaced, however it's reached")
def _():
    set_ups = (
        "echo older > out",
        ": > out",
        "echo older > out; chmod 444 out",
        "echo older > far; ln far out",
        "echo older > far; ln -s far out",
        ': > far; ln -s "$PWD/far" near; ln -s near out',
    )
    for set_up, mode, redirection in itertools.product(set_ups, (0o600, 0o644), ("", "< out", "3>> out")):
        start_afresh()
        os.chmod("log", mode)
        assert shell(set_up) == QUIET_SUCCESS
        before = files()
        assert shell(f"flowpack pack log -o out --delete {redirection}") == refusal_to_replace("out"), set_up
        assert files() == before, set_up


@rule("a file's name with a slash after it is refused, and a plain pack takes it for a missing folder")
def _():
    start_afresh()
    Path("out").write_bytes(b"older")
    os.chmod("log", 0o644)
    before = files()
    assert shell("flowpack pack log -o out/ --delete") == refusal_to_replace("out/")
    assert shell("flowpack pack log -o out/") == (2, 'flowpack: "out/": no such file or folder\n')
    assert files() == before


@rule("of several logs that are packed to one file at once, one is in it and the rest stay")
def _():
    for _ in range(20):
        enter_empty_folder()
        logs = {name: name.encode() + SMALL_LOG * 5000 for name in "abcd"}
        for name, text in logs.items():
            Path(name).write_bytes(text)
        runs = [subprocess.Popen([PROGRAM, "pack", name, "-o", "out", "--delete"], stderr=subprocess.DEVNULL) for name in logs]
        codes = [packing.wait() for packing in runs]
        assert sorted(codes) == [0, 2, 2, 2], codes
        assert run("unpack", "out").stdout == logs.pop("abcd"[codes.index(0)])
        assert {name: Path(name).read_bytes() for name in os.listdir() if name != "out"} == logs


@rule("an output that's written in place gets the packed bytes, and the log stays")
def _():
    why = "--delete can't rely on an output that's a stream or a device, or has changed\n"
    for line in (
        "{run} -o /dev/stdout > got",
        "{run} -o /dev/fd/3 3> got",
        "ln -s /dev/stdout screen; {run} -o screen >> got",
        "mkfifo pipe; cat pipe > got & {run} -o pipe; code=$?; wait; exit $code",
    ):
        start_afresh()
        assert shell(line.format(run="flowpack pack log --delete")) == (2, KEPT + why), line
        assert is_packed_and_kept("got"), line


@rule("a log in a read-only folder is packed and kept")
def _():
    if IS_ROOT:
        return  # Root may delete in any folder. src/deletion.tests has this case on a simulated disk.
    start_afresh()
    line = "chmod 555 .; flowpack pack log -o ../kept.fp --delete; code=$?; chmod 755 .; exit $code"
    assert shell(line) == (2, KEPT + "access is denied\n")
    assert is_packed_and_kept("../kept.fp")


@rule("without CAP_LEASE, root keeps another user's log until it has been quiet for ten minutes")
def _():
    if not IS_ROOT:
        return
    without_lease = "setpriv --bounding-set -lease"
    why = "it was written in the last ten minutes, and there's no telling if it's still open for writing\n"
    start_afresh()
    os.chown("log", 1234, 1234)
    with open("log", "ab"):
        assert shell("flowpack pack log -o out --delete", without_lease) == (2, KEPT + why)
    assert is_packed_and_kept("out")

    os.utime("log", (time.time() - 601,) * 2)
    assert shell("flowpack pack log -o later --delete", without_lease) == QUIET_SUCCESS
    assert sorted(os.listdir()) == ["later", "out"]


@rule("a job that guards the log with flock(1) isn't taken for another run")
def _():
    start_afresh()
    with open("log") as guard:
        fcntl.flock(guard, fcntl.LOCK_EX)
        assert shell("flowpack pack log -o out --delete") == QUIET_SUCCESS


def meddle_before_deletion(meddle):
    """Holds pack between its save and its deletion, by having --stats write to a full pipe.

    Returns its exit code and the last line that it said.
    """
    start_afresh()
    ours, theirs = os.pipe()
    os.set_blocking(theirs, False)
    with contextlib.suppress(BlockingIOError):
        while True:
            os.write(theirs, b"\n" * 4096)
    os.set_blocking(theirs, True)
    packing = subprocess.Popen([PROGRAM, "pack", "log", "-o", "out", "--delete", "--stats"], stderr=theirs)
    os.close(theirs)
    with open(ours) as messages:
        while not os.path.exists("out") and packing.poll() is None:
            time.sleep(0.01)
        meddle()
        last_line = messages.read().splitlines()[-1]
    assert Path("out").read_bytes() == PACKED
    return packing.wait(), last_line


@rule("a log that grows or is replaced after the save is kept")
def _():
    for line, left in (("echo more >> log", SMALL_LOG + b"more\n"), ("mv log log.1; echo next > log", b"next\n")):
        assert meddle_before_deletion(lambda: shell(line)) == (2, KEPT + "it changed while it was being packed"), line
        assert Path("log").read_bytes() == left, line


@rule("a second run on a log is refused until the first has deleted it")
def _():
    def run_again():
        assert shell("flowpack pack log -o out --delete") == (2, "flowpack: log is locked, as by another pack --delete\n")

    assert meddle_before_deletion(run_again)[0] == 0 and os.listdir() == ["out"]
