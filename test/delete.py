#!/usr/bin/env python3
"""Runs pack --delete on real files, links, pipes and devices, which a simulated machine can't do."""
import contextlib
import fcntl
import itertools
import os
import subprocess
import tempfile
import time
from pathlib import Path

PROGRAM = os.environ["PROGRAM"]
LOG = b"a heading\n1,2,10.0.0.1,40001,10.0.0.2,443,1800,14000\n"
PACKED = subprocess.check_output([PROGRAM, "pack"], input=LOG)
KEPT = 'flowpack: "log" was packed, but not deleted: '
TOP = os.getcwd()


def start_afresh():
    os.chdir(tempfile.mkdtemp(dir=TOP))
    Path("log").write_bytes(LOG)


def shell(line, prefix=""):
    script = f'flowpack() {{ {prefix} "$PROGRAM" "$@"; }}; {line}'
    done = subprocess.run(["sh", "-c", script], stdin=subprocess.DEVNULL, capture_output=True, text=True)
    return done.returncode, done.stderr


def files():
    return {name: (os.lstat(name).st_mode, os.path.isfile(name) and Path(name).read_bytes()) for name in os.listdir()}


# The option changes nothing but the log, whether the output is new or linked to.
SET_UPS = ("true", "ln -s far out", "ln log twin")
for set_up, mode, umask in itertools.product(SET_UPS, ("400", "600", "644"), ("022", "077")):
    results = []
    for ending in ("--delete", "&& rm -f log"):
        start_afresh()
        assert shell(f"{set_up}; chmod {mode} log; umask {umask}; flowpack pack log -o out {ending}") == (0, "")
        results.append(files())
    assert results[0] == results[1] and results[0]["out"][1] == PACKED, (set_up, mode, umask)

for arguments in ("--delete -o out log", "--out=out --delete -- log", '"$PWD/log" -o out --delete', "here/log -o out --delete"):
    start_afresh()
    os.symlink(".", "here")
    assert shell(f"flowpack pack {arguments}") == (0, ""), arguments
    assert sorted(os.listdir()) == ["here", "out"], arguments

# What isn't a regular file is refused, and so is an output that's the log.
start_afresh()
assert shell("ln -s log soft; ln -s nowhere dangling; ln log hard; mkfifo pipe; mkdir folder") == (0, "")
before = files()
for name in ("soft", "dangling", "pipe", "folder", "/dev/null", "/dev/stdin"):
    message = f"flowpack: --delete needs a regular file, and {name} isn't one\n"
    code, said = shell(f"flowpack pack {name} -o out --delete < log")
    assert (code, said.replace('"', ""), files()) == (2, message, before), (name, said)

for arguments in ("log -o soft", "log -o hard", "log -o folder", "log -o /dev/full", "log/x -o out", "x -o hard"):
    failure = shell(f"flowpack pack {arguments}")
    assert failure[0] == 2 and shell(f"flowpack pack {arguments} --delete") == failure, arguments
    assert files() == before, arguments

# A regular file is never replaced, however it's reached.
for set_up in (
    "echo older > out",
    ": > out",
    "echo older > out; chmod 444 out",
    "echo older > far; ln far out",
    "echo older > far; ln -s far out",
    ': > far; ln -s "$PWD/far" near; ln -s near out',
):
    for mode, redirection in itertools.product((0o600, 0o644), ("", "< out", "3>> out")):
        start_afresh()
        os.chmod("log", mode)
        assert shell(set_up) == (0, "")
        before = files()
        refusal = (2, "flowpack: --delete won't replace out, which already exists\n")
        assert (shell(f"flowpack pack log -o out --delete {redirection}"), files()) == (refusal, before), set_up

# A slash after a file's name doesn't get past that, and a plain pack takes it for a missing folder.
start_afresh()
Path("out").write_bytes(b"older")
os.chmod("log", 0o644)
before = files()
assert shell("flowpack pack log -o out/ --delete") == (2, "flowpack: --delete won't replace out/, which already exists\n")
assert shell("flowpack pack log -o out/") == (2, 'flowpack: "out/": no such file or folder\n')
assert files() == before

# Of several logs that are packed to one file at once, one is in it and the rest stay.
for _ in range(20):
    start_afresh()
    logs = {name: name.encode() + LOG * 5000 for name in "abcd"}
    for name, text in logs.items():
        Path(name).write_bytes(text)
    runs = [subprocess.Popen([PROGRAM, "pack", name, "-o", "out", "--delete"], stderr=subprocess.DEVNULL) for name in logs]
    codes = [run.wait() for run in runs]
    assert sorted(codes) == [0, 2, 2, 2], codes
    assert subprocess.check_output([PROGRAM, "unpack", "out"]) == logs.pop("abcd"[codes.index(0)])
    assert {name: Path(name).read_bytes() for name in os.listdir() if name not in ("log", "out")} == logs

# An output that's written in place gets the packed bytes, and the log stays.
for line in (
    "{run} -o /dev/stdout > got",
    "{run} -o /dev/fd/3 3> got",
    "ln -s /dev/stdout screen; {run} -o screen >> got",
    "mkfifo pipe; cat pipe > got & {run} -o pipe; code=$?; wait; exit $code",
):
    start_afresh()
    why = "--delete can't rely on an output that's a stream or a device, or has changed\n"
    assert shell(line.format(run="flowpack pack log --delete")) == (2, KEPT + why), line
    assert (Path("log").read_bytes(), Path("got").read_bytes()) == (LOG, PACKED), line

# Root may delete in any folder. src/deletion.tests has this case on a simulated disk.
if os.geteuid() != 0:
    start_afresh()
    line = "chmod 555 .; flowpack pack log -o ../kept.fp --delete; code=$?; chmod 755 .; exit $code"
    assert shell(line) == (2, KEPT + "access is denied\n")
    assert (Path("log").read_bytes(), Path("../kept.fp").read_bytes()) == (LOG, PACKED)

# Without CAP_LEASE, root can't tell whether another user's log is open for writing.
UNSURE = "it was written in the last ten minutes, and there's no telling if it's still open for writing\n"
if os.geteuid() == 0:
    start_afresh()
    os.chown("log", 1234, 1234)
    with open("log", "ab"):
        assert shell("flowpack pack log -o out --delete", "setpriv --bounding-set -lease") == (2, KEPT + UNSURE)
    assert (Path("log").read_bytes(), Path("out").read_bytes()) == (LOG, PACKED)

    os.utime("log", (time.time() - 601,) * 2)
    assert shell("flowpack pack log -o later --delete", "setpriv --bounding-set -lease") == (0, "")
    assert sorted(os.listdir()) == ["later", "out"]

# A job that guards the log with flock(1) isn't taken for another run.
start_afresh()
with open("log") as guard:
    fcntl.flock(guard, fcntl.LOCK_EX)
    assert shell("flowpack pack log -o out --delete") == (0, "")


def pack_while(meddle):
    """Holds pack between its save and its deletion, by having --stats write to a full pipe."""
    start_afresh()
    ours, theirs = os.pipe()
    os.set_blocking(theirs, False)
    with contextlib.suppress(BlockingIOError):
        while True:
            os.write(theirs, b"\n" * 4096)
    os.set_blocking(theirs, True)
    packing = subprocess.Popen([PROGRAM, "pack", "log", "-o", "out", "--delete", "--stats"], stderr=theirs)
    os.close(theirs)
    with open(ours) as messages:
        while not os.path.exists("out") and packing.poll() is None:
            time.sleep(0.01)
        meddle()
        last_line = messages.read().splitlines()[-1]
    assert Path("out").read_bytes() == PACKED
    return packing.wait(), last_line


for line, left in (("echo more >> log", LOG + b"more\n"), ("mv log log.1; echo next > log", b"next\n")):
    assert pack_while(lambda: shell(line)) == (2, KEPT + "it changed while it was being packed"), line
    assert Path("log").read_bytes() == left, line


def run_again():
    assert shell("flowpack pack log -o out --delete") == (2, "flowpack: log is locked, as by another pack --delete\n")


assert pack_while(run_again)[0] == 0 and os.listdir() == ["out"]
