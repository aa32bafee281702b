#!/usr/bin/env python3
"""Changes a real file while pack or unpack is partway through it."""
import os
import signal
import subprocess
import time
from pathlib import Path

PROGRAM = os.environ["PROGRAM"]
LOG = subprocess.check_output([PROGRAM, "sample", "-n", "100000"])
LONGER = subprocess.check_output([PROGRAM, "sample", "-n", "110000", "--seed", "2"])


def pack_while(line, meddle):
    """Holds pack after its first block, by not reading its output. Returns what that unpacks to."""
    Path("log").write_bytes(LOG)
    script = f'flowpack() {{ "$PROGRAM" "$@"; }}; {line}'
    packing = subprocess.Popen(["sh", "-c", script], bufsize=0, stdout=subprocess.PIPE, stderr=subprocess.PIPE)
    start = b""
    while len(start) < 8:
        start += packing.stdout.read(8 - len(start))
    meddle()
    rest, said = packing.communicate()
    unpacking = subprocess.run([PROGRAM, "unpack"], input=start + rest, capture_output=True)
    return packing.returncode, said, unpacking.stdout if unpacking.returncode == 0 else unpacking.stderr


def write_at(at, text):
    with open("log", "r+b") as log:
        log.seek(at)
        log.write(text)


def empty_under_writer():
    os.truncate("log", 0)
    write_at(len(LOG), LONGER[:1000])


def copy_over():
    Path("log").write_bytes(LONGER)


def rotate():
    os.rename("log", "log.1")
    copy_over()


# Every way to give pack a regular file, and how many bytes of it come before those that it reads.
SKIPPED = 5000
ROUTES = (
    ("flowpack pack log", 0),
    ("flowpack pack < log", 0),
    ("flowpack pack - <> log", 0),
    ("flowpack pack /dev/stdin < log", 0),
    ("flowpack pack /dev/fd/3 3< log", 0),
    (f"(dd bs={SKIPPED} count=1 > /dev/null 2>&1; flowpack pack) < log", SKIPPED),
)

for line, first in ROUTES:
    refused = (
        empty_under_writer,
        copy_over,
        lambda: os.truncate("log", 0),
        lambda: os.truncate("log", len(LOG) - 1),
        lambda: write_at(first, b"#"),
        lambda: write_at(first + 4095, b"#"),
    )
    for at, meddle in enumerate(refused):
        code, said, unpacked = pack_while(line, meddle)
        assert code == 2 and said.endswith(b": it's busy\n"), (line, at, code, said)
        assert unpacked == b"flowpack: the packed file is cut short\n", (line, at)

    # None of these touches the first 4,096 bytes that were read, or any that are still to be.
    harmless = (rotate, lambda: os.remove("log"), lambda: os.utime("log"), lambda: write_at(first + 4096, b"#"))
    for at, meddle in enumerate(harmless):
        assert pack_while(line, meddle) == (0, b"", LOG[first:]), (line, at)

    # Standard input that's partly read, or open for writing, is read on to its new end.
    added = b"more\n" if first or "<>" in line else b""
    assert pack_while(line, lambda: write_at(len(LOG), b"more\n")) == (0, b"", LOG[first:] + added), line

# An output that's written in place isn't blamed either.
os.mkfifo("pipe")
for line in ("{run}", "{run} -o /dev/stdout", "{run} -o /dev/fd/3 3>&1", "cat pipe & {run} -o pipe"):
    ending = pack_while(line.format(run="flowpack pack log"), lambda: os.truncate("log", 0))
    assert ending[:2] == (2, b'flowpack: "log": it\'s busy\n'), (line, ending[:2])

# A file in /proc is made anew for each read, so it isn't held to what it had.
for line in ("/proc/sys/kernel/random/uuid", "< /proc/sys/kernel/random/uuid"):
    if os.path.exists(line.lstrip("< ")):
        subprocess.run(f'"$PROGRAM" pack {line} -o out', shell=True, check=True)


def unfinished_size():
    return sum(path.stat().st_size for path in Path().glob(".*.saving~"))


def save_while(line, given, whole_size, meddle):
    """Stops a run once its -o file is partly written. Returns how it ends, and any file that it adds."""
    for _ in range(20):
        Path("log").write_bytes(given)
        before = set(os.listdir())
        run = subprocess.Popen(["sh", "-c", f'exec "$PROGRAM" {line}'], umask=0o022, stderr=subprocess.PIPE, text=True)
        while True:
            time.sleep(0.01)
            os.kill(run.pid, signal.SIGSTOP)
            if os.waitid(os.P_PID, run.pid, os.WSTOPPED | os.WEXITED | os.WNOWAIT).si_code != os.CLD_STOPPED:
                is_partway = False
                break
            if unfinished_size() > 0:
                is_partway = unfinished_size() < whole_size / 2
                break
            os.kill(run.pid, signal.SIGCONT)

        try:
            if is_partway:
                meddle()
        finally:
            os.kill(run.pid, signal.SIGCONT)
        said = run.communicate()[1]
        if is_partway:
            return run.returncode, said, set(os.listdir()) - before

        # On a busy machine, the run may get too far before it's stopped.
        assert (run.returncode, said) == (0, ""), (line, said)
        os.remove("new")
    raise AssertionError(f"couldn't stop {line} partway")


# It's the input that's busy, even once some of a new file is written.
DAY = subprocess.check_output([PROGRAM, "sample", "-n", "500000"])
PACKED_DAY = subprocess.check_output([PROGRAM, "pack"], input=DAY)
os.chmod("log", 0o644)
for line, name in (
    ("pack log -o new", "log"),
    ("pack log -o new --delete", "log"),
    ("pack -o new < log", "standard input"),
    ("pack -o new <> log", "standard input"),
):
    refused = (lambda: os.truncate("log", 0), lambda: os.truncate("log", len(DAY) - 1), lambda: write_at(0, b"#"))
    for at, meddle in enumerate(refused):
        ending = save_while(line, DAY, len(PACKED_DAY), meddle)
        assert ending == (2, f'flowpack: "{name}": it\'s busy\n', set()), (line, at, ending)

for line, name in (("unpack log -o new", "log"), ("unpack -o new < log", "standard input")):
    ending = save_while(line, PACKED_DAY, len(DAY), lambda: os.truncate("log", 0))
    assert ending == (2, f'flowpack: "{name}": it\'s busy\n', set()), (line, ending)


def run_others():
    Path("day.fp").write_bytes(PACKED_DAY)
    for mode in (0o600, 0o644):
        os.chmod("day.fp", mode)
        for line in ("pack day.fp", "pack day.fp --delete", "unpack day.fp", "sample"):
            other = subprocess.run([PROGRAM, *line.split(), "-o", "new"], capture_output=True, text=True)
            assert (other.returncode, other.stderr) == (2, 'flowpack: "new": it\'s busy\n'), (line, other)
    os.remove("day.fp")


# It's the output that's busy for any other run, while pack --delete is writing it.
assert save_while("pack log -o new --delete", DAY, len(PACKED_DAY), run_others) == (0, "", {"new"})
assert Path("new").read_bytes() == PACKED_DAY
