#!/usr/bin/env python3
"""Checks that neither packing nor unpacking takes more memory as the input gets longer.

Each log is piped through both commands at once. Their peaks are read when the tables have filled,
and again after 1,500 more pieces of input. A log that needs longer to settle has a reading between.
"""
import filecmp
import hashlib
import os
import subprocess
import sys
import threading

from helpers import PROGRAM, rule, run

if not os.path.exists("/proc/self/status"):
    with open(os.environ["SKIP_FILE"], "w") as reason:
        reason.write("it reads a running program's peak memory from /proc")
    sys.exit(0)

MB = 1 << 20
MAX_PEAK = 64 * MB
MAX_GROWTH = 2 * MB  # Keeping just two bytes for each record would be more.
WARM_UP = 500  # Pieces before the first reading.
PIECES = 1500  # Between the last two readings.
LINES = 1000  # In each piece.
ROUNDS = 2000  # Of joined parts. That's more than a pipe holds.


def strangers(piece):
    """Each request is between two new machines, on changing ports, and is never answered."""
    return "".join(
        f"{n},{n},2001:db8::{n // 65535 + 1:x}:{n % 65535 + 1:x},{n % 65536},"
        f"10.{n >> 16}.{n >> 8 & 255}.{n & 255},{n // 16 % 65536},{n},0\n"
        for n in range(piece * LINES, (piece + 1) * LINES)
    ).encode()


def answered(piece):
    """Each request is answered at once, so its slot keeps being used again."""
    client, server = f"10.0.0.1,{piece}", "10.0.0.2,80"
    return f"1,2,{client},{server},3,4\n1,2,{server},{client},4,3\n".encode() * LINES


def one_line(piece):
    return b"1234567," * (2 * LINES)


def noise(piece):
    """Every block is stored, and the model starts afresh each time."""
    return hashlib.shake_256(str(piece).encode()).digest(16 * LINES)


FLOW = "source,source_port,destination,destination_port"


def always_new(piece):
    """Every time, count and other column is new on every line, and none is a time or a count."""
    return "".join(
        f"10.0.0.1,{piece},10.0.0.2,{n % 65536},s{n},e{n},-{n},0{n},{n * n},id{n * n:x}\n"
        for n in range(piece * LINES // 2, (piece + 1) * LINES // 2)
    ).encode()


def widest(piece):
    """Lines have the most columns and the most bytes, which move from column to column."""
    lines = []
    for n in range(piece * 4, (piece + 1) * 4):
        others = [f"{n:x}"] * 60
        room = 4096 - len(",".join(["::1,1,::2,2", *others]) + "\n")
        others[n % 60] += hashlib.shake_256(str(n).encode()).hexdigest(room)[:room]
        lines.append(",".join(["::1,1,::2,2", *others]) + "\n")
    return "".join(lines).encode()


def peak_of(process):
    with open(f"/proc/{process.pid}/status") as status:
        return next(int(line.split()[1]) * 1024 for line in status if line.startswith("VmHWM:"))


def check(make_piece, *options, settled_at=WARM_UP, max_settling=0):
    pack = subprocess.Popen([PROGRAM, "pack", *options], stdin=subprocess.PIPE, stdout=subprocess.PIPE)
    unpack = subprocess.Popen([PROGRAM, "unpack"], stdin=pack.stdout, stdout=subprocess.PIPE)
    pack.stdout.close()
    sent, returned = hashlib.sha256(), hashlib.sha256()

    def read_back():
        while chunk := unpack.stdout.read(MB):
            returned.update(chunk)

    reader = threading.Thread(target=read_back)
    reader.start()
    peaks = {}
    with pack.stdin:
        for piece in range(settled_at + PIECES):
            if piece in (WARM_UP, settled_at):
                peaks[piece] = peak_of(pack), peak_of(unpack)
            text = make_piece(piece)
            sent.update(text)
            pack.stdin.write(text)
        late = peak_of(pack), peak_of(unpack)

    reader.join()
    assert (pack.wait(), unpack.wait()) == (0, 0)
    assert sent.digest() == returned.digest()
    for command, first, before, after in zip(("pack", "unpack"), peaks[WARM_UP], peaks[settled_at], late):
        print(f"{make_piece.__name__}: {command} took {first / MB:.1f} MB, {before / MB:.1f} and then {after / MB:.1f}")
        assert before - first <= max_settling
        assert after <= MAX_PEAK and after - before <= MAX_GROWTH


@rule("memory stops growing in the usual layout, whatever the lines hold")
def _():
    for make_piece in (strangers, answered, one_line, noise):
        check(make_piece)


@rule("memory stops growing in a named layout, even if every column is always new")
def _():
    check(always_new, "--columns", FLOW + ",start,end,sent,received,other,other")


@rule("memory stops growing with the widest lines")
def _():
    # These blocks take about 5,000 pieces to touch all of the heap that the first few have mapped.
    # That adds 3 to 5 MB, and keeping an eighth of their text would add over 10.
    check(widest, "--columns", FLOW + ",other" * 60, settled_at=6000, max_settling=10 * MB)


@rule("files that are named on the command line aren't held whole")
def _():
    with open("log", "wb") as log:
        for _ in range(MAX_PEAK // MB + 16):
            log.write(hashlib.shake_256(b"noise").digest(MB))

    for arguments in (["pack", "log", "-o", "packed"], ["unpack", "packed", "-o", "back"]):
        _, status, usage = os.wait4(os.spawnv(os.P_NOWAIT, PROGRAM, [PROGRAM, *arguments]), 0)
        assert status == 0 and usage.ru_maxrss * 1024 <= MAX_PEAK, (arguments, status, usage)
    assert filecmp.cmp("log", "back", shallow=False)


@rule("unpacking keeps nothing of the parts that it has passed, even empty ones")
def _():
    logs = (b"", answered(1)[:2000], b"no line end")
    parts = b"".join(run("pack", data=log).stdout for log in logs)
    with open("joined", "wb") as joined:
        unpack = subprocess.Popen([PROGRAM, "unpack"], stdin=subprocess.PIPE, stdout=joined)
    with unpack.stdin:
        unpack.stdin.write(parts * ROUNDS)
        before = peak_of(unpack)
        unpack.stdin.write(parts * 3 * ROUNDS)
        after = peak_of(unpack)

    assert unpack.wait() == 0
    with open("joined", "rb") as joined:
        assert joined.read() == b"".join(logs) * 4 * ROUNDS
    print(f"parts: unpack took {before / MB:.1f} MB, and then {after / MB:.1f}")
    assert after <= MAX_PEAK and after - before <= MAX_GROWTH
