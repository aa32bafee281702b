#!/usr/bin/env python3
"""Builds the program with a slip in its codec, and checks that pack then refuses its own output.

The slip has a model use a field of the record that it's given, which the decoder doesn't have.
"""
import os
import shutil
import struct
import subprocess
from pathlib import Path

from helpers import rule, run

PROJECT = Path(__file__).resolve().parent.parent
RIGHT, WRONG = "as_long = start +%", "as_long = record.start +%"
REFUSAL = b"flowpack: the output would not unpack, which is a bug in flowpack: keep the log\n"
WARNING = (
    b"flowpack: 65536 of 65536 lines aren't records, so they pack poorly: "
    b"give the log's layout with --columns and --separator\n"
)


def build_with_slip():
    """Returns the faulty program's path."""
    shutil.copytree(PROJECT / "src", "faulty/src", ignore=shutil.ignore_patterns("*.tests"))
    shutil.copy(PROJECT / "package.stet", "faulty")
    habits = Path("faulty/src/habits.stet")
    assert habits.read_text().count(RIGHT) == 1, "the code has changed, so choose another slip"
    habits.write_text(habits.read_text().replace(RIGHT, WRONG))
    subprocess.run(["stet", "build", "src/main.stet", "--dev", "-o", "tmp/main"], cwd="faulty", check=True)
    return os.path.abspath("faulty/tmp/main")


FAULTY = build_with_slip()
RECORDS = run("sample", "-n", "500", "--seed", "2").stdout
BLOCK_OF_NOTES = b"# a note, only.\n" * (1 << 16)

# Logs that meet the slip, each with how many blocks come before that.
SLIPPING_LOGS = ((RECORDS, 0), (BLOCK_OF_NOTES + RECORDS + 2 * BLOCK_OF_NOTES, 1))


def faulty(*arguments, data=b""):
    done = subprocess.run([FAULTY, *arguments], input=data, capture_output=True)
    return done.returncode, done.stderr, done.stdout


@rule("a log with no replies doesn't meet the slip, and packs as usual")
def _():
    assert faulty("pack", data=BLOCK_OF_NOTES) == (0, WARNING, run("pack", data=BLOCK_OF_NOTES).stdout)


@rule("pack prints only the blocks before one that wouldn't unpack")
def _():
    for log, good_blocks in SLIPPING_LOGS:
        packed, end = run("pack", data=log).stdout, 7
        for _ in range(good_blocks):
            end += 12 + struct.unpack_from("<I", packed, end + 4)[0]
        code, message, printed = faulty("pack", "--stats", data=log)
        assert (code, message) == (1, REFUSAL), (code, message)
        assert printed == packed[:end]


@rule("pack checks the blocks of a named layout too")
def _():
    columns = "start,end,source,source_port,destination,destination_port,other,other"
    opening = run("pack", "--columns", columns).stdout[:17]
    assert faulty("pack", "--columns", columns, data=RECORDS) == (1, REFUSAL, opening)


@rule("if a block wouldn't unpack, no file is made, replaced or deleted")
def _():
    for log, _ in SLIPPING_LOGS:
        Path("log").write_bytes(log)
        Path("old").write_bytes(b"older")
        for name in ("old", "new"):
            assert faulty("pack", "log", "-o", name) == (1, REFUSAL, b"")
        assert faulty("pack", "log", "-o", "new", "--delete") == (1, REFUSAL, b"")
        assert Path("log").read_bytes() == log
        assert Path("old").read_bytes() == b"older"
        assert sorted(os.listdir()) == ["log", "old"]
