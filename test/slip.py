#!/usr/bin/env python3
"""Builds the program with a slip in its codec, and checks that pack then refuses its own output.

The slip has a model use a field of the record that it's given, which the decoder doesn't have.
"""
import os
import shutil
import struct
import subprocess
from pathlib import Path

PROJECT = Path(__file__).resolve().parent.parent
RIGHT, WRONG = "as_long = start +%", "as_long = record.start +%"
REFUSAL = b"flowpack: the output would not unpack, which is a bug in flowpack: keep the log\n"
WARNING = (
    b"flowpack: 65536 of 65536 lines aren't records, so they pack poorly: "
    b"give the log's layout with --columns and --separator\n"
)


def build_with_slip():
    shutil.copytree(PROJECT / "src", "faulty/src", ignore=shutil.ignore_patterns("*.tests"))
    shutil.copy(PROJECT / "package.stet", "faulty")
    habits = Path("faulty/src/habits.stet")
    assert habits.read_text().count(RIGHT) == 1, "the code has changed, so choose another slip"
    habits.write_text(habits.read_text().replace(RIGHT, WRONG))
    subprocess.run(["stet", "build", "src/main.stet", "--dev", "-o", "tmp/main"], cwd="faulty", check=True)


def right(*arguments, data=b""):
    return subprocess.check_output([os.environ["PROGRAM"], *arguments], input=data)


def faulty(*arguments, data=b""):
    done = subprocess.run(["faulty/tmp/main", *arguments], input=data, capture_output=True)
    return done.returncode, done.stderr, done.stdout


build_with_slip()
records = right("sample", "-n", "500", "--seed", "2")
block_of_notes = b"# a note, only.\n" * (1 << 16)

# A log with no replies doesn't meet the slip.
assert faulty("pack", data=block_of_notes) == (0, WARNING, right("pack", data=block_of_notes))

columns = "start,end,source,source_port,destination,destination_port,other,other"
code, message, printed = faulty("pack", "--columns", columns, data=records)
assert (code, message, printed) == (1, REFUSAL, right("pack", "--columns", columns)[:17])

for good_blocks, log in ((0, records), (1, block_of_notes + records + 2 * block_of_notes)):
    packed, end = right("pack", data=log), 7
    for _ in range(good_blocks):
        end += 12 + struct.unpack_from("<I", packed, end + 4)[0]
    code, message, printed = faulty("pack", "--stats", data=log)
    assert (code, message) == (1, REFUSAL), (code, message)
    assert printed == packed[:end]

    Path("log").write_bytes(log)
    Path("old").write_bytes(b"older")
    for name in ("old", "new"):
        assert faulty("pack", "log", "-o", name) == (1, REFUSAL, b"")
    assert faulty("pack", "log", "-o", "new", "--delete") == (1, REFUSAL, b"")
    assert Path("log").read_bytes() == log
    assert Path("old").read_bytes() == b"older"
    assert sorted(os.listdir()) == ["faulty", "log", "old"]
