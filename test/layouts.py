#!/usr/bin/env python3
"""Rewrites a million sample records in other layouts, and checks the size that each packs to."""
import functools
import hashlib
import time

from helpers import USUAL_COLUMNS, rule, run

COUNT = 1_000_000
SEPARATORS = {"comma": ",", "tab": "\t", "space": " ", "bar": "|"}

text = run("sample", "-n", str(COUNT)).stdout
usual_counts = run("pack", "--stats", data=text).stderr.splitlines()[:4]
fields = text.decode().replace("\n", ",").split(",")[:-1]
sample = {name: fields[at::8] for at, name in enumerate(USUAL_COLUMNS.split(","))}


def size_of(names, separator, **changed):
    """Returns the bytes per record. The log has to come back, and to pair as the sample does."""
    columns = [changed.get(name) or sample[name] for name in names.split(",")]
    log = ("\n".join(map(SEPARATORS[separator].join, zip(*columns))) + "\n").encode()
    packed = run("pack", "--columns", names, "--separator", separator, "--stats", data=log)
    assert packed.stderr.splitlines()[:4] == usual_counts
    assert run("unpack", data=packed.stdout).stdout == log
    return len(packed.stdout) / COUNT


def check(name, size, limit):
    print(f"{name}: {size:.3f} bytes per record")
    assert size <= limit, (name, size)


@functools.lru_cache(maxsize=None)
def date_of(seconds, middle):
    return time.strftime(f"%Y-%m-%d{middle}%H:%M:%S", time.gmtime(int(seconds)))


def times(spell):
    return {name: [spell(ms[:-3], ms[-3:]) for ms in sample[name]] for name in ("start", "end")}


@rule("with dates, the sample takes at most 3.8 bytes a record, in any order of columns")
def _():
    backward = ",".join(reversed(USUAL_COLUMNS.split(",")))
    shuffled = "destination_port,end,sent,source,destination,start,received,source_port"
    check("dates", size_of(backward, "bar", **times(lambda s, ms: f"{date_of(s, ' ')}.{ms}")), 3.8)
    check("dates with T and Z", size_of(shuffled, "space", **times(lambda s, ms: f"{date_of(s, 'T')}.{ms}Z")), 3.8)


SECONDS = times(lambda s, ms: f"{s}.{ms}")


@functools.lru_cache(maxsize=None)
def size_with_seconds():
    return size_of(USUAL_COLUMNS, "tab", **SECONDS)


@rule("with fractional seconds, the sample takes at most 3.8 bytes a record")
def _():
    check("seconds", size_with_seconds(), 3.8)


@rule("an other column adds little more than what's new in it")
def _():
    ports = zip(sample["source_port"], sample["destination_port"])
    ids = hashlib.shake_256(b"ids").hexdigest(8 * COUNT)
    for name, column, limit in (
        ("a constant", ["eni-0a1b2c3d4e5f"] * COUNT, 0.1),
        ("the protocol", ["UDP" if {"53", "123"} & set(pair) else "TCP" for pair in ports], 0.1),
        ("a packet count", [str(1 + int(sent) // 1400) for sent in sample["sent"]], 0.5),
        ("a random ID of 8 bytes", [ids[at : at + 16] for at in range(0, len(ids), 16)], 8.1),
    ):
        size = size_of("other," + USUAL_COLUMNS, "tab", other=column, **SECONDS)
        check(f"{name} adds", size - size_with_seconds(), limit)
