#!/usr/bin/env python3
"""Rewrites a million sample records in other layouts, and checks the size that each packs to."""
import functools
import hashlib
import os
import subprocess
import time

COUNT = 1_000_000
SEPARATORS = {"comma": ",", "tab": "\t", "space": " ", "bar": "|"}
USUAL = "start,end,source,source_port,destination,destination_port,sent,received"


def run(arguments, data=b""):
    done = subprocess.run([os.environ["PROGRAM"], *arguments], input=data, capture_output=True)
    assert done.returncode == 0, done.stderr
    return done


text = run(["sample", "-n", str(COUNT)]).stdout
usual_counts = run(["pack", "--stats"], text).stderr.splitlines()[:4]
fields = text.decode().replace("\n", ",").split(",")[:-1]
sample = {name: fields[at::8] for at, name in enumerate(USUAL.split(","))}


def size_of(names, separator, **changed):
    """Returns the bytes per record. The log has to come back, and to pair as the sample does."""
    columns = [changed.get(name) or sample[name] for name in names.split(",")]
    log = ("\n".join(map(SEPARATORS[separator].join, zip(*columns))) + "\n").encode()
    packed = run(["pack", "--columns", names, "--separator", separator, "--stats"], log)
    assert packed.stderr.splitlines()[:4] == usual_counts
    assert run(["unpack"], packed.stdout).stdout == log
    return len(packed.stdout) / COUNT


def check(name, size, limit):
    print(f"{name}: {size:.3f} bytes per record")
    assert size <= limit


@functools.lru_cache(maxsize=None)
def date_of(seconds, middle):
    return time.strftime(f"%Y-%m-%d{middle}%H:%M:%S", time.gmtime(int(seconds)))


def times(spell):
    return {name: [spell(ms[:-3], ms[-3:]) for ms in sample[name]] for name in ("start", "end")}


backward = ",".join(reversed(USUAL.split(",")))
shuffled = "destination_port,end,sent,source,destination,start,received,source_port"
check("dates", size_of(backward, "bar", **times(lambda s, ms: f"{date_of(s, ' ')}.{ms}")), 3.8)
check("dates with T and Z", size_of(shuffled, "space", **times(lambda s, ms: f"{date_of(s, 'T')}.{ms}Z")), 3.8)

seconds = times(lambda s, ms: f"{s}.{ms}")
base = size_of(USUAL, "tab", **seconds)
check("seconds", base, 3.8)

ports = zip(sample["source_port"], sample["destination_port"])
ids = hashlib.shake_256(b"ids").hexdigest(8 * COUNT)
for name, column, limit in (
    ("a constant", ["eni-0a1b2c3d4e5f"] * COUNT, 0.1),
    ("the protocol", ["UDP" if {"53", "123"} & set(pair) else "TCP" for pair in ports], 0.1),
    ("a packet count", [str(1 + int(sent) // 1400) for sent in sample["sent"]], 0.5),
    ("a random ID of 8 bytes", [ids[at : at + 16] for at in range(0, len(ids), 16)], 8.1),
):
    check(f"{name} adds", size_of("other," + USUAL, "tab", other=column, **seconds) - base, limit)
