#!/usr/bin/env python3
"""Runs logs of other shapes than the sample's through the built program, at its real table sizes.

Each has to come back exactly, with the counts that a plain model of pairing gives, and under a size.
"""
import collections
import hashlib
import random
import resource
import struct

from helpers import USUAL_COLUMNS, rule, run

CAPACITY = 16384

# The pinned logs are drawn from this in turn, so the rules that use it have to stay in their order.
rng = random.Random(1)


def below(limit):
    return int(rng.random() * limit)  # Of Python's methods, only random() is the same in every release.


def plain_counts(records):
    """Returns how many replies are paired, and how many requests are forgotten."""
    waiting = collections.OrderedDict()
    by_flow = collections.defaultdict(collections.deque)
    paired = forgotten = 0
    for number, record in enumerate(records):
        source, destination = record[2:4], record[4:6]
        if by_flow[destination, source]:
            del waiting[by_flow[destination, source].popleft()]
            paired += 1
            continue
        if len(waiting) == CAPACITY:
            by_flow[waiting.popitem(last=False)[1]].popleft()
            forgotten += 1
        waiting[number] = (source, destination)
        by_flow[source, destination].append(number)
    return paired, forgotten


def text_of(records, line_end="\n"):
    return "".join(",".join(map(str, record)) + line_end for record in records).encode()


def round_trip(text):
    """Returns the packed bytes, having checked that they come back."""
    packed = run("pack", data=text).stdout
    assert run("unpack", data=packed).stdout == text
    return packed


def check(name, records, max_bytes_per_record, line_end="\n", options=()):
    text = text_of(records, line_end)
    packed = run("pack", "--stats", *options, data=text)
    stats = dict(line.split(": ") for line in packed.stderr.decode().splitlines())
    print(f"{name}: {stats['bytes per record']} bytes per record")
    assert run("unpack", data=packed.stdout).stdout == text
    assert int(stats["records"]) == len(records)
    assert (int(stats["paired replies"]), int(stats["forgotten requests"])) == plain_counts(records)
    assert len(packed.stdout) <= max_bytes_per_record * len(records)
    return packed.stdout


def mirror(record):
    start, end, source, source_port, destination, port, sent, received = record
    return (start + 1, end, destination, port, source, source_port, received, sent)


def ipv4(bits):
    return ".".join(str(octet) for octet in bits.to_bytes(4, "big"))


def ipv6(address):
    return "2001:db8:1:1:" + ":".join(f"{int(octet) + 1:x}" for octet in address.split("."))


def churn():
    """More machines, services and waiting requests than the tables hold, and ports of every trend."""
    records = []
    for at in range(150_000):
        host = below(1 + below(200_000))
        source = ipv4(0x0A000000 + host) if host % 7 else ipv6(ipv4(host))
        port = 1000 + at // 40_000 * 200 + below(300)
        source_port = [port, 5060, 30000 + at // 500 - below(3), below(65536)][host % 4]
        request = (at, at + below(900), source, source_port, ipv4(below(50)), port, port, below(9999))
        records.append(request)
        if at % 3 == 0:
            records.append(mirror(records[-1 - below(min(len(records), 30_000))]))
    return records


def noise(size):
    return hashlib.shake_256(b"noise").digest(size)


def mixed():
    """Every kind of line after every other, on both sides of a block that has to be stored."""
    lines = []
    for record in churn()[:60_000]:
        line = ",".join(map(str, record)).encode()
        if below(10) == 0:
            line = [b"", b"0" + line, b"# " + line[:20], bytes(below(256) for _ in range(9))][below(4)]
        lines.append(line + (b"\r\n" if below(3) == 0 else b"\n"))
    return b"".join(lines[:30_000]) + noise(5 << 19) + b"".join(lines[30_000:]) + lines[0].rstrip()


def collected(records):
    """Each form of a time, and each way to code another column, at precisions that change."""
    for at, (start, end, *flow, sent, received) in enumerate(records):
        clock = f"{at // 3600 % 24:02}:{at // 60 % 60:02}:{at % 60:02}"
        fraction = f".{below(10**9):09}"[: 2 + at // 20_000]
        start = [start, f"{start}{fraction}", f"2027-02-28T{clock}{fraction}Z", "-"][at // 50 % 4]
        end = [f"{end}.50", f"2028-02-29 {clock}", f"2027-02-30 {clock}"][below(3)]
        label = ["", f"port {flow[3]}", f"id-{below(5000):x}", "x" * below(70), str(at)][below(5)]
        yield (start, end, *flow, [sent, "-", "007"][at // 7 % 3], received, 1 + received // 1400, label)


def storage_of(packed):
    """Returns a letter for each block: c if it's coded, and s if it's stored as it is."""
    letters, at = "", 7
    while at < len(packed):
        text_size, body_size = struct.unpack_from("<II", packed, at)
        letters += "s" if body_size == text_size else "c"
        at += 12 + body_size
    return letters


def pin(packed, expected):
    """Packed files are kept for months. If a digest changes, older ones can no longer be read, and
    the format needs a new version number."""
    digest = hashlib.sha256(packed).hexdigest()
    assert digest == expected, digest


@rule("the sample packs as small in another order, with one-way counts or with IPv6")
def _():
    lines = run("sample", "-n", "200000").stdout.decode().splitlines()
    sample = [tuple(f if "." in f else int(f) for f in line.split(",")) for line in lines]
    check("in order of their ends", sorted(sample, key=lambda record: record[1]), 3.8)
    check("one count for each direction", [(*record[:7], 0) for record in sample], 3.8)
    check("IPv6, with CR LF", [(*r[:2], ipv6(r[2]), r[3], ipv6(r[4]), *r[5:]) for r in sample], 3.8, "\r\n")


@rule("a flood on one flow takes next to no room, even if it's answered late")
def _():
    flood = [(at, at, "10.0.0.1", 514, "10.0.0.2", 514, 90, 0) for at in range(100_000)]
    check("a flood on one flow, answered late", flood + [mirror(record) for record in flood], 0.2)


@rule("a request is only forgotten once the table is full")
def _():
    for count in (CAPACITY, CAPACITY + 1):
        burst = [(at, at, "10.0.0.1", 1024 + at, "10.0.0.2", 80, 40, 0) for at in range(count)]
        check(f"{count} requests, and then their replies", burst + [mirror(r) for r in burst], 1)


@rule("a log that overfills every table packs to the same bytes as it always has")
def _():
    packed = check("more than the tables hold", churn(), 10)
    pin(packed, "e97bcea7a32d0098d6dfab42f606cec760827c8bb634f2a228c162b6a112404e")


@rule("a log with other lines and a stored block packs to the same bytes as it always has")
def _():
    packed = round_trip(mixed())
    assert "csc" in storage_of(packed).replace("ss", "s"), storage_of(packed)
    pin(packed, "c273c858d3e015176398e8139b91926b90fd80dfbe374363783ae22215ce51d4")


@rule("a log in a named layout packs to the same bytes as it always has")
def _():
    options = ["--columns", USUAL_COLUMNS + ",other,other"]
    packed = check("more than the tables hold, in a named layout", list(collected(churn())), 16, options=options)
    pin(packed, "3965e3c4d08a5e9b419e63527749a364de62130a92160c7c51fefa180a7a56e2")


@rule("what isn't a log at all comes back, and only grows by its headers")
def _():
    for text in (rng.randbytes(3 << 20), b"x" * (3 << 20), b"\n" * (1 << 20)):
        assert len(round_trip(text)) <= len(text) + 12 * 5 + 7


def seconds_to_pack_flood(source):
    text = text_of((at, at, source, 40000, "2001:db8:1::53", 53, 70, 0) for at in range(300_000))
    before = resource.getrusage(resource.RUSAGE_CHILDREN).ru_utime
    run("pack", data=text)
    return resource.getrusage(resource.RUSAGE_CHILDREN).ru_utime - before


@rule("a stranger's choice of address doesn't slow packing down")
def _():
    usual = seconds_to_pack_flood("2001:db8:bad0:0:1:2:3:4")

    # A stranger can pick any address in their network. This one was picked to crowd a fixed hash.
    picked = seconds_to_pack_flood("2001:db8:bad0:0:6f05:0:3399:438c")
    assert picked < 10 * usual + 0.5, (usual, picked)
