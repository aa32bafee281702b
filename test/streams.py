#!/usr/bin/env python3
"""Runs the built program with its standard streams redirected, which a simulated machine can't do."""
import itertools
import os
import socket
import subprocess
from pathlib import Path

from helpers import PROGRAM, QUIET_SUCCESS, SMALL_LOG, rule, run, shell

PACKED = run("pack", data=SMALL_LOG).stdout
SAME_FILE = (2, "flowpack: the output would replace the input\n")
TO_TERMINAL = (2, "flowpack: packed bytes don't belong on a terminal: use --out, or a pipe\n")

# Every way to give a command its input, and its output.
INPUTS = (
    "{run} {file}",
    "{run} < {file}",
    "{run} - < {file}",
    "{run} /dev/stdin < {file}",
    "{run} <> {file}",
    "{run} /dev/fd/3 3< {file}",
)
OUTPUTS = ("-o {file}", ">> {file}", "1<> {file}", "-o /dev/stdout >> {file}")


@rule("however they're connected, the output can be any file but the input")
def _():
    for command, given, expected in (("pack", SMALL_LOG, PACKED), ("unpack", PACKED, SMALL_LOG)):
        for source, sink, name in itertools.product(INPUTS, OUTPUTS, ("in", "soft", "hard", "other")):
            for old in ("in", "soft", "hard", "other"):
                Path(old).unlink(missing_ok=True)
            Path("in").write_bytes(given)
            Path("other").write_bytes(b"")
            os.symlink("in", "soft")
            os.link("in", "hard")

            line = source.format(run=f"flowpack {command}", file="in") + " " + sink.format(file=name)
            wanted = (QUIET_SUCCESS, expected) if name == "other" else (SAME_FILE, b"")
            assert (shell(line), Path("other").read_bytes()) == wanted, line
            assert Path("in").read_bytes() == given, line


@rule("a log that has been partly read isn't replaced, which would lose its first line")
def _():
    Path("log").write_bytes(SMALL_LOG)
    assert shell("(read -r heading; flowpack pack -o log) < log") == SAME_FILE
    assert Path("log").read_bytes() == SMALL_LOG


@rule("if the shell has emptied the log already, pack still says that it's the output")
def _():
    Path("log").write_bytes(SMALL_LOG)
    assert shell("flowpack pack log > log") == SAME_FILE


@rule("a socket or a device can be both ends, since what's written to it isn't what's read")
def _():
    assert shell("flowpack pack < /dev/null > /dev/null") == QUIET_SUCCESS
    ours, theirs = socket.socketpair()
    with ours, theirs:
        ours.sendall(PACKED)
        ours.shutdown(socket.SHUT_WR)
        subprocess.run([PROGRAM, "unpack"], stdin=theirs, stdout=theirs, check=True)
        assert ours.recv(1000) == SMALL_LOG


@rule("a day can be added to a packed file")
def _():
    Path("monday").write_bytes(SMALL_LOG)
    Path("tuesday").write_bytes(SMALL_LOG.upper())
    assert shell("flowpack pack monday > month.fp && flowpack pack tuesday >> month.fp") == QUIET_SUCCESS
    assert shell("flowpack unpack month.fp > month") == QUIET_SUCCESS
    assert Path("month").read_bytes() == SMALL_LOG + SMALL_LOG.upper()


@rule("if the output can't be opened, a redirected log is still unread")
def _():
    Path("log").write_bytes(SMALL_LOG)
    assert shell("(flowpack pack -o nowhere/log.fp || flowpack pack -o log.fp) < log")[0] == 0
    assert Path("log.fp").read_bytes() == PACKED


def on_terminal(line):
    """Returns a command's exit code and messages, and what it showed on its standard output."""
    screen, terminal = os.openpty()
    done = shell(f"terminal={os.ttyname(terminal)}; {line} > $terminal")
    os.write(terminal, b"the end")
    shown = b""
    while not shown.endswith(b"the end"):
        shown += os.read(screen, 1000)
    os.close(terminal)
    os.close(screen)
    return done, shown.removesuffix(b"the end")


@rule("pack won't write to standard output if that's a terminal, by any name")
def _():
    Path("log").write_bytes(SMALL_LOG)
    for option in ("", "-o /dev/stdout", "-o /dev/fd/1", "-o $terminal"):
        assert on_terminal(f"flowpack pack log {option}") == (TO_TERMINAL, b""), option


@rule("at a terminal, pack writes to any other output, and unpack shows the log")
def _():
    Path("log").write_bytes(SMALL_LOG)
    assert on_terminal("flowpack pack log -o /dev/null") == (QUIET_SUCCESS, b"")
    assert on_terminal("flowpack pack log -o packed") == (QUIET_SUCCESS, b"")
    assert on_terminal("flowpack unpack packed") == (QUIET_SUCCESS, SMALL_LOG.replace(b"\n", b"\r\n"))
