#!/usr/bin/env python3
"""Runs the built program with its standard streams redirected, which a simulated machine can't do."""
import itertools
import os
import socket
import subprocess
from pathlib import Path

LOG = b"a heading\n1,2,10.0.0.1,40001,10.0.0.2,443,1800,14000\n"
SAME_FILE = b"flowpack: the output would replace the input\n"
TO_TERMINAL = b"flowpack: packed bytes don't belong on a terminal: use --out, or a pipe\n"


def shell(line):
    script = f'flowpack() {{ "$PROGRAM" "$@"; }}; {line}'
    done = subprocess.run(["sh", "-c", script], stdin=subprocess.DEVNULL, capture_output=True)
    return done.returncode, done.stderr


# Every way to give a command its input, and its output.
INPUTS = (
    "{run} {file}",
    "{run} < {file}",
    "{run} - < {file}",
    "{run} /dev/stdin < {file}",
    "{run} <> {file}",
    "{run} /dev/fd/3 3< {file}",
)
OUTPUTS = ("-o {file}", ">> {file}", "1<> {file}", "-o /dev/stdout >> {file}")


def check_every_route(command, given, expected):
    """However the two are connected, another file gets the result, and the input is left alone."""
    for source, sink, name in itertools.product(INPUTS, OUTPUTS, ("in", "soft", "hard", "other")):
        for old in ("in", "soft", "hard", "other"):
            Path(old).unlink(missing_ok=True)
        Path("in").write_bytes(given)
        Path("other").write_bytes(b"")
        os.symlink("in", "soft")
        os.link("in", "hard")

        line = source.format(run=f"flowpack {command}", file="in") + " " + sink.format(file=name)
        wanted = ((0, b""), expected) if name == "other" else ((2, SAME_FILE), b"")
        assert (shell(line), Path("other").read_bytes()) == wanted, line
        assert Path("in").read_bytes() == given, line


packed = subprocess.check_output([os.environ["PROGRAM"], "pack"], input=LOG)
check_every_route("pack", LOG, packed)
check_every_route("unpack", packed, LOG)

# A day can be added to a packed file.
Path("monday").write_bytes(LOG)
Path("tuesday").write_bytes(LOG.upper())
assert shell("flowpack pack monday > month.fp && flowpack pack tuesday >> month.fp") == (0, b"")
assert shell("flowpack unpack month.fp > month") == (0, b"")
assert Path("month").read_bytes() == LOG + LOG.upper()

# Replacing a log that has been partly read would lose its first line.
Path("log").write_bytes(LOG)
assert shell("(read -r heading; flowpack pack -o log) < log") == (2, SAME_FILE)
assert Path("log").read_bytes() == LOG

# If the output can't be opened, a redirected log is still unread.
assert shell("(flowpack pack -o nowhere/log.fp || flowpack pack -o log.fp) < log")[0] == 0
assert Path("log.fp").read_bytes() == packed

# Here the shell has emptied the log already, so all that's left is to say so.
assert shell("flowpack pack log > log") == (2, SAME_FILE)

# What's written to a socket or a device isn't what's read from it, so one can be both ends.
assert shell("flowpack pack < /dev/null > /dev/null") == (0, b"")
ours, theirs = socket.socketpair()
with ours, theirs:
    ours.sendall(packed)
    ours.shutdown(socket.SHUT_WR)
    subprocess.run([os.environ["PROGRAM"], "unpack"], stdin=theirs, stdout=theirs, check=True)
    assert ours.recv(1000) == LOG


def on_terminal(line):
    """Returns a command's exit code and messages, and what it showed on its standard output."""
    screen, terminal = os.openpty()
    done = shell(f"terminal={os.ttyname(terminal)}; {line} > $terminal")
    os.write(terminal, b"the end")
    shown = b""
    while not shown.endswith(b"the end"):
        shown += os.read(screen, 1000)
    os.close(terminal)
    os.close(screen)
    return done, shown.removesuffix(b"the end")


Path("log").write_bytes(LOG)
for option in ("", "-o /dev/stdout", "-o /dev/fd/1", "-o $terminal"):
    assert on_terminal(f"flowpack pack log {option}") == ((2, TO_TERMINAL), b""), option

assert on_terminal("flowpack pack log -o /dev/null") == ((0, b""), b"")
assert on_terminal("flowpack pack log -o packed") == ((0, b""), b"")
assert on_terminal("flowpack unpack packed") == ((0, b""), LOG.replace(b"\n", b"\r\n"))
