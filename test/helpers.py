"""What the scripts share. This file has no #! line, so it isn't run as a test itself."""
import os
import subprocess
import tempfile

PROGRAM = os.environ["PROGRAM"]
USUAL_COLUMNS = "start,end,source,source_port,destination,destination_port,sent,received"
SMALL_LOG = b"a heading\n1,2,10.0.0.1,40001,10.0.0.2,443,1800,14000\n"
IS_ROOT = os.geteuid() == 0
TOP = os.getcwd()


def enter_empty_folder():
    os.chdir(tempfile.mkdtemp(dir=TOP))


def rule(title):
    """Runs the function below it at once, in an empty folder. If that fails, it names the rule."""

    def check(body):
        enter_empty_folder()
        try:
            body()
        except Exception as error:
            raise AssertionError(f"this rule is broken: {title}") from error

    return check


def run(*arguments, data=b""):
    """Runs the program, which has to succeed. The result has its stdout and stderr."""
    done = subprocess.run([PROGRAM, *arguments], input=data, capture_output=True)
    assert done.returncode == 0, (arguments, done.stderr)
    return done


def shell_command(line, prefix=""):
    """In the line, `flowpack` is the program. `prefix` is a command to start it by, such as setpriv."""
    return ["sh", "-c", f'flowpack() {{ {prefix} "$PROGRAM" "$@"; }}; {line}']


def shell(line, prefix=""):
    """Returns the line's exit code, and what it said on standard error."""
    done = subprocess.run(shell_command(line, prefix), stdin=subprocess.DEVNULL, capture_output=True)
    return done.returncode, done.stderr.decode()


# What `shell` returns if all went well.
QUIET_SUCCESS = (0, "")
