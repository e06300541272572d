"""What the scripts in test/ and slow/ share. They try the built program, $PROGRAM."""
import os
import subprocess

PROGRAM = os.path.abspath(os.environ["PROGRAM"])


def program(*arguments, code=0, timeout=120):
    """Runs the program, which has to exit with that code, and returns the lines that it printed."""
    ended = subprocess.run([PROGRAM, *arguments], capture_output=True, text=True, timeout=timeout)
    assert ended.returncode == code, ended
    return ended.stdout.splitlines()


def summary(*arguments, **options):
    """Makes a run, and returns the line of its report that has the counts."""
    return program(*arguments, **options)[1]


def contents(top):
    return {path.relative_to(top): path.read_bytes() for path in top.rglob("*") if path.is_file()}
