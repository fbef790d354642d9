"""Runs the built program, which $PROGRAM names, and looks at the files that it leaves."""
import collections
import os
import pathlib
import subprocess
import time

PROGRAM = os.path.abspath(os.environ["PROGRAM"])


class Result(collections.namedtuple("Result", "stdout stderr seconds user_seconds system_seconds")):
    """The last two are the processor's time, which other scripts that run meanwhile hardly change."""

    @property
    def printed(self):
        return self.stdout, self.stderr

    @property
    def lines(self):
        return self.stdout.decode().splitlines()


def run(*arguments, exit_code=0, timeout=None, **settings):
    """Runs the program, with any settings in its environment, and checks its exit code."""
    return _finish([PROGRAM, *arguments], exit_code, timeout, settings)


def run_in_shell(line):
    """Runs the program with the rest of a shell's line, which may redirect its streams. It has to succeed."""
    return _finish(["sh", "-c", f'"$PROGRAM" {line}'], 0, None, {})


def start(*arguments):
    """Starts the program, and returns its process."""
    return subprocess.Popen([PROGRAM, *arguments])


def _finish(command, exit_code, timeout, settings):
    began, before = time.monotonic(), os.times()
    done = subprocess.run(command, capture_output=True, timeout=timeout, env={**os.environ, **settings})
    seconds, after = time.monotonic() - began, os.times()
    assert done.returncode == exit_code, f"{command} exited with {done.returncode}, not {exit_code}: {done.stderr}"
    return Result(done.stdout, done.stderr, seconds,
                  after.children_user - before.children_user, after.children_system - before.children_system)


def contents(name):
    return pathlib.Path(name).read_bytes()


def names_in(folder, pattern):
    return sorted(str(path.relative_to(folder)) for path in pathlib.Path(folder).glob(pattern))


def snapshot(top):
    """Maps each name to a link's target, to a file's bytes, or to None for anything else, such as a folder."""
    def state(path):
        return os.readlink(path) if path.is_symlink() else path.read_bytes() if path.is_file() else None

    paths = [pathlib.Path(above, name) for above, folders, files in os.walk(top) for name in folders + files]
    return {str(path.relative_to(top)): state(path) for path in paths}
