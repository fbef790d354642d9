#!/usr/bin/env python3
"""Sends the commands' output files to standard streams, which a simulated machine can't show."""
import os

from harness import contents, run, run_in_shell
from pictures import save


def outputs(line):
    return run_in_shell(line).printed


save("icons/a.png", [[(1, 0, 0, 255)]])
run("pack", "icons", "1")
save("icons/b.png", [[(2, 0, 0, 255)]])
run("pack", "icons", "2")

run_in_shell("diff 1 2 /dev/stdout > p")
run("apply", "1", "p", "out")
assert contents("out") == contents("2")
run_in_shell('diff 1 2 /dev/fd/1 | "$PROGRAM" apply 1 /dev/stdin piped')
assert contents("piped") == contents("2")

# Whatever a stream is called, and whether it's a pipe or a file, it gets just what a file would.
save("icons/c\udcff\n\t\x1b\u202e\u200d\x85.png", [[(3, 0, 0, 255)]])
run("pack", "icons", "3")
run("diff", "1", "3", "p")
open("icons/skipped.txt", "w").close()
os.symlink("/dev/stdout", "link")
for command in ["diff 1 3", "apply 1 p", "get 1 a.png", "pack icons"]:
    lines, messages = outputs(f"{command} file")
    wanted = contents("file")
    for name in ["/dev/stdout", "/dev/fd/1", "/proc/self/fd/1", "/dev/./stdout", "link", "/dev/fd/3 3>&1"]:
        line = f"{command} {name}"
        assert outputs(line) == (wanted, lines + messages), line
        assert outputs(f"> out {line}") == (b"", lines + messages) and contents("out") == wanted, line
        assert outputs(f"{line} 2>&1") == (wanted, b""), line

    assert outputs(f"{command} out > out") == (b"", lines + messages) and contents("out") == wanted, command
    assert outputs(f"{command} /dev/stderr") == (lines, wanted), command
    assert outputs(f"{command} /dev/stdout > /dev/null") == (b"", lines + messages), command

    # The lines stay where they are if the output goes anywhere else.
    assert outputs(f"{command} /dev/fd/3 3> other") == (lines, messages) and contents("other") == wanted, command
    assert outputs(f"{command} /dev/null") == (lines, messages), command
    assert outputs(f"{command} /dev/null > /dev/null") == (b"", messages), command
