#!/usr/bin/env python3
"""Sends the commands' output files to standard streams, which a simulated machine can't show."""
import subprocess
import sys

sys.dont_write_bytecode = True
from releases import contents, run, save

save("icons/a.png", [[(1, 0, 0, 255)]])
run("pack", "icons", "1")
save("icons/b.png", [[(2, 0, 0, 255)]])
run("pack", "icons", "2")

subprocess.run('"$PROGRAM" diff 1 2 /dev/stdout > p', shell=True, check=True)
run("apply", "1", "p", "out")
assert contents("out") == contents("2")
subprocess.run('"$PROGRAM" diff 1 2 /dev/fd/1 | "$PROGRAM" apply 1 /dev/stdin piped', shell=True, check=True)
assert contents("piped") == contents("2")
