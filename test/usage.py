#!/usr/bin/env python3
"""Asks the built program for help, and gives it a folder that's missing."""
from harness import run

assert b"usage" in run("--help").stdout
assert b"no such file or folder" in run("pack", "missing", "icons.ladder", exit_code=2).stderr
