#!/usr/bin/env python3
"""Gives the program small inputs that could ask for far more work than their size."""
import math

from harness import run
from pictures import save, tree


def round_trip(folder, shapes):
    """Returns the processor time that the program took. No two of the pictures are copies."""
    for number, (width, height) in enumerate(shapes):
        rows = [[(7 * x // width, 7 * y // height, number, 255) for x in range(width)] for y in range(height)]
        save(f"{folder}/{number}.png", rows)
    packing = run("pack", folder, "r", "--links", "99", timeout=60)
    unpacking = run("unpack", "r", f"{folder}.restored", timeout=60)
    assert tree(f"{folder}.restored") == tree(folder)
    return packing.user_seconds + unpacking.user_seconds


def compare_with_squares(folder, shapes):
    """Shape hardly matters if a link's work is the sum of its pictures' sizes, and not the product."""
    squares = [(math.isqrt(width * height),) * 2 for width, height in shapes]
    taken, usual = round_trip(folder, shapes), round_trip(f"{folder}.squares", squares)
    assert taken < 15 * usual, f"{folder} took {taken:.2f} s, and squares {usual:.2f} s"


compare_with_squares("strips", [(16_384, 1), (1, 16_384)] * 10)

# Every pair is tried, so each side grows, shrinks or stays, by a little or a lot, beside the other.
sides = (1, 3, 401, 16_384)
compare_with_squares("shapes", [(w, h) for w in sides for h in sides if w * h < 500_000] * 2)
