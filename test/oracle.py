#!/usr/bin/env python3
"""Checks the built program against a version that shares no code or math library with it.

The roots are worked out in 30-digit decimals, and every constant is tried on every input.
"""
import bisect
import math
import os
import re
import subprocess
from decimal import Decimal, getcontext
from operator import truediv

getcontext().prec = 30


def value(bits):
    sign = -1 if bits >= 0x8000 else 1
    exponent, mantissa = bits >> 11 & 15, bits & 2047
    if exponent == 15:
        return math.inf  # Infinities and NaNs all have an infinite error.
    return sign * math.ldexp(mantissa + (2048 if exponent else 0), max(exponent, 1) - 8 - 11)


VALUES = [value(bits) for bits in range(0x10000)]
NORMALS = [bits for bits in range(0x8000) if 0 < bits >> 11 < 15]
LOGS = [Decimal(VALUES[bits]).ln() for bits in NORMALS]
MIDPOINTS = [(low + high) / 2 for low, high in zip(VALUES[:0x7800], VALUES[1:0x7800] + [128])]


def rounded(number):
    bits = bisect.bisect_left(MIDPOINTS, abs(number))
    if bits % 2 == 1 and MIDPOINTS[bits] == abs(number):
        bits += 1
    return math.copysign(VALUES[bits], number)


def answers(root, is_refined, magic):
    guesses = [VALUES[(magic - bits // root) & 0xFFFF] for bits in NORMALS]
    if not is_refined:
        return guesses
    return [
        rounded(y * (root + 1 - VALUES[bits] * y**root) / root)
        for bits, y in zip(NORMALS, guesses)
    ]


def check(root, radius, is_refined=False):
    arguments = [str(root), "--radius", str(radius)] + ["--refine"] * is_refined
    output = subprocess.check_output([os.environ["PROGRAM"], *arguments], text=True)
    low, high = (int(end, 16) for end in re.search(r"Range +(\w+) to (\w+)", output).groups())
    assert high - low == 2 * radius, output

    roots = [float((-log / root).exp()) for log in LOGS]

    def ratios(magic):
        return list(map(truediv, answers(root, is_refined, magic), roots))

    def worst_error(magic):
        found = ratios(magic)
        return max(max(found) - 1, 1 - min(found))

    def percent(error):
        return "infinite" if error == math.inf else f"{100 * error:.4f}%"

    reported = {}
    for title, magic, error, x in re.findall(r"(\w+) +(\w+), worst error (\S+) at x = (\S+)", output):
        magic = reported[title] = int(magic, 16)
        assert error == percent(worst_error(magic)), output
        position = NORMALS.index(VALUES.index(float(x)))
        assert error == percent(abs(ratios(magic)[position] - 1)), output

    assert reported["Winner"] == min(range(low, high + 1), key=worst_error), output
    assert low <= reported["Poorest"] <= high, output


check(2, 2048)  # The default search, in full.
check(1, 100)
check(3, 100)
check(1000, 100)
check(2, 30, is_refined=True)
check(5, 30, is_refined=True)
