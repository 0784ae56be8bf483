#!/usr/bin/env python3
"""Checks the built program against a version that shares no code or math library with it.

The roots are worked out in 30-digit decimals, and every constant is tried on every input.
Half's and bfloat16's bits are read by Python's own binary16 and binary32.
"""
import bisect
import math
import os
import re
import struct
import subprocess
from dataclasses import dataclass, replace
from decimal import Decimal, getcontext
from functools import cache
from operator import truediv

getcontext().prec = 30


def invented_value(bits):
    sign = -1 if bits >= 0x8000 else 1
    exponent, mantissa = bits >> 11 & 15, bits & 2047
    if exponent == 15:
        return math.inf
    return sign * math.ldexp(mantissa + (2048 if exponent else 0), max(exponent, 1) - 8 - 11)


class Float:
    def __init__(self, name, value, smallest_normal, too_large):
        self.name = name
        # Infinities and NaNs all have an infinite error.
        self.values = [x if math.isfinite(x) else math.inf for x in map(value, range(0x10000))]
        self.normals = [bits for bits, x in enumerate(self.values) if smallest_normal <= x < math.inf]
        self.logs = [Decimal(self.values[bits]).ln() for bits in self.normals]
        finite = self.values[: self.values.index(math.inf)]
        self.midpoints = [(low + high) / 2 for low, high in zip(finite, finite[1:] + [too_large])]

    def rounded(self, number):
        bits = bisect.bisect_left(self.midpoints, abs(number))
        if bits % 2 == 1 and self.midpoints[bits] == abs(number):
            bits += 1
        return math.copysign(self.values[bits], number)

    @cache
    def roots(self, root):
        return [float((-log / root).exp()) for log in self.logs]

    @cache
    def quotients(self, root):
        return [bits // root for bits in self.normals]

    def answers(self, root, is_refined, magic):
        values = self.values
        # There are 2^16 values, so a negative index wraps just as the subtraction does.
        guesses = [values[magic - quotient] for quotient in self.quotients(root)]
        if not is_refined:
            return guesses
        return [
            self.rounded(y * (root + 1 - values[bits] * y**root) / root)
            for bits, y in zip(self.normals, guesses)
        ]


def half_value(bits):
    return struct.unpack(">e", bits.to_bytes(2, "big"))[0]


def bfloat16_value(bits):
    return struct.unpack(">f", bits.to_bytes(2, "big") + bytes(2))[0]


INVENTED = Float("invented", invented_value, 2**-7, 2**7)
HALF = Float("half", half_value, 2**-14, 2**16)
BFLOAT16 = Float("bfloat16", bfloat16_value, 2**-126, 2**128)


@dataclass(frozen=True)
class Trick:
    layout: Float
    root: int
    is_refined: bool

    def ratios(self, magic):
        answers = self.layout.answers(self.root, self.is_refined, magic)
        return list(map(truediv, answers, self.layout.roots(self.root)))

    def error_at(self, magic, x):
        position = self.layout.normals.index(self.layout.values.index(x))
        return abs(self.ratios(magic)[position] - 1)

    @cache
    def worst_error(self, magic):
        found = self.ratios(magic)
        return max(max(found) - 1, 1 - min(found))

    def winner(self, constants):
        """Of the constants with the least error, this returns the first."""
        return min(constants, key=self.worst_error)


class Report:
    """What the program printed. A score is a constant, its error as printed, and an input."""

    def __init__(self, text):
        self.text = text
        low, high = (int(end, 16) for end in re.search(r"Range +(\w+) to (\w+)", text).groups())
        self.range = range(low, high + 1)
        lines = re.findall(r"(\w+) +(\w+), worst error (\S+) at x = (\S+)", text)
        self.scores = [(int(magic, 16), error, float(x)) for _, magic, error, x in lines]
        named = {title: int(magic, 16) for title, magic, _, _ in lines}
        self.winner, self.poorest, self.yours = named["Winner"], named["Poorest"], named.get("Yours")


def run(trick, radius, mine):
    arguments = [str(trick.root), "--float", trick.layout.name, "--radius", str(radius)]
    arguments += ["--refine"] * trick.is_refined
    if mine is not None:
        arguments += ["--mine", hex(mine)]
    return Report(subprocess.check_output([os.environ["PROGRAM"], *arguments], text=True))


def percent(error):
    return "infinite" if error == math.inf else f"{100 * error:.4f}%"


def check_scores(trick, report):
    for magic, error, x in report.scores:
        assert error == percent(trick.worst_error(magic)), report.text
        assert error == percent(trick.error_at(magic, x)), report.text


def check_winner_and_poorest(trick, report):
    assert report.winner == trick.winner(report.range), report.text
    assert report.poorest in report.range or report.poorest == report.yours, report.text
    greatest = max(trick.worst_error(magic) for magic, _, _ in report.scores)
    assert trick.worst_error(report.poorest) == greatest, report.text


def check_notes(trick, report):
    error = trick.worst_error(report.winner)
    assert ("don't use it" in report.text) == (error >= 1), report.text

    better = []
    if trick.is_refined:
        unrefined = replace(trick, is_refined=False)
        rival = unrefined.winner(report.range)
        if unrefined.worst_error(rival) < error:
            better = [f"{rival:#06x} does better, at {percent(unrefined.worst_error(rival))}"]
    assert re.findall(r"without --refine, (.*)", report.text) == better, report.text


def check_captions(trick, report):
    for title, magic in ("winner", report.winner), ("poorest", report.poorest):
        caption = f"{title} {magic:#06x} (infinite error)"
        assert (caption in report.text) == (trick.worst_error(magic) == math.inf), report.text


def check(layout, root, radius, is_refined=False, mine=None):
    trick = Trick(layout, root, is_refined)
    report = run(trick, radius, mine)
    assert len(report.range) == 2 * radius + 1 and report.yours == mine, report.text
    check_scores(trick, report)
    check_winner_and_poorest(trick, report)
    check_notes(trick, report)
    check_captions(trick, report)


check(INVENTED, 1, 100)
check(INVENTED, 2, 2048)  # The default search, in full.
check(INVENTED, 2, 30, is_refined=True)
check(INVENTED, 2, 5, is_refined=True, mine=0x5F80)
check(INVENTED, 3, 100)
check(INVENTED, 3, 5, mine=0xD4E0)  # Its guesses are negative.
check(INVENTED, 5, 30, is_refined=True)
check(INVENTED, 1000, 100)

check(HALF, 1, 5)  # Every constant wraps.
check(HALF, 1, 5, mine=0x7BFF)  # It alone doesn't wrap.
check(HALF, 2, 50)
check(HALF, 2, 5, mine=0x5A00)
check(HALF, 3, 50)
check(HALF, 4, 10, is_refined=True)
check(HALF, 382, 40, is_refined=True, mine=0x3C21)  # The step does harm, and mine wins without it.

check(BFLOAT16, 1, 140)  # The last three constants don't wrap.
check(BFLOAT16, 2, 128)
check(BFLOAT16, 2, 5, mine=0x6000)
check(BFLOAT16, 2, 5, mine=0)
check(BFLOAT16, 3, 10, is_refined=True)
check(BFLOAT16, 77, 20, is_refined=True)  # The step makes the winner worse.
check(BFLOAT16, 300, 1, is_refined=True)  # The step makes these over 100% off.
check(BFLOAT16, 1000, 20)
