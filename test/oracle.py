#!/usr/bin/env python3
"""Checks the built program against a version that shares no code or math library with it.

The roots are worked out in 30-digit decimals, and every constant is tried on every input.
Half's and bfloat16's bits are read by Python's own binary16 and binary32.
"""
import bisect
import math
import os
import re
import struct
import subprocess
from decimal import Decimal, getcontext
from functools import cache
from operator import truediv

getcontext().prec = 30


def invented_value(bits):
    sign = -1 if bits >= 0x8000 else 1
    exponent, mantissa = bits >> 11 & 15, bits & 2047
    if exponent == 15:
        return math.inf
    return sign * math.ldexp(mantissa + (2048 if exponent else 0), max(exponent, 1) - 8 - 11)


class Float:
    def __init__(self, name, value, smallest_normal, too_large):
        self.name = name
        # Infinities and NaNs all have an infinite error.
        self.values = [x if math.isfinite(x) else math.inf for x in map(value, range(0x10000))]
        self.normals = [bits for bits, x in enumerate(self.values) if smallest_normal <= x < math.inf]
        self.logs = [Decimal(self.values[bits]).ln() for bits in self.normals]
        finite = self.values[: self.values.index(math.inf)]
        self.midpoints = [(low + high) / 2 for low, high in zip(finite, finite[1:] + [too_large])]

    def rounded(self, number):
        bits = bisect.bisect_left(self.midpoints, abs(number))
        if bits % 2 == 1 and self.midpoints[bits] == abs(number):
            bits += 1
        return math.copysign(self.values[bits], number)

    @cache
    def roots(self, root):
        return [float((-log / root).exp()) for log in self.logs]

    @cache
    def quotients(self, root):
        return [bits // root for bits in self.normals]

    def answers(self, root, is_refined, magic):
        values = self.values
        # There are 2^16 values, so a negative index wraps just as the subtraction does.
        guesses = [values[magic - quotient] for quotient in self.quotients(root)]
        if not is_refined:
            return guesses
        return [
            self.rounded(y * (root + 1 - values[bits] * y**root) / root)
            for bits, y in zip(self.normals, guesses)
        ]


def half_value(bits):
    return struct.unpack(">e", bits.to_bytes(2, "big"))[0]


def bfloat16_value(bits):
    return struct.unpack(">f", bits.to_bytes(2, "big") + bytes(2))[0]


INVENTED = Float("invented", invented_value, 2**-7, 2**7)
HALF = Float("half", half_value, 2**-14, 2**16)
BFLOAT16 = Float("bfloat16", bfloat16_value, 2**-126, 2**128)


def check(layout, root, radius, is_refined=False, mine=None):
    arguments = [str(root), "--float", layout.name, "--radius", str(radius)]
    arguments += ["--refine"] * is_refined
    if mine is not None:
        arguments += ["--mine", hex(mine)]
    output = subprocess.check_output([os.environ["PROGRAM"], *arguments], text=True)
    low, high = (int(end, 16) for end in re.search(r"Range +(\w+) to (\w+)", output).groups())
    assert high - low == 2 * radius, output

    def ratios(magic, has_step=is_refined):
        return list(map(truediv, layout.answers(root, has_step, magic), layout.roots(root)))

    @cache
    def worst_error(magic, has_step=is_refined):
        found = ratios(magic, has_step)
        return max(max(found) - 1, 1 - min(found))

    def percent(error):
        return "infinite" if error == math.inf else f"{100 * error:.4f}%"

    reported = {}
    for title, magic, error, x in re.findall(r"(\w+) +(\w+), worst error (\S+) at x = (\S+)", output):
        magic = reported[title] = int(magic, 16)
        assert error == percent(worst_error(magic)), output
        position = layout.normals.index(layout.values.index(float(x)))
        assert error == percent(abs(ratios(magic)[position] - 1)), output

    assert reported["Winner"] == min(range(low, high + 1), key=worst_error), output
    assert reported.get("Yours") == mine, output
    assert low <= reported["Poorest"] <= high or reported["Poorest"] == mine, output
    assert worst_error(reported["Poorest"]) == max(map(worst_error, reported.values())), output
    assert ("don't use it" in output) == (worst_error(reported["Winner"]) >= 1), output
    for title in "Winner", "Poorest":
        caption = f"{title.lower()} {reported[title]:#06x} (infinite error)"
        assert (caption in output) == (worst_error(reported[title]) == math.inf), output

    better = []
    if is_refined:
        error, magic = min((worst_error(magic, False), magic) for magic in range(low, high + 1))
        if error < worst_error(reported["Winner"]):
            better = [f"{magic:#06x} does better, at {percent(error)}"]
    assert re.findall(r"without --refine, (.*)", output) == better, output


check(INVENTED, 2, 2048)  # The default search, in full.
check(INVENTED, 1, 100)
check(INVENTED, 3, 100)
check(INVENTED, 1000, 100)
check(INVENTED, 2, 30, is_refined=True)
check(INVENTED, 5, 30, is_refined=True)
check(HALF, 1, 5)  # Every constant wraps.
check(HALF, 2, 50)
check(HALF, 3, 50)
check(HALF, 4, 10, is_refined=True)
check(BFLOAT16, 1, 140)  # The last three constants don't wrap.
check(BFLOAT16, 2, 128)
check(BFLOAT16, 1000, 20)
check(BFLOAT16, 3, 10, is_refined=True)
check(BFLOAT16, 300, 1, is_refined=True)  # The step makes these over 100% off.
check(INVENTED, 2, 5, is_refined=True, mine=0x5F80)
check(INVENTED, 3, 5, mine=0xD4E0)  # Its guesses are negative.
check(HALF, 2, 5, mine=0x5A00)
check(HALF, 1, 5, mine=0x7BFF)  # It alone doesn't wrap.
check(BFLOAT16, 2, 5, mine=0x6000)
check(BFLOAT16, 2, 5, mine=0)
check(BFLOAT16, 77, 20, is_refined=True)  # The step makes the winner worse.
check(HALF, 382, 40, is_refined=True, mine=0x3C21)  # Here too, and mine wins without it.
