#!/usr/bin/env python3
"""Names lots with every character that Unicode shows from right to left, and checks that no viewer
can swap two names in the outline or in a run's tooltip."""
import os
import re
import subprocess
import sys
import unicodedata

RIGHT_TO_LEFT = {"R", "AL", "AN"}  # Arabic digits turn the signs between them around too.


def starts_left_to_right(chars):
    """Whether the first character that has a direction of its own, if any does, is left to right."""
    kinds = (unicodedata.bidirectional(char) for char in chars)
    return next((kind for kind in kinds if kind in RIGHT_TO_LEFT | {"L"}), "L") == "L"


def check_order(line):
    assert starts_left_to_right(line), ascii(line)  # Some viewers turn the whole line around.
    for sign in re.finditer("[=×→,(]", line):
        assert starts_left_to_right(reversed(line[:sign.start()])), ascii(line)
        assert starts_left_to_right(line[sign.end():]), ascii(line)


chars = [char for char in map(chr, range(sys.maxunicode + 1)) if unicodedata.bidirectional(char) in RIGHT_TO_LEFT]
rows, last = ["lot,season,seed parent,pollen parent,note", "0"], "0"
for number, char in enumerate(chars):
    mate, *made = (f"{char}{number}-{step}{char}" for step in range(8))
    rows.append(mate)
    for name, pollen in zip(made, [mate, mate, mate, "self", "self", "sib", "?"]):
        rows.append(f"{name},2020,{last},{pollen},{char}")
        last = name


def chart(*options):
    command = [os.environ["PROGRAM"], "-", last, *options]
    return subprocess.run(command, input="\n".join(rows).encode(), capture_output=True, check=True).stdout.decode()


lines = chart("--text").splitlines()
tooltips = re.findall("<title>(.*→.*)</title>", chart())
assert len(lines) > 6 * len(chars) and len(tooltips) == 2 * len(chars)
lines += chart("--text", "--makeup").splitlines() + chart("--text", "--short").splitlines()
for line in lines + tooltips:
    check_order(line)
