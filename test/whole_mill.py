#!/usr/bin/env python3
"""Runs the built program on a year of a made-up mill, and compares what it finds with the truth."""
import os
import re
import subprocess

import made_up_mill


def run(command):
    output = subprocess.check_output([os.environ["PROGRAM"], command, "logs"], encoding="utf-8")
    return [re.split(r" {2,}", line) for line in output.splitlines()]


truth = made_up_mill.write(
    "logs", looms=20, changes=100, styles=made_up_mill.STYLES, step=5, order_hours=(24, 120)
)

listed = run("list")
assert listed[0] == ["Measured: 2000"] and listed[-1] == ["Left out: 0"], (listed[0], listed[-1])
for found, expected in zip(sorted(listed[2:-2]), sorted(truth), strict=True):
    assert found == expected, (found, expected)

# The work varies by up to 15 minutes, which leaves each cost a standard error of about one.
for row, (part, work) in zip(run("plan")[5:9], made_up_mill.WORK.items(), strict=True):
    assert row[0] == part and abs(int(row[2]) - work) <= 3, (row, part, work)
