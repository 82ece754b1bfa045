#!/usr/bin/env python3
"""Runs the built program on a year of a made-up mill, and compares what it finds with the truth."""
import os
import re
import subprocess

import made_up_mill
from made_up_mill import DAY, WEEK, clock


def run(command, *rest):
    words = [os.environ["PROGRAM"], command, "logs", *rest]
    output = subprocess.check_output(words, encoding="utf-8")
    return [re.split(r" {2,}", line) for line in output.splitlines()]


truth = made_up_mill.write(
    "logs", looms=20, changes=100, styles=made_up_mill.STYLES, step=5, order_hours=(24, 120)
)

listed = run("list")
assert listed[0] == ["Measured: 2000"] and listed[-1] == ["Left out: 0"], (listed[0], listed[-1])
for found, expected in zip(sorted(listed[2:-2]), sorted(truth), strict=True):
    assert found == expected, (found, expected)

# A loom waits 15 minutes after each trial of 15, and 15, 30, 45 or 120 for the crew, Sundays aside.
brief = [row for row in truth if int(row[7]) - int(row[8]) < 120]
assert run("list", "--max-idle", "120") == listed
limited = run("list", "--max-idle", "119")
assert sorted(limited[2:2 + len(brief)]) == sorted(brief)
assert limited[3 + len(brief)] == [f"Left out: {2000 - len(brief)}"], limited[0]

# The work varies by up to 15 minutes, which leaves each cost a standard error of about one.
for row, (part, work) in zip(run("plan")[5:9], made_up_mill.WORK.items(), strict=True):
    assert row[0] == part and abs(int(row[2]) - work) <= 3, (row, part, work)

# Each order takes one open day, so a loom's 6,000 end as the mill closes for the 1,000th Sunday.
closing = 1000 * WEEK - DAY
with open("logs/closed.csv", "a", encoding="utf-8") as closed:
    for sunday in range(6 * DAY, closing + 1, WEEK):
        print(clock(sunday), clock(sunday + DAY), sep=",", file=closed)
with open("logs/orders.csv", "w", encoding="utf-8") as orders:
    print("loom,step,style,picks,due,allow", file=orders)
    for step in reversed(range(6000)):
        for loom in range(1, 21):
            print(f"T{loom},{step},Poplin,{600 * (DAY - 40)},{clock(closing - 1)},40", file=orders)

scheduled = run("schedule", clock(0))
assert scheduled[0] == ["Measured 2,000 of 2,000 style changes."], scheduled[0]
assert scheduled[1] == ["Scheduled 120,000 of 120,000 orders: 20 late and 0 at risk."], scheduled[1]
assert [row[6] for row in scheduled[3:] if row[1] == "5999"] == [clock(closing)] * 20
