"""Writes the logs of a made-up mill, whose true changeovers are known.

example/ came from `python3 test/made_up_mill.py example`. Its orders and its coming Sunday were
added by hand.
"""
import contextlib
import datetime
import functools
import pathlib
import random
import sys

DAY = 1440
WEEK = 7 * DAY
WORK = {"base": 30, "yarn": 150, "width": 90, "pattern": 45}

# Name, yarn, width, pattern and speed. In the first four, the yarn always changes with the width.
STYLES = [
    ("Poplin", "pamuk", 190, "bezayağı", 600),
    ("Gabardin", "pamuk", 190, "dimi", 560),
    ("Çarşaflık", "keten", 280, "bezayağı", 480),
    ("Döşemelik", "keten", 280, "dimi", 450),
    ("Astar", "viskon", 190, "bezayağı", 640),
    ("Perdelik", "viskon", 280, "saten", 520),
]
HEADERS = {
    "styles": "style,yarn,width,pattern,speed",
    "changes": "loom,time,from,to",
    "counters": "loom,time,picks",
    "approvals": "loom,time,style,result",
    "visits": "loom,start,end",
    "closed": "start,end",
}


@functools.cache
def clock(minute):
    """Minute 0 begins a Monday."""
    moment = datetime.datetime(2026, 3, 2) + datetime.timedelta(minutes=minute)
    return moment.strftime("%Y-%m-%d %H:%M")


class Loom:
    """Lives through its days a step at a time, and stands still on Sundays."""

    def __init__(self, name, step, log):
        self.name, self.step, self.log = name, step, log
        self.now = self.picks = self.closed = 0
        self.last_read = None

    def advance(self, minutes, speed=0):
        for _ in range(minutes // self.step):
            self.skip_sunday()
            if speed:
                self.read_counter()
            self.now += self.step
            self.picks += speed * self.step
            if speed:
                self.read_counter()

    def work(self, minutes):
        while minutes > 0:
            self.skip_sunday()
            length = min(minutes, 6 * DAY - self.now % WEEK)
            self.log("visits", self.name, clock(self.now), clock(self.now + length))
            self.now += length
            minutes -= length

    def skip_sunday(self):
        if self.now % WEEK == 6 * DAY:
            self.now += DAY
            self.closed += DAY

    def read_counter(self):
        if self.last_read != self.now:
            self.log("counters", self.name, clock(self.now), self.picks)
            self.last_read = self.now

    def change(self, old, new, rng):
        """Makes one changeover, and returns the cells that `list` should print for it."""
        parts = [part for at, part in enumerate(WORK) if at > 0 and old[at] != new[at]]
        work = WORK["base"] + sum(WORK[part] for part in parts) + rng.choice([-15, 0, 15])
        waiting, trial = rng.choice([15, 30, 45, 120]), 0
        start, self.closed = self.now, 0

        self.advance(waiting)
        self.log("changes", self.name, clock(self.now), old[0], new[0])
        self.work(work)
        for verdict in ["rejected"] * rng.randint(0, len(parts)) + ["approved"]:
            self.advance(15, new[4])
            self.advance(15)
            self.log("approvals", self.name, clock(self.now), new[0], verdict)
            trial += 15
            waiting += 15

        self.skip_sunday()
        words = [self.name, old[0], new[0], " + ".join(parts), clock(start), clock(self.now)]
        return words + [str(n) for n in (work, waiting, trial, self.closed, self.now - start)]


def write(folder, looms, changes, styles, step, order_hours, start=0):
    """Writes the logs, with a reading every `step` minutes, and returns the true changeovers."""
    rng, truth = random.Random(1), []
    folder = pathlib.Path(folder)
    folder.mkdir(exist_ok=True)
    with contextlib.ExitStack() as stack:
        files = {
            name: stack.enter_context(open(folder / f"{name}.csv", "w", encoding="utf-8"))
            for name in HEADERS
        }

        def log(name, *cells):
            files[name].write(",".join(map(str, cells)) + "\n")

        for name, header in HEADERS.items():
            log(name, header)
        for style in styles:
            log("styles", *style)

        end = 0
        for number in range(looms):
            loom, style = Loom(f"T{number + 1}", step, log), rng.choice(styles)
            loom.now = start
            for order in range(changes + 1):
                if order > 0:
                    old, style = style, rng.choice([each for each in styles if each != style])
                    truth.append(loom.change(old, style, rng))
                loom.advance(60 * rng.randint(*order_hours), style[4] * rng.randint(80, 98) // 100)
            end = max(end, loom.now)

        for sunday in range(6 * DAY, end, WEEK):
            log("closed", clock(sunday), clock(sunday + DAY))

    return truth


if __name__ == "__main__":
    write(sys.argv[1], 3, 6, STYLES[:4], step=15, order_hours=(2, 2), start=5 * DAY)
