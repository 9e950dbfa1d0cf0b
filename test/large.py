#!/usr/bin/env python3
"""The built program finds one widespread new fault in a large feed with a long tail of stacks.

To measure it on more reports, pass their number. A second number says how many periods to spread them
over, and with 0 they have none. A third argument is a name for every fifth method.
"""
import itertools
import json
import random
import sys
import time

from screen import Screen

reports = int(sys.argv[1]) if len(sys.argv) > 1 else 200_000
periods = [f"day{n:05}" for n in range(int(sys.argv[2]) if len(sys.argv) > 2 else 28)]
rng = random.Random(1)

# A few functions are on many stacks, and every stack ends in the same event loop.
functions = [f"module{n % 40}::Class{n % 900}::Method{n}" for n in range(30_000)]
if len(sys.argv) > 3:
    functions[::5] = [f"module{n % 40}::Task{n}::{sys.argv[3]}" for n in range(0, len(functions), 5)]
popular = list(itertools.accumulate(1 / (rank + 5) for rank in range(len(functions))))
stacks = [
    ["abort", *rng.choices(functions, cum_weights=popular, k=rng.randint(3, 12)), "Loop::Run", "main"]
    for _ in range(reports // 10)
]
common = list(itertools.accumulate(1 / (rank + 20) for rank in range(len(stacks))))

with open("feed", "w") as feed:
    for version, period in itertools.product("12", periods or ["mon"]):
        hours = reports * 10 // max(len(periods), 1)
        print(json.dumps(dict(type="usage", version=version, period=period, hours=hours)), file=feed)
    for number, stack in enumerate(rng.choices(stacks, cum_weights=common, k=reports)):
        version = rng.choice("12")
        if version == "2" and number % 50 == 0:
            stack = ["NeedleInTheHaystack", "Decode", "Play", "Loop::Run"]
        install = f"{rng.randrange(reports):032x}"
        crash = dict(type="crash", id=f"{number:032x}", version=version, install=install, uptime=600, stack=stack)
        if periods:
            crash["period"] = periods[number * len(periods) // reports]
        print(json.dumps(crash), file=feed)

start = time.monotonic()
with Screen("watch", "feed", "--old", "1", "--new", "2") as screen:
    screen.wait_for("HOLD", seconds=120)
    print(f"{reports} reports in {time.monotonic() - start:.1f} s")
    if len(periods) > 2:
        start = time.monotonic()
        screen.press("]]")
        screen.wait_for(periods[2], seconds=60)
        print(f"The window moved in {time.monotonic() - start:.1f} s")
        screen.press("t")
        screen.wait_for(periods[-1])
        for title in ["By 6 periods", "By 24 periods"]:
            start = time.monotonic()
            screen.press("g")
            screen.wait_for(title)
            print(f"{title} in {time.monotonic() - start:.1f} s")
        screen.press("\x1b")
        screen.wait_for("Pattern")
    screen.press("\r")
    screen.wait_for("New:")
    screen.press("\r")
    screen.wait_for("NeedleInTheHaystack")
    screen.quit()
