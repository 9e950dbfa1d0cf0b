#!/usr/bin/env python3
"""The first screen is up within 10 seconds, though 64,000 classes have a method of one name."""
import json
import time

from screen import Screen

with open("feed", "w") as feed:
    for version in "12":
        print(json.dumps(dict(type="usage", version=version, period="mon", hours=100_000)), file=feed)
    for n in range(64_000):
        stack = [f"F{n}", f"T{n}::Run", f"G{n}", "Loop"]
        crash = dict(type="crash", id=str(n), version="12"[n % 2], install=str(n), uptime=900, stack=stack)
        print(json.dumps(crash), file=feed)

start = time.monotonic()
with Screen("watch", "feed", "--old", "1", "--new", "2") as screen:
    screen.wait_for("CARRY", seconds=10)
    print(f"The first screen took {time.monotonic() - start:.1f} s")
    # A list's name is only sent in one piece while it's chosen.
    for key, words in [("\f", "All (32,000)"), ("\t", "New or worse (32,000)"), ("\f", "NEW")]:
        screen.press(key)
        screen.wait_for(words)
    screen.quit()
