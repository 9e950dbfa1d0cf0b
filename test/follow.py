#!/usr/bin/env python3
"""The built program follows a real file as it grows and is rotated."""
import json
import os

from screen import Screen


def append(**entry):
    with open("feed", "a") as feed:
        print(json.dumps(entry), file=feed)


append(type="usage", version="1", period="mon", hours=50_000)
with Screen("watch", "feed", "--old", "1", "--new", "2") as screen:
    screen.wait_for("WAIT")
    append(type="usage", version="2", period="mon", hours=10_000)
    screen.wait_for("CARRY")

    for number in range(20):
        if number == 10:
            os.rename("feed", "feed.1")
        name = str(number)
        append(type="crash", id=name, version="2", install=name, uptime=600, stack=["paint"])
    screen.wait_for("HOLD")
    screen.quit()

with Screen("watch", "feed", "--old", "1", "--new", "2") as screen:
    screen.wait_for("WAIT")
    os.mkfifo("next")
    os.rename("next", "feed")
    screen.wait_for("pipe,", seconds=10)
    screen.quit()
