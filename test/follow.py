#!/usr/bin/env python3
"""The built program follows a real file as it grows, is rotated and is cut short."""
import json
import os
import socket

from screen import Screen


def append(**entry):
    with open("feed", "a") as feed:
        print(json.dumps(entry), file=feed)


append(type="usage", version="1", period="mon", hours=50_000)
with Screen("watch", "feed", "--old", "1", "--new", "2") as screen:
    screen.wait_for("WAIT")
    append(type="usage", version="2", period="mon", hours=10_000)
    screen.wait_for("CARRY")

    for number in range(20):
        if number == 10:
            os.rename("feed", "feed.1")
        name = str(number)
        append(type="crash", id=name, version="2", install=name, uptime=600, stack=["paint"])
    screen.wait_for("HOLD")
    os.truncate("feed", 0)
    screen.wait_for("missing.")
    screen.quit()


def make_socket(name):
    with socket.socket(socket.AF_UNIX) as listener:
        listener.bind(name)


# Whatever takes the feed's place, the screen admits it, and goes on once there's a file again.
for make, reason in (os.mkdir, "folder"), (make_socket, "socket"), (os.mkfifo, "pipe,"):
    with Screen("watch", "feed", "--old", "1", "--new", "2") as screen:
        screen.wait_for("WAIT")
        os.remove("feed")
        make("feed")
        screen.wait_for(reason, seconds=10)
        os.rename("feed", make.__name__)
        append(type="usage", version="2", period="tue", hours=7_654)
        screen.wait_for("7,654")
        screen.quit()
