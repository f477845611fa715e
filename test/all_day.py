#!/usr/bin/env python3
"""Runs the built program, $PROGRAM, on a day of traffic, and on shapes that could make it slow."""
import os
import subprocess


def stitch(captures):
    names = [f"{number}.sse" for number in range(len(captures))]
    for name, content in zip(names, captures):
        with open(name, "wb") as file:
            file.write(content)
    run = subprocess.run([os.environ["PROGRAM"], *names], capture_output=True, timeout=50, check=True)
    return run.stdout, run.stderr.decode().splitlines()


def event(number):
    return b'id: %d\nevent: price\ndata: {"cents": %d,\ndata: "note": "steady"}\n\n' % (number, number * 7)


def events(start, end):
    return b"".join(event(number) for number in range(start, end))


def a_day_of_reconnections():
    # Ten events a second, and a drop each minute. Each connection replays 20, and cuts one off.
    captures = []
    for minute in range(1440):
        end = (minute + 1) * 600
        stream = events(max(minute * 600 - 20, 0), end) + event(end)[: -1 - minute % 40]
        captures.append(stream.replace(b"\n", (b"\n", b"\r", b"\r\n")[minute % 3]))
    clean, report = stitch(captures)
    assert clean == events(0, 864_000)
    assert report[-2] == "In all, 892780 events: 864000 kept, 28780 replayed"
    assert sum("cut off" in line for line in report) == 1440
    assert [line for line in report if "Should have" in line][1:] == [
        f'  Should have requested Last-Event-ID "{minute * 600 - 1}"' for minute in range(1, 1440)
    ]


def shapes_that_are_already_clean():
    for stream in (
        b"id: " + b"x" * 1_000_000 + b"\n\n" + b"data: inherits a long ID\n\n" * 300_000,
        b"".join(b"id: always\ndata: %d\n\n" % number for number in range(300_000)),
        b"data: one of many lines\n" * 1_000_000 + b"\n",
        b"data: " + b"x" * 20_000_000 + b"\n\n",
    ):
        assert stitch([stream])[0] == stream


a_day_of_reconnections()
shapes_that_are_already_clean()
