#!/usr/bin/env python3
"""Runs the built program, $PROGRAM, on a day of traffic, and on shapes that could make it slow."""
import os
import random
import subprocess


def stitch(captures, *options, exit_code=0):
    names = [f"{number}.sse" for number in range(len(captures))]
    for name, content in zip(names, captures):
        with open(name, "wb") as file:
            file.write(content)
    run = subprocess.run([os.environ["PROGRAM"], *options, *names], capture_output=True, timeout=50)
    assert run.returncode == exit_code, run.stderr[-500:]
    return run.stdout, run.stderr.decode().splitlines()


def event(number):
    return b'id: %d\nevent: price\ndata: {"cents": %d,\ndata: "note": "steady"}\n\n' % (number, number * 7)


def events(start, end):
    return b"".join(event(number) for number in range(start, end))


def a_day_of_reconnections():
    # Ten events a second, and a drop each minute. Each connection replays 20, and cuts one off.
    captures = []
    for minute in range(1440):
        end = (minute + 1) * 600
        stream = events(max(minute * 600 - 20, 0), end) + event(end)[: -1 - minute % 40]
        captures.append(stream.replace(b"\n", (b"\n", b"\r", b"\r\n")[minute % 3]))
    clean, report = stitch(captures)
    assert clean == events(0, 864_000)
    assert report[-2] == "In all, 892780 events: 864000 kept, 28780 replayed"
    assert sum("cut off" in line for line in report) == 1440
    assert [line for line in report if "Should have" in line][1:] == [
        f'  Should have requested Last-Event-ID "{minute * 600 - 1}"' for minute in range(1, 1440)
    ]


def shapes_that_are_already_clean():
    for stream in (
        b"id: " + b"x" * 1_000_000 + b"\n\n" + b"data: inherits a long ID\n\n" * 300_000,
        b"".join(b"id: always\ndata: %d\n\n" % number for number in range(300_000)),
        b"data: one of many lines\n" * 1_000_000 + b"\n",
        b"data: " + b"x" * 20_000_000 + b"\n\n",
    ):
        assert stitch([stream])[0] == stream


def check_gaps(numbers, exit_code):
    """Sends these in order, 600 to a connection, and returns the report."""
    captures = [b"".join(map(event, numbers[at : at + 600])) for at in range(0, len(numbers), 600)]
    clean, report = stitch(captures, "--gaps", exit_code=exit_code)
    assert clean == b"".join(captures)
    return report


def every_other_event_late():
    on_time, late = list(range(0, 864_001, 2)), list(range(1, 864_000, 2))
    for order in (late, late[::-1], random.Random(1).sample(late, len(late))):
        report = check_gaps(on_time + order, exit_code=0)
        assert report[-2] == "Events checked: 864001 of 864001. IDs missing: 0"
        assert sum(line.endswith("came late") for line in report) == len(late)


def the_widest_gap_split_all_day():
    top = 10**18 - 1
    late = random.Random(2).sample(range(2, 1_728_000, 2), 863_999)
    report = check_gaps([0, top] + late, exit_code=1)
    ranges = [f"ID {number}" for number in range(1, 1_727_999, 2)] + [f"IDs 1727999 to {top - 1}"]
    assert [line for line in report if line.startswith("Missing")] == [
        f"Missing {ids}, skipped at connection 1, line 6" for ids in ranges
    ]
    assert report[-3:-1] == [
        f"Events checked: 864001 of 864001. IDs missing: {top - 1 - len(late)}",
        'To recover, request Last-Event-ID "0"',
    ]


def a_restart_after_every_gap():
    report = check_gaps([n for low in range(1_296_000, 0, -3) for n in (low, low + 2)], exit_code=1)
    assert report[-3] == "Events checked: 864000 of 864000. IDs missing: 432000"
    assert sum("starts again" in line for line in report) == 431_999


def a_day_with_a_third_of_pings():
    def sent(number):
        return b"id: %d\nevent: ping\ndata: {}\n\n" % number if number % 3 == 2 else event(number)

    # Each connection replays 20. The many types that never come mustn't slow each event down.
    captures = [b"".join(map(sent, range(max(at - 20, 0), at + 600))) for at in range(0, 864_000, 600)]
    absent = [f"--omit=p{number:04}" for number in range(10_000)]
    clean, report = stitch(captures, "--gaps", *absent, "--omit", "ping")
    kept = b"".join(event(number) for number in range(864_000) if number % 3 != 2)
    assert clean == kept + b"id: 863999\n\n"
    assert report[-3:] == [
        "In all, 892780 events: 576000 kept, 28780 replayed, 288000 omitted",
        "Events checked: 892780 of 892780. IDs missing: 0",
        'The next connection should request Last-Event-ID "863999"',
    ]


a_day_of_reconnections()
shapes_that_are_already_clean()
every_other_event_late()
the_widest_gap_split_all_day()
a_restart_after_every_gap()
a_day_with_a_third_of_pings()
