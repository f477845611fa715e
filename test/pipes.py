#!/usr/bin/env python3
"""Has the built program, $PROGRAM, send each output to each name of a pipe, by each route.

The reader is `cat`, which leaves as soon as no writer has the pipe open. Whether it gets there
first is a race, so the capture is large, and the plainest case is repeated.
"""
import itertools
import os
import subprocess
from pathlib import Path

EVENTS = 50_000
STREAM = "".join(f"id: {number}\ndata: x\n\n" for number in range(1, EVENTS + 1))
REPORT = f"""\
Connection 1: "a"
  Should have requested no Last-Event-ID
  Received {EVENTS} events: {EVENTS} kept, 0 replayed
In all, {EVENTS} events: {EVENTS} kept, 0 replayed
The next connection should request Last-Event-ID "{EVENTS}"
"""

# Each name, and the pipe that it leads to.
PIPES = {"p": "p", "./p": "p", "soft": "p", "hard": "p", "q": "q"}


def routes(option, descriptor, spare):
    return [
        f"{option} {{}}",
        f"{descriptor}> {{}}",
        f"{option} /dev/fd/{descriptor} {descriptor}> {{}}",
        f"{option} /dev/fd/{spare} {spare}> {{}}",
    ]


def check(words, expected):
    """`expected` has what the reader of each pipe should get."""
    readers = [subprocess.Popen(f"exec cat {pipe} > {pipe}.got", shell=True) for pipe in expected]
    try:
        done = subprocess.run(f'exec "$PROGRAM" a {words}', shell=True, timeout=20)
        assert done.returncode == 0, f"{words} exited with {done.returncode}"
        for reader, (pipe, text) in zip(readers, expected.items()):
            reader.wait(timeout=20)
            got = Path(f"{pipe}.got").read_text()
            assert got == text, f"{words} left {pipe} ending in {got[-40:]!r}"
    finally:
        for reader in readers:
            reader.kill()


Path("a").write_text(STREAM)
os.mkfifo("p")
os.mkfifo("q")
os.symlink("p", "soft")
os.link("p", "hard")

for stream_route, stream_name, report_route, report_name in itertools.product(
    routes("--out", 1, 3), PIPES, routes("--report", 2, 4), PIPES
):
    expected = {PIPES[stream_name]: STREAM}
    expected[PIPES[report_name]] = expected.get(PIPES[report_name], "") + REPORT
    check(f"{stream_route.format(stream_name)} {report_route.format(report_name)}", expected)

for _ in range(30):
    check("--out p --report p", {"p": STREAM + REPORT})
