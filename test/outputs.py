#!/usr/bin/env python3
"""Has the built program, $PROGRAM, send each output to each kind of file, by each route.

A run has to deliver both outputs whole, or be refused, and in neither case write one to a capture.
"""
import itertools
from collections import namedtuple

from folder import run_in_folder

CAPTURE = "id: 1\ndata: a\n\nid: 2\ndata: cu"
STREAM = "id: 1\ndata: a\n\n"
REPORT = """\
Connection 1: "capture"
  Should have requested no Last-Event-ID
  Received 1 event: 1 kept, 0 replayed
  Line 4: cut off before its blank line, and not delivered
In all, 1 event: 1 kept, 0 replayed
The next connection should request Last-Event-ID "1"
"""

STREAM_IS_CAPTURE = "stitch: the stream's file is one of the captures (see --help)\n"
REPORT_IS_CAPTURE = "stitch: the report's file is one of the captures (see --help)\n"
SAME_OUTPUTS = "stitch: the stream and the report are the same file (see --help)\n"

BEFORE = {"capture": CAPTURE, "old": "old\n"}
LINKS = {"soft": "capture", "to-old": "old", "to-new": "new", "here": "."}

# Each name, and the file that it leads to.
FILES = {
    "capture": "capture", "soft": "capture", "hard": "capture",
    "old": "old", "to-old": "old", "new": "new",
}

# `shell` is how the shell opens the file for a printed output, and None for a saved one.
Route = namedtuple("Route", "words shell")


def routes(option, device, descriptor):
    yield Route(f"{option} {{}}", None)
    for words in ("", f"{option} {device}", f"{option} /dev/fd/{descriptor}"):
        for shell in (">", ">>"):
            yield Route(f"{words} {descriptor}{shell} {{}}", shell)


def run(words, captures="capture"):
    return run_in_folder(f"{captures} {words}", BEFORE, LINKS, {"hard": "capture"})


def check(stream_route, stream_name, report_route, report_name):
    stream_file, report_file = FILES[stream_name], FILES[report_name]
    outputs = [(stream_route, stream_file, STREAM), (report_route, report_file, REPORT)]
    expected = dict(BEFORE)
    for route, file, _ in outputs:
        if route.shell:
            expected[file] = expected.get(file, "") if route.shell == ">>" else ""

    refusal = None
    if stream_file == "capture":
        refusal = STREAM_IS_CAPTURE
    elif report_file == "capture":
        refusal = REPORT_IS_CAPTURE
    elif stream_file == report_file and not (stream_route.shell and report_route.shell):
        refusal = SAME_OUTPUTS

    if not refusal:
        for route, file, text in outputs:
            expected[file] = (expected[file] if route.shell else "") + text
    elif report_route.shell and report_file != "capture":
        expected[report_file] += refusal

    words = f"{stream_route.words.format(stream_name)} {report_route.words.format(report_name)}"
    outcome = run(words)
    return [] if outcome == (2 if refusal else 0, expected) else [f"{words} gave {outcome}"]


cases = list(
    itertools.product(
        routes("--out", "/dev/stdout", 1), FILES, routes("--report", "/dev/stderr", 2), FILES
    )
)
wrong = [message for case in cases for message in check(*case)]
assert not wrong, f"{len(wrong)} of {len(cases)} runs were wrong. The first: {wrong[0]}"

for words in (
    "> new 2>&1",
    "--out /dev/stdout > new 2>&1",
    "--report /dev/stdout > new",
    "--out /dev/stderr 2> new",
    "--out /dev/stderr --report /dev/stdout > new 2> new",
):
    assert run(words) == (0, {**BEFORE, "new": STREAM + REPORT}), words

# A standard stream that carries neither output may go anywhere.
assert run("--out new --report old >> capture 2> new") == (
    0, {"capture": CAPTURE, "old": REPORT, "new": STREAM}
)

# The link may be in the capture's name or the output's, and may lead to the folder.
for link, (option, refusal) in itertools.product(
    ("soft", "hard", "here/capture"), (("--out", STREAM_IS_CAPTURE), ("--report", REPORT_IS_CAPTURE))
):
    for captures, output in (("capture old", link), (f"old {link}", "capture")):
        outcome = run(f"{option} {output} 2> log", captures)
        assert outcome == (2, {**BEFORE, "log": refusal}), f"{captures} {option} {output}"

# A link from the report to a new stream shows only once the stream is saved, and that stays.
assert run("--out new --report to-new 2> log") == (2, {**BEFORE, "new": STREAM, "log": SAME_OUTPUTS})
