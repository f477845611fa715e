#!/usr/bin/env python3
"""Has the built program, $PROGRAM, fail in each way while its standard error leads to a capture.

No capture may change, and the exit code has to be the same as when the error is printed elsewhere.
"""
import itertools

from folder import run_in_folder

CAPTURES = {"a": "id: 1\ndata: a\n\nid: 2\ndata: cu", "b": "id: 2\ndata: b\n\n", "c1": "", "c2": ""}
LINKS = {"soft": "a", "loop": "loop", "to-new": "new", "astray": "/missing/file"}

# {} is a capture. Before it may come others that can't be read, or can't even be looked up.
FAILURES = {
    "{} missing": 2,
    "missing {} -r r.txt": 2,
    "missing/file {} -o new -r r.txt": 2,
    "loop {} -r r.txt": 2,
    ". {} -r r.txt": 2,
    "{} missing -o loop": 2,
    "--out c1 c2 {} -r r.txt": 2,
    "--omit c1 c2 {} -r r.txt": 2,
    "b {} -o b -r r.txt": 2,
    "b {} -r r.txt >> b": 2,
    "b {} -r b": 2,
    "{} -o new -r new": 2,
    "{} -o new -r to-new": 2,
    "{} -o missing/file -r r.txt": 3,
    "{} -o new -r missing/file": 3,
    "{} -o loop": 3,
    "{} -r r.txt >&-": 3,
    "{} -r r.txt > /dev/full": 3,
    "{} -o astray -r r.txt": 3,  # Here Stet's runtime prints a message of its own, too.
}


def run(words):
    """Returns the exit code, what each capture then holds, and what the file `log` does."""
    exit_code, files = run_in_folder(words, {**CAPTURES, "log": ""}, LINKS, {"hard": "a"})
    return exit_code, {capture: files[capture] for capture in CAPTURES}, files["log"]


def check(words, exit_code, log=""):
    outcome = run(words)
    assert outcome == (exit_code, CAPTURES, log), f"{words} gave {outcome}"


for words, exit_code in FAILURES.items():
    code, captures, log = run(words.format("a") + " 2>> log")
    assert (code, captures) == (exit_code, CAPTURES) and "stitch: " in log, words
    for capture, redirection in itertools.product(
        ("a", "soft", "/dev/stdin < a"), ("2>> a", "2>> hard", "2<> a")
    ):
        check(f"{words.format(capture)} {redirection}", exit_code)

# An output that's printed there is refused, and mustn't seem to have been written.
for words in ("", "-r /dev/stderr", "-r /dev/fd/2", "-r /proc/self/fd/2", "-o /dev/stderr -r log"):
    check(f"a b {words} 2>> a", 2)
check("a b >> a 2>&1", 2)

# If neither is, the run succeeds.
check("a b -o log -r r.txt 2>> a", 0, log="id: 1\ndata: a\n\nid: 2\ndata: b\n\n")

# A capture that's named by way of standard error itself mustn't seem to be empty.
for capture in ("/dev/stderr", "/proc/self/fd/2"):
    check(f"{capture} -o log -r r.txt 2>> a", 2)
