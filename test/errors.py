#!/usr/bin/env python3
"""Has the built program, $PROGRAM, fail while its standard error leads to a capture."""
import subprocess
import tempfile
from pathlib import Path

CAPTURES = {"a": "id: 1\ndata: a\n\nid: 2\ndata: cu", "b": "id: 2\ndata: b\n\n"}


def run(words):
    """Returns the exit code, and what each capture then holds."""
    with tempfile.TemporaryDirectory(dir=".") as name:
        folder = Path(name)
        for capture, content in CAPTURES.items():
            (folder / capture).write_text(content)
        command = f'"$PROGRAM" {words}'
        done = subprocess.run(command, shell=True, cwd=folder, capture_output=True, timeout=50)
        return done.returncode, {capture: (folder / capture).read_text() for capture in CAPTURES}


for words, exit_code in (
    ("a b 2>> a", 2),
    ("a b >> a 2>&1", 2),
    ("a missing 2>> a", 2),
    ("a b --out missing/file --report r.txt 2>> a", 3),
):
    outcome = run(words)
    assert outcome == (exit_code, CAPTURES), f"{words} gave {outcome}"
