"""A helper for the scripts that look at what a run leaves in its files."""
import os
import subprocess
import tempfile
from pathlib import Path


def run_in_folder(words, files, soft_links, hard_links):
    """Has the shell run $PROGRAM with these words, in a new folder with these files and links.

    Returns the exit code, and what each file there then holds, leaving out the links.
    """
    with tempfile.TemporaryDirectory(dir=".") as name:
        folder = Path(name)
        for file, content in files.items():
            (folder / file).write_text(content)
        for link, target in soft_links.items():
            (folder / link).symlink_to(target)
        for link, target in hard_links.items():
            os.link(folder / target, folder / link)
        command = f'"$PROGRAM" {words}'
        done = subprocess.run(command, shell=True, cwd=folder, capture_output=True, timeout=50)
        left = set(os.listdir(folder)) - {*soft_links, *hard_links}
        return done.returncode, {file: (folder / file).read_text() for file in left}
