#!/usr/bin/env python3
"""Releases README.md's example from a new project that has added this package.

A caller's release proves the package's claims afresh, and can refuse one that's proved here.
"""

import re
import shutil
import subprocess
import tempfile
from pathlib import Path

PACKAGE = Path.cwd()

EXAMPLE_LOG = """\
frame 0: began Flooding closes Route 9
frame 105: began Polls close at 8
frame 177: began Flooding closes Route 9
frame 283: began Flooding closes Route 9
frame 388: began Okafor wins
frame 449: began Flooding closes Route 9
frame 555: began Okafor wins
frame 569: ended Flooding closes Route 9
"""


def run(folder, *command):
    done = subprocess.run(command, cwd=folder, capture_output=True, text=True)
    assert done.returncode == 0, f"{command} failed:\n{done.stdout}{done.stderr}"
    return done.stdout


def check_release(source, expected):
    with tempfile.TemporaryDirectory() as folder:
        app = Path(folder, "app")
        run(folder, "stet", "new", "app", "tool", "empty")
        run(app, "stet", "add", PACKAGE, "news/ticker")
        (app / "src/main.stet").write_text(source)
        shutil.copy(PACKAGE / "fonts/sans-48.tkf", app / "src")
        for command, program in [("build", "tmp/main"), ("release", "out/main")]:
            run(app, "stet", command)
            printed = run(app, app / program)
            assert printed == expected, f"{program} printed:\n{printed}"


def main():
    example = re.search(r"```stet\n(.*?)```", (PACKAGE / "README.md").read_text(), re.DOTALL)
    check_release(example[1], EXAMPLE_LOG)


if __name__ == "__main__":
    main()
