#!/usr/bin/env python3
"""Follows README.md from an empty folder to its example's output, and then releases the example.

A caller's release proves the package's claims afresh, and can refuse one that's proved here.
"""

import os
import re
import subprocess
import tempfile
from pathlib import Path

PACKAGE = Path.cwd()


def readme_block(language):
    return re.search(rf"```{language}\n(.*?)```", (PACKAGE / "README.md").read_text(), re.DOTALL)[1]


def run(folder, *command):
    env = os.environ | {"TICKER": str(PACKAGE)}
    done = subprocess.run(command, cwd=folder, env=env, capture_output=True, text=True)
    assert done.returncode == 0, f"{command} failed:\n{done.stdout}{done.stderr}"
    return done.stdout


def check_release(source, expected):
    with tempfile.TemporaryDirectory() as folder:
        app = Path(folder, "app")
        app.mkdir()
        run(app, "sh", "-ec", readme_block("sh"))
        (app / "src/main.stet").write_text(source)
        printed = run(app, "stet", "run")
        assert printed == expected, f"stet run printed:\n{printed}"
        for command, program in [("build", "tmp/main"), ("release", "out/main")]:
            run(app, "stet", command)
            printed = run(app, app / program)
            assert printed == expected, f"{program} printed:\n{printed}"


def main():
    check_release(readme_block("stet"), readme_block("text"))


if __name__ == "__main__":
    main()
