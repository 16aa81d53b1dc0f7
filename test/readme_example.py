#!/usr/bin/env python3
"""Runs README.md's example twice in one folder, and checks that it prints what's shown there."""
import os
import re
import subprocess
from pathlib import Path

project = Path(__file__).resolve().parent.parent
blocks = dict(re.findall(r"^```(\w+)\n(.*?)^```", (project / "README.md").read_text(), re.M | re.S))

# The example expects to be at the project's top, after a build.
os.mkdir("tmp")
os.symlink(os.environ["PROGRAM"], "tmp/main")
os.symlink(project / "test", "test")

for _ in range(2):
    environment = {**os.environ, "TMPDIR": os.getcwd()}
    run = subprocess.run(["sh", "-c", blocks["sh"]], env=environment, capture_output=True, text=True)
    assert (run.stdout, run.stderr) == (blocks["json"], ""), run.stdout + run.stderr
