#!/usr/bin/env python3
"""Plays the examples in README.md, and checks that the built program prints what they show."""
import re
import subprocess
from pathlib import Path

from game import PROGRAM

readme = (Path(__file__).parent.parent / "README.md").read_text()
blocks = re.findall(r"(?s)```console\n(.*?)```", readme)

# A run may go on through several blocks. Each leaves off the blank line that ends its last answer.
runs = "".join(block + "\n" for block in blocks).split("$ tmp/main")[1:]
assert runs

for run in runs:
    arguments, *lines = run.splitlines()
    typed = "".join(line.removeprefix("> ") + "\n" for line in lines if line.startswith("> "))
    shown = [line for line in lines if not line.startswith("> ")]
    pattern = "".join(r"(.*\n)*?" if line == "..." else re.escape(line) + "\n" for line in shown)
    printed = subprocess.check_output([PROGRAM, *arguments.split()], input=typed, text=True)
    assert re.fullmatch(pattern, printed), f"README.md has:{run}\nBut it printed:\n{printed}"
