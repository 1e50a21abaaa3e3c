#!/usr/bin/env python3
"""Runs the commands in README.md, in order, and checks the output that it shows for them."""

import os
import re
import subprocess
import textwrap
from pathlib import Path

PROJECT = Path(__file__).resolve().parent.parent

Path("tmp").mkdir()
Path("tmp/main").symlink_to(os.environ["PROGRAM"])
for folder in ("example", "legacy"):
    Path(folder).symlink_to(PROJECT / folder)

# Each indented block comes with the line that introduces it, which says whether it's output.
readme = (PROJECT / "README.md").read_text(encoding="utf-8")
blocks = re.findall(r"^(.+)\n\n(    .*\n(?:\n?    .*\n)*)", readme, re.MULTILINE)
output, checked = None, 0
for introduction, indented in blocks:
    block = textwrap.dedent(indented)
    if introduction.endswith("prints:"):
        assert output == block, output
        checked += 1
    elif introduction.endswith("ends with:"):
        assert output.endswith(block), output
        checked += 1
    elif block != "stet build\n":
        for command in block.splitlines():
            output = subprocess.check_output(command, shell=True, text=True, timeout=120)

assert checked >= 4
