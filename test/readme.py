#!/usr/bin/env python3
"""Checks that README.md shows its example scripts, and what the built program, $PROGRAM, prints."""
import os
import subprocess
from pathlib import Path
from textwrap import indent

TOP = Path(__file__).resolve().parent.parent
readme = (TOP / "README.md").read_text()

for command, script in [("compare", "examples/repair.txt"), ("run", "examples/upgrades.txt")]:
    arguments = [os.environ["PROGRAM"], command, TOP / script]
    output = subprocess.run(arguments, stdout=subprocess.PIPE, text=True, check=True).stdout
    for block in [(TOP / script).read_text(), f"tmp/main {command} {script}\n", output]:
        assert f"\n{indent(block, '    ')}\n" in readme, f"README.md doesn't show:\n{block}"
