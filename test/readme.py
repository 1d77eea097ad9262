#!/usr/bin/env python3
"""Runs README.md's examples in order from the top, and expects just the output that it shows."""
import os
import pathlib
import re
import shutil
import subprocess

project = pathlib.Path(__file__).resolve().parent.parent
shutil.copytree(project / "examples", "examples")
os.mkdir("tmp")
os.symlink(os.environ["PROGRAM"], "tmp/streetpack")

blocks = (project / "README.md").read_text(encoding="utf-8").split("```\n")[1::2]
assert blocks
for block in blocks:
    assert block.startswith("$ "), f"this example has no command:\n{block}"
    for example in re.split(r"^\$ ", block, flags=re.MULTILINE)[1:]:
        command, _, shown = example.partition("\n")
        printed = subprocess.check_output(command, shell=True, encoding="utf-8")
        assert printed.rstrip("\n") == shown.rstrip("\n"), f"{command} printed:\n{printed}"
