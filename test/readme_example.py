#!/usr/bin/env python3
"""Runs the commands in README.md's first example, and compares what they print with what it shows.
Only the program's path and the port are changed."""
import os
import pathlib
import re
import subprocess
import textwrap

top = pathlib.Path(__file__).resolve().parent.parent
blocks = re.findall(r"(?:^    .*\n)+", (top / "README.md").read_text(), re.MULTILINE)
commands, shown = map(textwrap.dedent, blocks[:2])
commands = commands.removeprefix("stet build\n").replace("7000", os.environ["PORT"])
commands = commands.replace("tmp/main", '"$PROGRAM"')

settings = os.environ | {"TMPDIR": os.getcwd()}
run = subprocess.run(
    ["sh", "-c", commands], cwd=top, env=settings, stdout=subprocess.PIPE, text=True, timeout=60
)
printed = re.sub(r"listening on .*\n", "", run.stdout)
assert run.returncode == 0 and printed == shown, run.stdout
