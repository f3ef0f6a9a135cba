#!/usr/bin/env python3
"""Runs each `$ ./tugs` example in README.md, and checks that it prints just what's shown."""
import os
import re
import subprocess
import textwrap

TOP = os.path.join(os.path.dirname(__file__), "..")

with open(os.path.join(TOP, "README.md"), encoding="utf-8") as file:
    examples = re.findall(r"^    \$ \./tugs (.*)\n((?:    .*\n|\n)*)", file.read(), re.MULTILINE)

assert examples, "README.md has no examples"
for rest, shown in examples:
    printed = subprocess.check_output(f'"$PROGRAM" {rest}', shell=True, cwd=TOP, encoding="utf-8")
    assert printed.rstrip("\n") == textwrap.dedent(shown).rstrip("\n"), f"{rest}\n{printed}"
