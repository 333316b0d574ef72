#!/usr/bin/env python3
"""Runs each command that README.md shows after a `$`, and sees that it prints what's shown. `...` stands for any lines."""
import os
import pathlib
import re
import subprocess
import textwrap

TOP = pathlib.Path(__file__).resolve().parent.parent

examples = re.findall(r"^    \$ ((?:.*\\\n)*.*)\n((?:    .*\n)+)", (TOP / "README.md").read_text("utf-8"), re.MULTILINE)
assert any("--check" in command for command, _ in examples), "there's no example of --check"
for command, shown in examples:
    program = {**os.environ, "PROGRAM": os.path.abspath(os.environ["PROGRAM"])}
    done = subprocess.run(command.replace("out/recover-grammar", '"$PROGRAM"'), shell=True, cwd=TOP, env=program, capture_output=True, encoding="utf-8")
    assert done.returncode == (4 if "refused at" in shown else 0), f"{command}: {done.stderr}"
    pattern = "".join(r"(?:.*\n)*" if line == "...\n" else re.escape(line) for line in textwrap.dedent(shown).splitlines(True))
    assert re.match(pattern, done.stdout), f"{command} printed:\n{done.stdout}"
