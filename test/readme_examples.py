#!/usr/bin/env python3
"""README.md's indented examples, run in order on an empty database, print what it shows."""
import os
import re
import subprocess
from pathlib import Path

from helpers.service import running_server

PROJECT = Path(__file__).resolve().parent.parent

lines = re.findall(r"^    (.+)", (PROJECT / "README.md").read_text("utf-8"), re.MULTILINE)
commands = "\n".join(lines).replace(":8080", f":{os.environ['PORT']}")
with running_server(ADMIN_TOKEN=re.search(r"ADMIN_TOKEN=(\S+)", commands)[1]):
    printed = subprocess.check_output(["sh", "-ec", commands], cwd=PROJECT, text=True)

# An answer may be shown on several lines, and with "…" for a part that's left out.
shown = []
for line in lines:
    if line.startswith("# {"):
        shown.append("")
    if line.startswith("#"):
        shown[-1] += line[1:].strip()

for expected, answer in zip(shown, filter(None, printed.splitlines()), strict=True):
    assert re.fullmatch(".*".join(map(re.escape, expected.split("…"))), answer), (expected, answer)
