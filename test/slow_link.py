#!/usr/bin/env python3
"""Uploads one build ten times over a link of 20 Mbit/s to the database."""
import os

from builds import long_paths, manifest
from link import Link
from service import call, hire, running_server

with running_server(DATABASE_URL=Link(os.environ["DATABASE_URL"], megabits=20).url):
    machine = hire("machine", "builder")
    build = manifest("", long_paths(60_000, 65), references=240_000)
    labels = [f"build {n}" for n in range(10)]
    for label in labels:
        call(machine, "POST", "/builds", {**build, "label": label})
    assert [item["label"] for item in call(machine, "GET", "/builds")["items"]] == labels[::-1]
