#!/usr/bin/env python3
"""Uploads one build ten times over a link of 20 Mbit/s to the database."""
from helpers.manifests import long_paths, manifest
from helpers.service import call, hire, server_on_slow_link

with server_on_slow_link():
    machine = hire("machine", "builder")
    build = manifest("", long_paths(60_000, 65), references=240_000)
    labels = [f"build {n}" for n in range(10)]
    for label in labels:
        call(machine, "POST", "/builds", {**build, "label": label})
    assert [item["label"] for item in call(machine, "GET", "/builds")["items"]] == labels[::-1]
