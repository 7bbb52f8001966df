#!/usr/bin/env python3
"""Whichever part of a request is heavy, it's answered over a link of 20 Mbit/s to the database.

Each part takes several seconds to cross. With --largest, each is as large as the limits allow.
"""
import sys
from concurrent.futures import ThreadPoolExecutor
from urllib.error import HTTPError

from helpers.manifests import long_paths, manifest, short_paths
from helpers.service import call, hire, server_on_slow_link

IS_LARGEST = "--largest" in sys.argv


def upload(machine, build):
    saved = call(machine, "POST", "/builds", build)
    assert saved["asset_count"] == len(build["assets"])
    assert saved["reference_count"] == len(build["references"])
    assert len(call(machine, "GET", f"/levels?build={saved['id']}")["items"]) == len(build["levels"])


def paths(machine):
    upload(machine, manifest("paths", long_paths(67_108 if IS_LARGEST else 12_000, 1000)))


def references(machine):
    assets = long_paths(250_000, 65) if IS_LARGEST else short_paths(2000)
    upload(machine, manifest("references", assets, 1_000_000 if IS_LARGEST else 600_000))


def roots(machine):
    """Uploads are saved one at a time, so the last of these also waits for the others."""
    count = 67_500 if IS_LARGEST else 3000
    build = manifest("", short_paths(count), roots=count, levels=500)
    with ThreadPoolExecutor(3) as pool:
        list(pool.map(lambda n: upload(machine, {**build, "label": f"roots {n}"}), range(3)))


def repeated_roots(machine):
    """This is the body of 192 MiB that has the most items."""
    build = manifest("repeated roots", ["a"], levels=1)
    build["levels"][0]["roots"] *= (192 << 20) // len('"a",') - 100
    upload(machine, build)


def marks(machine):
    """Each request for suggestions reads all of the marks, and then the graph."""
    build = manifest("marks", long_paths(50, 1000), references=1500)
    upload(machine, build)
    artist = hire("ann", "artist")
    for reference in build["references"]:
        call(artist, "POST", "/essentials", {**reference, "reason": "Demo"}, is_timed=False)
    with ThreadPoolExecutor(4) as pool:
        for cuts in pool.map(lambda _: call(artist, "GET", "/levels/level0/cuts"), range(4)):
            assert cuts["items"] == []


with server_on_slow_link():
    machine, refused = hire("machine", "builder"), []
    for part in [paths, references, roots, repeated_roots, marks]:
        # A connection sends a statement differently once it has prepared it.
        for n in range(3):
            upload(machine, manifest(f"before {part.__name__} {n}", ["a"]))
        try:
            part(machine)
        except HTTPError as refusal:
            refused.append(f"{part.__name__}: {refusal.code}")
    assert not refused, refused
