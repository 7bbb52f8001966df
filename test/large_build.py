#!/usr/bin/env python3
"""Sends the built server a large build, and checks its answers by a plain walk.

With --largest, the build is the largest that the server takes.
"""
import json
import os
import random
import subprocess
import sys
import time
import urllib.error
import urllib.request
from concurrent.futures import ThreadPoolExecutor

ASSETS = 250_000 if "--largest" in sys.argv else 50_000
REFERENCES, LEVELS = 4 * ASSETS, 500
ADMIN_TOKEN = "an admin's token for this script"


def call(token, method, path, body=None):
    data = None if body is None else json.dumps(body).encode()
    headers = {"authorization": f"Bearer {token}", "content-type": "application/json"}
    request = urllib.request.Request(os.environ["URL"] + path, data, headers, method=method)
    began = time.monotonic()
    with urllib.request.urlopen(request, timeout=300) as response:
        print(f"{time.monotonic() - began:5.1f} s  {method} {path[:60]}")
        return json.load(response)


def wait_until_ready():
    for _ in range(300):
        try:
            return urllib.request.urlopen(os.environ["URL"] + "/healthz").close()
        except OSError:
            time.sleep(0.1)
    raise TimeoutError("the server didn't start")


class Game:
    """A random tree of assets, with many more references to those in its shared half."""

    def __init__(self):
        rng = random.Random(1)
        folder = "Assets/Environments/Forest/Prefabs/Generated/Variants"
        self.paths = [f"{folder}/{asset}.asset" for asset in range(ASSETS)]
        self.position = {path: asset for asset, path in enumerate(self.paths)}
        self.sizes = [rng.randrange(1 << 40) for _ in range(ASSETS)]
        self.pairs = {(rng.randrange(asset), asset) for asset in range(1, ASSETS)}
        while len(self.pairs) < REFERENCES:
            self.pairs.add((rng.randrange(ASSETS), rng.randrange(ASSETS // 2, ASSETS)))
        self.targets = [[] for _ in range(ASSETS)]
        for source, target in self.pairs:
            self.targets[source].append(target)

    @staticmethod
    def is_essential(pair):
        return pair[1] % 3 == 0

    def link(self, pair):
        return {"from": self.paths[pair[0]], "to": self.paths[pair[1]]}

    def manifest(self):
        return {
            "label": "large",
            "assets": [{"path": path, "bytes": size} for path, size in zip(self.paths, self.sizes)],
            "references": [
                {**self.link(pair), "essential": self.is_essential(pair)} for pair in self.pairs
            ],
            "levels": [{"name": f"level{n}", "roots": [self.paths[0]]} for n in range(LEVELS)],
        }

    def total(self, cut=()):
        loaded, pending = {0}, [0]
        while pending:
            source = pending.pop()
            for target in self.targets[source]:
                if target not in loaded and (source, target) not in cut:
                    loaded.add(target)
                    pending.append(target)
        return sum(self.sizes[asset] for asset in loaded)


def check(game):
    token = call(ADMIN_TOKEN, "POST", "/accounts", {"name": "machine", "role": "builder"})["token"]
    assert call(token, "POST", "/builds", game.manifest())["reference_count"] == REFERENCES

    def get(path):
        return call(token, "GET", path)

    total = game.total()
    assert [level["total_bytes"] for level in get("/levels")["items"]] == [total] * LEVELS

    cuts = get("/levels/level0/cuts?limit=100")["items"]
    pairs = [(game.position[cut["from"]], game.position[cut["to"]]) for cut in cuts]
    assert len(cuts) == 100 and not any(game.is_essential(pair) for pair in pairs)
    for at in (0, 50, 99):
        assert cuts[at]["freed_bytes"] == total - game.total({pairs[at]})

    plan = set(pairs) | set(list(game.pairs)[:900])
    preview = call(token, "POST", "/levels/level0/preview", {"cuts": list(map(game.link, plan))})
    assert preview["remaining_bytes"] == game.total(plan)

    assets = get("/levels/level0/assets?limit=10000")
    assert assets["count"] == ASSETS and assets["items"][0]["held_bytes"] == total

    # More artists ask at once than the server reads graphs for.
    wanted = game.paths[-16:]
    with ThreadPoolExecutor(len(wanted)) as pool:
        replies = pool.map(lambda path: get(f"/levels/level0/why?asset={path}"), wanted)
    assert [reply["chain"][-1] for reply in replies] == wanted

    levels = [{"name": f"level{n}", "roots": []} for n in range(LEVELS + 1)]
    too_many = {"label": "too many", "assets": [], "references": [], "levels": levels}
    try:
        call(token, "POST", "/builds", too_many)
        raise AssertionError("a build over the limit was taken")
    except urllib.error.HTTPError as refusal:
        assert refusal.code == 400


server = subprocess.Popen([os.environ["PROGRAM"]], env={**os.environ, "ADMIN_TOKEN": ADMIN_TOKEN})
try:
    wait_until_ready()
    check(Game())
finally:
    server.terminate()
    server.wait()
