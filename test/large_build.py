#!/usr/bin/env python3
"""Sends the built server a large build, and checks its answers by plain walks.

With --largest, the build is the largest that the server takes.
"""
import copy
import random
import sys
import urllib.error
from collections import Counter, defaultdict
from concurrent.futures import ThreadPoolExecutor

from helpers.service import call, hire, running_server

ASSETS = 250_000 if "--largest" in sys.argv else 50_000
REFERENCES, LEVELS = 4 * ASSETS, 500


class Game:
    """A random tree of assets, with many more references to those in its shared half."""

    def __init__(self):
        rng = random.Random(1)
        folder = "Assets/Environments/Forest/Prefabs/Generated/Variants"
        self.paths = [f"{folder}/{asset}.asset" for asset in range(ASSETS)]
        self.position = {path: asset for asset, path in enumerate(self.paths)}
        self.sizes = [rng.randrange(1 << 40) for _ in range(ASSETS)]
        self.pairs = {(rng.randrange(asset), asset) for asset in range(1, ASSETS)}
        while len(self.pairs) < REFERENCES:
            self.pairs.add((rng.randrange(ASSETS), rng.randrange(ASSETS // 2, ASSETS)))
        self.targets = [[] for _ in range(ASSETS)]
        for source, target in self.pairs:
            self.targets[source].append(target)

    @staticmethod
    def is_essential(pair):
        return pair[1] % 3 == 0

    def link(self, pair):
        return {"from": self.paths[pair[0]], "to": self.paths[pair[1]]}

    def pair(self, link):
        return self.position[link["from"]], self.position[link["to"]]

    def manifest(self):
        return {
            "label": "large",
            "assets": [{"path": path, "bytes": size} for path, size in zip(self.paths, self.sizes)],
            "references": [
                {**self.link(pair), "essential": self.is_essential(pair)} for pair in self.pairs
            ],
            "levels": [{"name": f"level{n}", "roots": [self.paths[0]]} for n in range(LEVELS)],
        }

    def loaded(self, cut=()):
        loaded, pending = {0}, [0]
        while pending:
            source = pending.pop()
            for target in self.targets[source]:
                if target not in loaded and (source, target) not in cut:
                    loaded.add(target)
                    pending.append(target)
        return loaded

    def total(self, cut=()):
        return sum(self.sizes[asset] for asset in self.loaded(cut))

    def without(self, cut):
        """The game with just the references that are still followed, in the same order."""
        rest, loaded = copy.copy(self), self.loaded(cut)
        rest.pairs = [pair for pair in self.pairs if pair[0] in loaded and pair not in cut]
        rest.targets = [[] for _ in range(ASSETS)]
        for source, target in rest.pairs:
            rest.targets[source].append(target)
        return rest


class Holders:
    """What holds each asset, found in another way than the server's."""

    def __init__(self, game):
        self.game = game
        order, self.distance, self.nearest = [0], {0: 0}, {0: None}
        for source in order:
            for target in game.targets[source]:
                if target not in self.distance:
                    self.distance[target] = self.distance[source] + 1
                    self.nearest[target] = source
                    order.append(target)

        # A holder has to be on the way through every reference, so move each up until it is.
        is_settled = False
        while not is_settled:
            is_settled = True
            for source, target in game.pairs:
                holder = self.common(source, self.nearest[target])
                if holder != self.nearest[target]:
                    self.nearest[target], is_settled = holder, False

        self.held_bytes = list(game.sizes)
        for asset in reversed(order[1:]):
            self.held_bytes[self.nearest[asset]] += self.held_bytes[asset]

    def common(self, one, other):
        while one != other:
            if self.distance[one] < self.distance[other]:
                one, other = other, one
            one = self.nearest[one]
        return one

    def best_cuts(self):
        """A cut frees what its target holds, if no other reference reaches that from outside."""
        entries = [pair for pair in self.game.pairs if self.common(*pair) != pair[1]]
        ways_in = Counter(target for _, target in entries)
        cuts = [pair for pair in entries if ways_in[pair[1]] == 1]
        cuts = [pair for pair in cuts if not self.game.is_essential(pair)]
        return sorted(cuts, key=lambda pair: -self.held_bytes[pair[1]])

    def best_step(self, keep, max_cuts):
        """The asset that a plan unloads next, and the references that it cuts."""
        ways_in = defaultdict(list)
        for pair in self.game.pairs:
            if self.common(*pair) != pair[1]:
                ways_in[pair[1]].append(pair)
        for asset in keep:
            while asset is not None:
                ways_in.pop(asset, None)
                asset = self.nearest[asset]
        allowed = [
            (asset, pairs)
            for asset, pairs in ways_in.items()
            if len(pairs) <= max_cuts and not any(map(self.game.is_essential, pairs))
        ]
        return min(allowed, key=lambda step: (-self.held_bytes[step[0]], len(step[1]), step[0]))


def check_upload(game, machine):
    assert call(machine, "POST", "/builds", game.manifest())["reference_count"] == REFERENCES
    levels = call(machine, "GET", "/levels")["items"]
    assert [level["total_bytes"] for level in levels] == [game.total()] * LEVELS


def check_suggestions(game, holders, token):
    cuts = call(token, "GET", "/levels/level0/cuts?limit=100")["items"]
    pairs = list(map(game.pair, cuts))
    assert len(cuts) == 100 and not any(game.is_essential(pair) for pair in pairs)
    total = game.total()
    for at in (0, 50, 99):
        assert cuts[at]["freed_bytes"] == total - game.total({pairs[at]})

    assert pairs == holders.best_cuts()[:100]
    assert [cut["freed_bytes"] for cut in cuts] == [holders.held_bytes[to] for _, to in pairs]


def check_preview(game, holders, token):
    """Previews as many cuts as are allowed, including the best."""
    cut = set(holders.best_cuts()[:100]) | set(list(game.pairs)[:900])
    preview = call(token, "POST", "/levels/level0/preview", {"cuts": list(map(game.link, cut))})
    assert preview["remaining_bytes"] == game.total(cut)


def check_plan(game, token):
    """Asks for 20 steps, with as many cuts and kept assets as a plan may have."""
    rng = random.Random(2)
    cut = set(rng.sample(sorted(game.pairs), 1000))
    keep = rng.sample(sorted(game.loaded(cut)), 1000)
    plan = call(token, "POST", "/levels/level0/plan", {
        "target_bytes": 0,
        "cuts": list(map(game.link, cut)),
        "keep": [game.paths[asset] for asset in keep],
        "max_cuts": 10,
    })
    assert plan["outcome"] == "step_limit" and len(plan["steps"]) == 20
    assert plan["total_bytes"] == game.total() and plan["start_bytes"] == game.total(cut)

    remaining = plan["start_bytes"]
    for at, step in enumerate(plan["steps"]):
        pairs = list(map(game.pair, step["cuts"]))
        if at in (0, 19):
            best = Holders(game.without(cut)).best_step(keep, 10)
            assert (game.position[step["asset"]], pairs) == best
        cut.update(pairs)
        remaining -= step["freed_bytes"]
        assert step["remaining_bytes"] == remaining == game.total(cut)
        assert not any(map(game.is_essential, pairs))
    assert plan["remaining_bytes"] == remaining and game.loaded(cut).issuperset(keep)


def check_assets(game, holders, token):
    assets = call(token, "GET", "/levels/level0/assets?limit=10000")
    assert assets["count"] == ASSETS and assets["items"][0]["held_bytes"] == game.total()
    most_held = sorted(range(ASSETS), key=lambda asset: -holders.held_bytes[asset])[:10000]
    for item, asset in zip(assets["items"], most_held, strict=True):
        assert item["path"] == game.paths[asset] and item["held_bytes"] == holders.held_bytes[asset]
        assert game.position.get(item["held_only_through"]) == holders.nearest[asset]


def check_chains(game, holders, token):
    """More artists ask at once than the server reads graphs for."""

    def chain_to(path):
        return call(token, "GET", f"/levels/level0/why?asset={path}")["chain"]

    wanted = game.paths[-16:]
    with ThreadPoolExecutor(len(wanted)) as pool:
        chains = list(pool.map(chain_to, wanted))
    assert [chain[-1] for chain in chains] == wanted
    assert all(len(chain) - 1 == holders.distance[game.position[chain[-1]]] for chain in chains)


def check_rename():
    """Moves the largest budget, and some of the largest exceptions, to the build's last level."""
    lead = hire("lea", "lead")
    call(lead, "PUT", "/levels/level0/budget", {"bytes": 1 << 40})
    wish = {"level": "level0", "extra_bytes": 1 << 40, "reason": "Demo"}
    ids = [call(lead, "POST", "/exceptions", wish)["id"] for _ in range(5)]
    for exception in ids:
        call(lead, "POST", f"/exceptions/{exception}/approve")

    last = f"level{LEVELS - 1}"
    call(lead, "POST", "/levels/level0/rename", {"to": last, "name_reused": True})
    allowed = {
        level["name"]: (level["budget_bytes"], level["exception_bytes"])
        for level in call(lead, "GET", "/levels")["items"]
    }
    assert allowed.pop(last) == (1 << 40, 5 << 40) and set(allowed.values()) == {(None, 0)}

    listed = call(lead, "GET", f"/exceptions?level={last}")["items"]
    assert [item["id"] for item in listed] == ids[::-1]


def check_level_limit(machine):
    levels = [{"name": f"level{n}", "roots": []} for n in range(LEVELS + 1)]
    too_many = {"label": "too many", "assets": [], "references": [], "levels": levels}
    try:
        call(machine, "POST", "/builds", too_many)
        raise AssertionError("a build over the limit was taken")
    except urllib.error.HTTPError as refusal:
        assert refusal.code == 400


def main():
    game, machine = Game(), hire("machine", "builder")
    holders = Holders(game)
    check_upload(game, machine)
    check_suggestions(game, holders, machine)
    check_preview(game, holders, machine)
    check_plan(game, machine)
    check_assets(game, holders, machine)
    check_chains(game, holders, machine)
    check_rename()
    check_level_limit(machine)


with running_server():
    main()
