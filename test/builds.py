"""Valid uploads of any size and shape."""
import random


def manifest(label, paths, references=0, roots=1, levels=5):
    """The references are drawn, and each level starts from the first `roots` assets."""
    rng, pairs = random.Random(1), set()
    while len(pairs) < references:
        pairs.add((rng.randrange(len(paths)), rng.randrange(len(paths))))
    first = paths[:roots]
    return {
        "label": label,
        "assets": [{"path": path, "bytes": rng.randrange(1 << 40)} for path in paths],
        "references": [{"from": paths[source], "to": paths[target]} for source, target in pairs],
        "levels": [{"name": f"level{n}", "roots": first} for n in range(levels)],
    }


def long_paths(count, size):
    return [f"{asset}.asset".rjust(size, "x") for asset in range(count)]
