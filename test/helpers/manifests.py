"""Valid uploads of any size and shape."""
import itertools
import random


def manifest(label, paths, references=0, roots=1, levels=5):
    """The references are drawn, and each level starts from the first `roots` assets."""
    rng, pairs = random.Random(1), set()
    while len(pairs) < references:
        pairs.add((rng.randrange(len(paths)), rng.randrange(len(paths))))
    first = paths[:roots]
    return {
        "label": label,
        "assets": [{"path": path, "bytes": rng.randrange(1 << 40)} for path in paths],
        "references": [{"from": paths[source], "to": paths[target]} for source, target in pairs],
        "levels": [{"name": f"level{n}", "roots": first} for n in range(levels)],
    }


def long_paths(count, size):
    return [f"{asset}.asset".rjust(size, "x") for asset in range(count)]


def short_paths(count):
    """The shortest that there are, so that an upload has room for the most mentions."""
    letters = [chr(code) for code in range(32, 127) if chr(code) not in '"\\']
    paths = (path for size in (1, 2, 3) for path in itertools.product(letters, repeat=size))
    return ["".join(path) for path in itertools.islice(paths, count)]
