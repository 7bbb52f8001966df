import ./model { Small }

test "a level is refused just if it repeats a pair, or its total isn't its graph's" (small: Small) {
  sketch = small.sketch()
  paths = Set.of(List.filled_by(sketch.sizes.size, asset => "{asset}"))
  excess = each(-1, 0, 1)
  level = Level.of(1, paths, sketch.graph(), sketch.roots, sketch.total() + excess)
  expect (level is not none) == (excess == 0 and sketch == sketch.without_repeats())
}

test "a level is refused if a path or a root has no asset" {
  assets = AssetGraph([5], [])
  expect Level.of(1, Set.of(["room"]), assets, [0], 5) is not none
  expect Level.of(1, Set.of(["room", "tree"]), assets, [0], 5) is none
  expect Level.of(1, Set.of(["room"]), assets, [0, 1], 5) is none
}
