import ./model { Small }

fn graph_of(sizes: List<AssetBytes>, pairs: [(Size, Size)]) -> AssetGraph {
  AssetGraph(sizes, pairs.map(((from, to)) => Reference { from, to }))
}

test "an asset counts once, however many things refer to it" {
  diamond = graph_of([1, 10, 100, 1000, 10_000], [(0, 1), (0, 2), (1, 3), (2, 3), (3, 0), (3, 3)])
  expect diamond.total_bytes([0], Set()) == 1111
  expect diamond.total_bytes([0, 3, 0], Set()) == 1111
  expect diamond.total_bytes([], Set()) == 0
}

test "a level loads what the model does" (small: Small) {
  sketch = small.sketch()
  is_loaded = sketch.graph().loaded(sketch.roots, Set())
  expect is_loaded == List.filled_by(sketch.sizes.size, asset => sketch.loaded().has(asset))
  expect sketch.graph().total_bytes(sketch.roots, Set()) == sketch.total()
}

test "cutting a reference is the same as never having it" (small: Small) {
  sketch = small.sketch()
  for at in 0..sketch.arrows.size {
    expect sketch.graph().total_bytes(sketch.roots, Set.of([Size(at)]))
      == sketch.without_arrow(at).total()
  }
}
