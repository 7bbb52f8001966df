import ./asset_graph { AssetGraph, Reference }
import ./model { Sketch, Small, SmallAsset, numbered, numbered_link }

fn cut_of(from: Int, to: Int, freed_bytes: Int) -> Cut {
  Cut { link: Flat(numbered_link(from, to)), freed_bytes }
}

fn check_suggestions(sketch: Sketch, marked: [(Size, Size)], limit: Size) {
  expected = sketch.best_cuts(marked)
    .map(((arrow, freed_bytes)) => cut_of(arrow.from, arrow.to, freed_bytes))
  marks = Set.of(marked.map(((from, to)) => numbered_link(from, to)))
  expect suggest(numbered(sketch.graph(), sketch.roots), marks, limit).items
    == expected.first_items(limit)
}

test "the suggestions are the best that trying every cut finds" (
  small: Small,
  marked: List<(SmallAsset, SmallAsset)>,
  limit: SmallAsset,
) {
  check_suggestions(
    small.sketch().without_repeats(),
    marked.map(((from, to)) => (Size(from), Size(to))),
    limit,
  )
}

test "the suggestions are the best in a large level too" (seed: Int) {
  sketch = model.large(seed).without_repeats()
  marked = sketch.arrows.first_items(8).map(arrow => (arrow.from, arrow.to))
  check_suggestions(sketch, marked, each(1, 20, 100))
}

test "a cycle is freed whole, and a reference to a root frees nothing" {
  pairs: List<(Size, Size)> = [(0, 1), (1, 2), (2, 1), (2, 0), (0, 3)]
  assets = AssetGraph([1, 10, 100, 1000], pairs.map(((from, to)) => Reference { from, to }))
  expect suggest(numbered(assets, [0, 3]), Set(), 9).items == [cut_of(0, 1, 110), cut_of(1, 2, 100)]
}

test "essential references don't use up the limit, even in a long chain of the largest assets" {
  length = 50_000
  chain =
    List.filled_by(length - 1, at => Reference { from: at, to: at + 1, is_essential: at < 1000 })
  level = numbered(AssetGraph(List.filled(length, 1 << 40), chain), [0])
  expect suggest(level, Set.of([numbered_link(1000, 1001)]), 1).items
    == [cut_of(1001, 1002, (length - 1002) << 40)]
}
