// Small generated levels, and a slow, plain account of what they load, to compare the program with.
import ./asset_graph { AssetBytes, AssetGraph, Reference }

pub const asset_count = 7

pub type Asset = Int where 0 <= it < asset_count
pub data Arrow { from: Asset, to: Asset, is_essential: Bool }

pub data Sketch {
  sizes: [AssetBytes; asset_count],
  arrows: List<Arrow>,
  root: Asset,
  other_root: Asset?,
}

pub fn Sketch.roots(self) -> List<Size> {
  if @other_root is some(other) { [@root, other] } else { [@root] }
}

pub fn Sketch.graph(self) -> AssetGraph {
  AssetGraph(copy @sizes[..], @arrows.map(arrow => Reference {
    from: arrow.from,
    to: arrow.to,
    is_essential: arrow.is_essential,
  }))
}

pub fn Sketch.without_arrow(self, at: Size) -> Sketch {
  var rest = copy self
  _ = rest.arrows.remove(at)
  rest
}

// Keeps the first arrow between each pair of assets.
pub fn Sketch.without_repeats(self) -> Sketch {
  var seen = Set<(Int, Int)>(), rest = copy self
  rest.arrows.retain(arrow => seen.add((arrow.from, arrow.to)))
  rest
}

// Keeps adding whatever a loaded asset refers to, as if the `deleted` asset didn't exist.
pub fn Sketch.loaded(self, deleted: Int? = none) -> Set<Int> {
  var loaded = Set<Int>()
  for root in @roots() {
    if root != deleted { loaded.add(root) }
  }

  for _ in 0..asset_count {
    for arrow in @arrows {
      if loaded.has(arrow.from) and arrow.to != deleted { loaded.add(arrow.to) }
    }
  }

  loaded
}

pub fn Sketch.total(self, deleted: Int? = none) -> Int {
  @loaded(deleted).keys().sum(asset => @sizes[asset])
}

// The fewest arrows that lead from a root to each loaded asset.
pub fn Sketch.distances(self) -> Map<Int, Int> {
  var distances = Map<Int, Int>()
  for root in @roots() { distances[root] = 0 }
  for steps in 0..@sizes.size {
    for arrow in @arrows {
      if distances.get(arrow.from) == steps and not distances.has(arrow.to) {
        distances[arrow.to] = steps + 1
      }
    }
  }

  distances
}
