// What holds each of a level's assets in memory.
//
// X holds Y if every chain of references from the level to Y goes through X, which is to say that X
// dominates Y. A reference holds all that its target does if it's the only way in to that target,
// and otherwise it holds nothing.

import graph { Dominators, Graph }
import ./asset_graph { AssetGraph }

// The nodes are the assets, and last the level itself.
fn level_graph(assets: AssetGraph, roots: [Size], cut: Set<Size>) -> Graph {
  level = assets.sizes.size
  var edges = List<(Int, Int)>()
  edges.reserve(roots.size + assets.references.size)
  for root in roots { edges.push((level, root)) }
  for at, reference in assets.references {
    if not cut.has(at) { edges.push((reference.from, reference.to)) }
  }

  Graph.from_edges(level + 1, edges) else panic("a level's roots are assets of its build")
}

fn find_ways_in(
  assets: AssetGraph,
  roots: [Size],
  cut: Set<Size>,
  dominators: Dominators,
) -> List<List<Size>> {
  level = assets.sizes.size
  var ways_in = List.filled(assets.sizes.size, List<Size>())
  for at, reference in assets.references {
    is_followed = not cut.has(at) and dominators.dominates(level, reference.from)
    if is_followed and not dominators.dominates(reference.to, reference.from) {
      ways_in[reference.to].push(at)
    }
  }

  for root in roots { ways_in[root].clear() }

  ways_in
}

pub type Holders {
  asset_count: Size,
  dominators: Dominators,
  held_bytes: List<Int>,  // For each node, the size of the assets at or below it in the tree.
  reference_bytes: List<Int>,

  // For each asset, the references that have to be cut to unload it, in the order of the upload.
  // They come from the assets that would stay loaded without it. A root has none, since no cut
  // unloads it, and nor has an asset that isn't loaded.
  pub readonly ways_in: List<List<Size>>,
}

// It's about the level as it would be without the references that are `cut`.
pub fn Holders.new(assets: AssetGraph, roots: [Size], cut: Set<Size> = Set()) -> Holders {
  level = assets.sizes.size
  dominators = level_graph(assets, roots, cut).dominators(level)

  var held_bytes = List.filled(level + 1, 0)
  for node in dominators.tree.postorder([level]) {
    if node < assets.sizes.size { held_bytes[node] += assets.sizes[node] }
    if dominators.immediate_dominator(node) is some(above) { held_bytes[above] += held_bytes[node] }
  }

  ways_in = find_ways_in(assets, roots, cut, dominators)
  var reference_bytes = List.filled(assets.references.size, 0)
  for asset, ways in ways_in {
    if ways is [only] { reference_bytes[only] = held_bytes[asset] }
  }

  Holders { asset_count: assets.sizes.size, dominators, held_bytes, reference_bytes, ways_in }
}

// The asset's own size, and that of all that's held only through it. It's 0 if it isn't loaded.
pub fn Holders.bytes_through_asset(self, asset: Size) -> Int { @held_bytes[asset] }

pub fn Holders.bytes_through_reference(self, reference: Size) -> Int { @reference_bytes[reference] }

pub fn Holders.is_held_only_through(self, asset: Size, holder: Size) -> Bool {
  asset != holder and @dominators.dominates(holder, asset)
}

// Of the assets that this one is held only through, the one that's closest to it.
pub fn Holders.nearest(self, asset: Size) -> Size? {
  node = try @dominators.immediate_dominator(asset)
  if node < @asset_count { node } else { none }
}

// For each asset, whether it's one of those `wanted`, or one of them is held only through it.
pub fn Holders.needed_for(self, wanted: [Size]) -> List<Bool> {
  var is_needed = List.filled(@asset_count, false)
  for asset in wanted {
    var next: Size? = asset
    while next is some(holder) and not is_needed[holder] {
      is_needed[holder] = true
      next = @nearest(holder)
    }
  }

  is_needed
}

// The assets along a shortest chain of references, from a root to `asset`, if it's loaded.
pub fn shortest_chain(assets: AssetGraph, roots: [Size], asset: Size) -> List<Int>? {
  nodes = level_graph(assets, roots, Set())
  path = try nodes.shortest_path(nodes.node_count - 1, node => node == asset)
  path.filter(node => node < assets.sizes.size)
}
