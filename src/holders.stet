// What holds each of a level's assets in memory.
//
// X holds Y if every chain of references from the level to Y goes through X, which is to say that X
// dominates Y. Each reference is a node too, between its two assets, so that one dominator tree
// says both what an asset holds and what a reference does.

import graph { Dominators, Graph }
import ./asset_graph { AssetGraph }

// The nodes are the assets, then the references, and last the level itself.
fn level_graph(assets: AssetGraph, roots: [Size]) -> Graph {
  level = assets.sizes.size + assets.references.size
  var edges = List<(Int, Int)>()
  edges.reserve(roots.size + 2 * assets.references.size)
  for root in roots { edges.push((level, root)) }
  for at, reference in assets.references {
    node = assets.sizes.size + at
    edges.push((reference.from, node))
    edges.push((node, reference.to))
  }

  Graph.from_edges(level + 1, edges) else panic("a level's roots are assets of its build")
}

pub type Holders {
  asset_count: Size,
  dominators: Dominators,
  held_bytes: List<Int>,  // For each node, the size of the assets at or below it in the tree.
}

pub fn Holders.new(assets: AssetGraph, roots: [Size]) -> Holders {
  nodes = level_graph(assets, roots)
  level = nodes.node_count - 1
  dominators = nodes.dominators(level)

  var held_bytes = List.filled(nodes.node_count, 0)
  for node in dominators.tree.postorder([level]) {
    if node < assets.sizes.size { held_bytes[node] += assets.sizes[node] }
    if dominators.immediate_dominator(node) is some(above) { held_bytes[above] += held_bytes[node] }
  }

  Holders { asset_count: assets.sizes.size, dominators, held_bytes }
}

// The asset's own size, and that of all that's held only through it. It's 0 if it isn't loaded.
pub fn Holders.bytes_through_asset(self, asset: Size) -> Int { @held_bytes[asset] }

pub fn Holders.bytes_through_reference(self, reference: Size) -> Int {
  @held_bytes[@asset_count + reference]
}

pub fn Holders.is_held_only_through(self, asset: Size, holder: Size) -> Bool {
  asset != holder and @dominators.dominates(holder, asset)
}

// Of the assets that this one is held only through, the one that's closest to it.
pub fn Holders.nearest(self, asset: Size) -> Size? {
  var node = try @dominators.immediate_dominator(asset)
  while node >= @asset_count { node = try @dominators.immediate_dominator(node) }
  node
}

// The assets along a shortest chain of references, from a root to `asset`, if it's loaded.
pub fn shortest_chain(assets: AssetGraph, roots: [Size], asset: Size) -> List<Int>? {
  nodes = level_graph(assets, roots)
  path = try nodes.shortest_path(nodes.node_count - 1, node => node == asset)
  path.filter(node => node < assets.sizes.size)
}
