// Why the walk in asset_graph.stet finds just the assets that are loaded.
part of asset_graph

proof fn loads_target(assets: AssetGraph, roots: [Size], cut: Set<Size>, at: Size) {
  require at < assets.references.size, not cut.has(at)
  require assets.loads(roots, cut, assets.references[at].from)
  claim assets.loads(roots, cut, assets.references[at].to)

  reference = assets.references[at]
  prove every chain: Chain {
    if assets.reaches(roots, cut, reference.from, chain.length) {
      assets.reaches(roots, cut, reference.to, Chain { length: max(chain.length, 0) + 1 }.length)
    }
  }
}

// The assets that have been found are just those that are marked, and each really is loaded.
spec fn AssetGraph.is_sound(
  self,
  roots: [Size],
  cut: Set<Size>,
  marks: [Bool],
  found: [Size],
) -> Bool {
  marks.size == @sizes.size
    and (every asset in found { asset < marks.size and marks[asset] })
    and every asset in 0..marks.size {
      if marks[asset] { found.has(asset) and @loads(roots, cut, asset) }
    }
}

// All that the asset refers to is marked.
spec fn AssetGraph.is_followed(self, asset: Int, cut: Set<Size>, marks: [Bool]) -> Bool {
  marks.size == @sizes.size and every at, reference in @references {
    if reference.from == asset and not cut.has(at) { marks[reference.to] }
  }
}

// The marks cover the roots, and no reference that's followed leads out of them.
spec fn AssetGraph.is_closed(self, roots: [Size], cut: Set<Size>, marks: [Bool]) -> Bool {
  marks.size == @sizes.size
    and (every root in roots { root < marks.size and marks[root] })
    and every at, reference in @references {
      if marks[reference.from] and not cut.has(at) { marks[reference.to] }
    }
}

proof fn stays_inside(
  assets: AssetGraph,
  roots: [Size],
  cut: Set<Size>,
  marks: [Bool],
  steps: Int,
) {
  require assets.is_closed(roots, cut, marks)
  claim every asset in 0..marks.size {
    if assets.reaches(roots, cut, asset, steps) { marks[asset] }
  }

  if steps > 0 { stays_inside(assets, roots, cut, marks, steps - 1) }
}

proof fn cutting_loads_no_more(assets: AssetGraph, roots: [Size], cut: Set<Size>, steps: Int) {
  claim every asset: Int {
    if assets.reaches(roots, cut, asset, steps) { assets.reaches(roots, Set(), asset, steps) }
  }

  if steps > 0 { cutting_loads_no_more(assets, roots, cut, steps - 1) }
}

spec fn has_distinct_targets(exits: [Exit]) -> Bool {
  every one in exits {
    every other in exits { one.to != other.to or one.at == other.at }
  }
}
