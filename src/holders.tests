import ./model { Sketch, Small, SmallAsset }

// An asset holds just what would be unloaded without it.
fn check_assets(sketch: Sketch) {
  holders = Holders(sketch.graph(), sketch.roots)
  (total, expected) = (sketch.total(), sketch.holders())
  for holder in 0..sketch.sizes.size {
    expect holders.bytes_through_asset(holder) == total - sketch.total(deleted: holder)
    expect holders.nearest(holder) == model.nearest(expected, holder)
    for asset in 0..sketch.sizes.size {
      expect holders.is_held_only_through(asset, holder) == expected[asset].has(holder)
    }
  }
}

// So does a reference. The proof that no better cut is left out rests on this.
fn check_references(sketch: Sketch) {
  holders = Holders(sketch.graph(), sketch.roots)
  total = sketch.total()
  for at in 0..sketch.arrows.size {
    expect holders.bytes_through_reference(at) == total - sketch.without_arrow(at).total()
  }
}

// Whatever has been cut, an asset's ways in are the model's, and cutting them frees what it holds.
fn check_ways_in(sketch: Sketch, cut: Set<Size>) {
  holders = Holders(sketch.graph(), sketch.roots, cut)
  rest = sketch.without_arrows(cut.keys().map(at => sketch.arrows[at]))
  for asset, ways in holders.ways_in {
    arrows = ways.map(at => sketch.arrows[at])
    if sketch.roots.has(asset) {
      expect arrows == []
    } else {
      expect arrows == rest.ways_in(asset)
      expect holders.bytes_through_asset(asset)
        == rest.total() - rest.without_arrows(arrows).total()
    }
  }
}

// Each loaded asset has a shortest chain of real references from a root.
fn check_chains(sketch: Sketch) {
  (loaded, distances) = (sketch.loaded(), sketch.distances())
  for asset in 0..sketch.sizes.size {
    found = shortest_chain(sketch.graph(), sketch.roots, asset)
    expect (found is not none) == loaded.has(asset)
    chain = found else continue
    expect sketch.roots.has(chain[0]) and chain.last() == asset
    expect chain.size - 1 == distances[asset]
    for at in 1..chain.size {
      expect sketch.arrows.any(arrow => arrow.from == chain[at - 1] and arrow.to == chain[at])
    }
  }
}

test "what each asset holds, in a small level" (small: Small) { check_assets(small.sketch()) }
test "what each asset holds, in a large level" (seed: Int) { check_assets(model.large(seed)) }

test "what each reference holds, in a small level" (small: Small) {
  check_references(small.sketch())
}

test "what each reference holds, in a large level" (seed: Int) {
  check_references(model.large(seed))
}

test "the ways in to each asset after some cuts, in a small level" (
  small: Small,
  cut: Set<SmallAsset>,
) {
  sketch = small.sketch().without_repeats()
  check_ways_in(sketch, Set.of(cut.map(at => Size(at)).filter(at => at < sketch.arrows.size)))
}

test "the ways in to each asset after some cuts, in a large level" (seed: Int) {
  sketch = model.large(seed).without_repeats()
  check_ways_in(sketch, Set.of(List.filled_by(each(0, 4), at => Size(at))))
}

test "the chains of a small level" (small: Small) { check_chains(small.sketch()) }
test "the chains of a large level" (seed: Int) { check_chains(model.large(seed)) }
