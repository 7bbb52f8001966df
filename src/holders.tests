import ./model { Sketch, asset_count }

// Deleting the holder would unload the asset.
fn depends_on(sketch: Sketch, asset: Int, holder: Int) -> Bool {
  asset != holder and sketch.loaded().has(asset) and not sketch.loaded(deleted: holder).has(asset)
}

test "an asset holds just what would be unloaded without it" (sketch: Sketch) {
  holders = Holders(sketch.graph(), sketch.roots())
  for holder in 0..asset_count {
    expect holders.bytes_through_asset(holder) == sketch.total() - sketch.total(deleted: holder)
    for asset in 0..asset_count {
      expect holders.is_held_only_through(asset, holder) == depends_on(sketch, asset, holder)
    }
  }
}

test "a reference holds just what would be unloaded without it" (sketch: Sketch) {
  holders = Holders(sketch.graph(), sketch.roots())
  for at in 0..sketch.arrows.size {
    expect holders.bytes_through_reference(at) == sketch.total() - sketch.without_arrow(at).total()
  }
}

test "an asset's nearest holder is held by all of its others" (sketch: Sketch) {
  holders = Holders(sketch.graph(), sketch.roots())
  for asset in 0..asset_count {
    all = sketch.loaded().keys().filter(holder => depends_on(sketch, asset, holder))
    nearest =
      all.first_where(one => all.all(other => other == one or depends_on(sketch, one, other)))
    expect holders.nearest(asset) == nearest
  }
}

test "each loaded asset has a shortest chain of real references from a root" (sketch: Sketch) {
  distances = sketch.distances()
  for asset in 0..asset_count {
    found = shortest_chain(sketch.graph(), sketch.roots(), asset)
    expect (found is not none) == sketch.loaded().has(asset)
    chain = found else continue
    expect sketch.roots().has(chain[0]) and chain.last() == asset
    expect chain.size - 1 == distances[asset]
    for at in 1..chain.size {
      expect sketch.arrows.any(arrow => arrow.from == chain[at - 1] and arrow.to == chain[at])
    }
  }
}
