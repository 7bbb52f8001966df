// Everything that a level loads, and what keeps each asset loaded.
import error
import json { Json }
import server/http { SignedIn }
import server/verbs { Verbs }
import ./access { User }
import ./builds { WhichBuild }
import ./holders { Holders, shortest_chain }
import ./inspection { inspect }
import ./level { Level }

pub fn add_routes(edit router: http.Router<User>) {
  router.with(inspection.options, group => {
    group.read("GET /levels/:name*/assets", list_assets)
    group.read("GET /levels/:name*/why", explain_asset)
  })
}

data LoadedAsset {
  path: Text,
  bytes: Int,
  held_bytes: Int,           // Its own bytes, and those of all that's held only through it.
  held_only_through: Text?,  // The nearest such asset.
}

LoadedAsset is Json { writes_null = true }

fn describe(level: Level, holders: Holders, asset: Size) -> LoadedAsset {
  LoadedAsset {
    path: level.path(asset),
    bytes: level.assets.sizes[asset],
    held_bytes: holders.bytes_through_asset(asset),
    held_only_through: holders.nearest(asset).map(holder => level.path(holder)),
  }
}

type PageSize = Int where 1 <= it <= 10_000

data WhichAssets is http.Query {
  only_through: Text? = none,
  offset: Size = 0,
  limit: PageSize = 100,
}

data AssetList is Json { build: Int, count: Int, items: List<LoadedAsset> }

fn list_assets(
  _: SignedIn<User>,
  request: http.Request,
  name: http.WithSlashes,
  which: WhichBuild,
  wanted: WhichAssets,
) -> AssetList {
  inspect(request, name.text, which, level => loaded_assets(level, wanted))
}

// Those that hold the most come first.
fn loaded_assets(level: Level, wanted: WhichAssets) -> AssetList {
  holders = Holders(level.assets, level.roots)
  var found = List<Size>()
  for asset, is_loaded in level.assets.loaded(level.roots, Set()) {
    if is_loaded { found.push(asset) }
  }

  if wanted.only_through is some(path) {
    holder = level.find_asset(path)
    found.retain(asset => holders.is_held_only_through(asset, holder))
  }

  found.sort_by_int(asset => -holders.bytes_through_asset(asset))
  page = found[min(wanted.offset, found.size)..].first_items(wanted.limit)
  items = page.map(asset => describe(level, holders, asset))
  AssetList { build: level.build, count: found.size, items }
}

data WhichAsset is http.Query { asset: Text }
data Explanation is Json { build: Int, asset: LoadedAsset, chain: List<Text> }

fn explain_asset(
  _: SignedIn<User>,
  request: http.Request,
  name: http.WithSlashes,
  which: WhichBuild,
  wanted: WhichAsset,
) -> Explanation {
  inspect(request, name.text, which, level => explain(level, level.find_asset(wanted.asset)))
}

fn explain(level: Level, asset: Size) -> Explanation {
  chain = shortest_chain(level.assets, level.roots, asset)
    else fail error.not_found("The level doesn't load that asset.")
  Explanation {
    build: level.build,
    asset: describe(level, Holders(level.assets, level.roots), asset),
    chain: chain.map(step => level.path(step)),
  }
}
