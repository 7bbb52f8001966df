// One level of one build, with all that's needed to answer questions about it.
import error
import ./asset_graph { AssetGraph }

// An asset's position in `paths` is its position in `assets`.
pub data Level { build: Int, paths: Set<Text>, assets: AssetGraph, roots: List<Size> }

pub fn Level.path(self, asset: Size) -> Text { @paths.key_at(asset) }

pub fn Level.find_asset(self, path: Str) -> Size {
  @paths.position(path) else fail error.not_found("The build has no such asset.")
}
