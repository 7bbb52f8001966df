// One level of one build, with all that's needed to answer questions about it.
import error
import ./asset_graph { AssetGraph }
import ./names { Link }

// An asset's position in `paths` is its position in `assets`.
pub data Level { build: Int, paths: Set<Text>, assets: AssetGraph, roots: List<Size> }

pub fn Level.path(self, asset: Size) -> Text { @paths.key_at(asset) }

pub fn Level.find_asset(self, path: Str) -> Size {
  @paths.position(path) else fail error.not_found("The build has no such asset.")
}

pub fn no_such_reference() -> error.Error { error.not_found("The build has no such reference.") }

fn Level.find_reference(self, link: Link) -> Size? {
  @assets.find_reference(try @paths.position(link.from), try @paths.position(link.to))
}

pub fn Level.find_references(self, cuts: [Link]) -> Set<Size> {
  var found = Set<Size>()
  for at, link in cuts {
    found.add(@find_reference(link) else fail error.with_field(no_such_reference(), "cuts[{at}]"))
  }

  found
}
