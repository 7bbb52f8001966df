// One level of one build, with all that's needed to answer questions about it.
import error
import ./asset_graph { AssetGraph, Reference, has_no_repeats }
import ./names { Link }

// An asset's position in `paths` is its position in `assets`.
pub type Level {
  pub readonly build: Int,
  pub readonly paths: Set<Text>,
  pub readonly assets: AssetGraph,
  pub readonly roots: List<Size>,
  pub readonly total_bytes: Int,
}
  claim @paths.size == @assets.sizes.size and every root in @roots { root < @paths.size }
  claim has_no_repeats(@assets.references)
  claim @total_bytes == @assets.total(@roots, Set())

// Returns none unless the parts agree. An upload's are proved to, but no proof follows them through
// the database.
pub fn Level.of(
  build: Int,
  take paths: Set<Text>,
  take assets: AssetGraph,
  take roots: List<Size>,
  total_bytes: Int,
) -> Level? {
  if paths.size != assets.sizes.size or roots.any(root => root >= paths.size) { return none }
  if assets.repeats_a_pair() or total_bytes != assets.total_bytes(roots, Set()) { return none }
  Level { build, paths, assets, roots, total_bytes }
}

// These are the paths of the reference's two assets.
pub spec fn Level.names(self, from: Str, to: Str, reference: Reference) -> Bool {
  @paths.position(from) == reference.from and @paths.position(to) == reference.to
}

pub fn Level.path(self, asset: Size) -> Text { @paths.key_at(asset) }

pub fn Level.find_asset(self, path: Str) -> Size {
  @paths.position(path) else fail error.not_found("The build has no such asset.")
}

pub fn no_such_reference() -> error.Error { error.not_found("The build has no such reference.") }

fn Level.find_reference(self, link: Link) -> Size? {
  @assets.find_reference(try @paths.position(link.from), try @paths.position(link.to))
}

pub fn Level.find_references(self, cuts: [Link]) -> Set<Size> {
  var found = Set<Size>()
  for at, link in cuts {
    found.add(@find_reference(link) else fail error.with_field(no_such_reference(), "cuts[{at}]"))
  }

  found
}
