// One level of one build, with all that's needed to answer questions about it.
import error
import ./asset_graph { AssetGraph, Reference, has_no_repeats }
import ./names { Link }

// An asset's position in `paths` is its position in `assets`.
pub type Level {
  pub readonly build: Int,
  pub readonly paths: Set<Text>,
  pub readonly assets: AssetGraph,
  pub readonly roots: List<Size>,
  pub readonly total_bytes: Int,
}
  claim @paths.size == @assets.sizes.size and every root in @roots { root < @paths.size }
  claim has_no_repeats(@assets.references)
  claim @total_bytes == @assets.total(@roots, Set())

// Returns none unless the parts agree. An upload's are proved to, but no proof follows them through
// the database.
pub fn Level.of(
  build: Int,
  take paths: Set<Text>,
  take assets: AssetGraph,
  take roots: List<Size>,
  total_bytes: Int,
) -> Level? {
  if paths.size != assets.sizes.size or roots.any(root => root >= paths.size) { return none }
  if assets.repeats_a_pair() or total_bytes != assets.total_bytes(roots, Set()) { return none }
  Level { build, paths, assets, roots, total_bytes }
}

// The link has the paths of the reference's two assets.
pub spec fn Level.names(self, link: Link, reference: Reference) -> Bool {
  @paths.position(link.from) == reference.from and @paths.position(link.to) == reference.to
}

pub fn Level.path(self, asset: Size) -> Text { @paths.key_at(asset) }

pub fn Level.link(self, at: Size) -> Link {
  require at < @assets.references.size
  claim every other, reference in @assets.references { @names(result, reference) == (other == at) }

  reference = @assets.references[at]
  Link { from: @path(reference.from), to: @path(reference.to) }
}

pub fn no_such_asset() -> error.Error { error.not_found("The build has no such asset.") }

pub fn Level.find_asset(self, path: Str) -> Size { @paths.position(path) else fail no_such_asset() }

pub fn no_such_reference() -> error.Error { error.not_found("The build has no such reference.") }

pub spec fn Level.has_reference(self, link: Link) -> Bool {
  any reference in @assets.references { @names(link, reference) }
}

// The set has the position of every reference that one of the links names, and nothing else.
pub spec fn Level.is_named_by(self, links: [Link], positions: Set<Size>) -> Bool {
  (every at in positions { at < @assets.references.size })
    and every at, reference in @assets.references {
      positions.has(at) == any link in links { @names(link, reference) }
    }
}

fn Level.find_reference(self, link: Link) -> Size? {
  claim (result is not none) == @has_reference(link)
  claim if result is some(found) {
    found < @assets.references.size
      and every at, reference in @assets.references { (at == found) == @names(link, reference) }
  }

  @assets.find_reference(try @paths.position(link.from), try @paths.position(link.to))
}

pub fn Level.find_references(self, cuts: [Link]) -> Set<Size> {
  claim succeeds == every link in cuts { @has_reference(link) }
  claim if succeeds { @is_named_by(cuts, result) }

  var found = Set<Size>()
  for at, link in cuts {
    found.add(@find_reference(link) else fail error.with_field(no_such_reference(), "cuts[{at}]"))
  }

  found
}
