// What the build machine uploads, and how that becomes a graph.
import error
import json { Json }
import ./asset_graph { AssetBytes, AssetGraph, Reference }
import ./names { AssetPath, LevelName }

const max_assets = 250_000
const max_references = 1_000_000
const max_levels = 500

// Each question about a level reads all of its build's paths, which takes several times their size.
const max_path_mib = 64

type Label = Text where 1 <= it.char_count() <= 200

data ListedAsset { path: AssetPath, bytes: AssetBytes }
data ListedLevel { name: LevelName, roots: List<AssetPath> }

data ListedReference {
  from: AssetPath,
  to: AssetPath,
  essential: Bool = false,
  deferred: Bool = false,  // The game loads `to` later, so this doesn't hold it in memory.
}

type ListedAssets = List<ListedAsset> where it.size <= max_assets
type ListedReferences = List<ListedReference> where it.size <= max_references
type ListedLevels = List<ListedLevel> where it.size <= max_levels

pub type Manifest {
  label: Label,
  assets: ListedAssets,
  references: ListedReferences,
  levels: ListedLevels,
}

pub Manifest is Json

pub data MeasuredLevel { name: Text, roots: List<Size>, total_bytes: Int }

// An asset's position in `paths` is its position in `assets`.
pub data Build { label: Text, paths: Set<Text>, assets: AssetGraph, levels: List<MeasuredLevel> }

fn invalid(field: Str, reason: error.Sentence) -> error.Error {
  error.with_field(error.bad_request(reason), field)
}

fn unknown_asset(field: Str) -> error.Error { invalid(field, "isn't one of the build's assets") }

// Fails with 400 if a name is repeated or unknown, since any total would then be a guess.
pub fn Manifest.resolve(self) -> Build {
  if @assets.sum(asset => asset.path.size) > max_path_mib << 20 {
    fail invalid("assets", "has paths of over {max_path_mib} MiB in all")
  }

  var paths = Set<Text>()
  for at, asset in @assets {
    if not paths.add(asset.path) { fail invalid("assets[{at}].path", "is listed twice") }
  }

  assets = AssetGraph(@assets.map(asset => asset.bytes), resolve_references(@references, paths))
  levels = measure_levels(@levels, paths, assets)
  Build { label: @label, paths, assets, levels }
}

data Mentions { is_essential: Bool = false, is_deferred: Bool = true }

// All mentions of one asset by another make one reference. If they were kept apart, each would hide
// what cutting the others frees.
fn resolve_references(listed: [ListedReference], paths: Set<Text>) -> List<Reference> {
  var pairs = Map<(Size, Size), Mentions>()
  for at, reference in listed {
    from = paths.position(reference.from) else fail unknown_asset("references[{at}].from")
    to = paths.position(reference.to) else fail unknown_asset("references[{at}].to")
    edit mentions = pairs.get_or_insert((from, to), Mentions {})
    if reference.essential { mentions.is_essential = true }
    if not reference.deferred { mentions.is_deferred = false }
  }

  var references = List<Reference>()
  for (from, to), mentions in pairs {
    if mentions.is_deferred { continue }
    references.push(Reference { from, to, is_essential: mentions.is_essential })
  }

  references
}

fn measure_levels(
  listed: [ListedLevel],
  paths: Set<Text>,
  assets: AssetGraph,
) -> List<MeasuredLevel> {
  var seen = Set<Text>(), levels = List<MeasuredLevel>()
  for at, level in listed {
    if not seen.add(level.name) { fail invalid("levels[{at}].name", "is listed twice") }

    var distinct_roots = Set<Size>()
    for index, path in level.roots {
      distinct_roots.add(
        paths.position(path) else fail unknown_asset("levels[{at}].roots[{index}]")
      )
    }

    roots = distinct_roots.keys()
    total_bytes = assets.total_bytes(roots, Set())
    levels.push(MeasuredLevel { name: level.name, roots, total_bytes })
  }

  levels
}
