// What the build machine uploads, and how that becomes a graph.
import error
import json { Json }
import ./asset_graph { AssetBytes, AssetGraph, Reference, has_no_repeats }
import ./names { AssetPath, LevelName }

const max_assets = 250_000
const max_references = 1_000_000
const max_levels = 500

// Each question about a level reads all of its build's paths, which takes several times their size.
const max_path_mib = 64

type Label = Text where 1 <= it.char_count() <= 200

data ListedAsset { path: AssetPath, bytes: AssetBytes }
data ListedLevel { name: LevelName, roots: List<AssetPath> }

data ListedReference {
  from: AssetPath,
  to: AssetPath,
  essential: Bool = false,
  deferred: Bool = false,  // The game loads `to` later, so this doesn't hold it in memory.
}

type ListedAssets = List<ListedAsset> where it.size <= max_assets
type ListedReferences = List<ListedReference> where it.size <= max_references
type ListedLevels = List<ListedLevel> where it.size <= max_levels

pub type Manifest {
  label: Label,
  assets: ListedAssets,
  references: ListedReferences,
  levels: ListedLevels,
}

pub Manifest is Json

pub data MeasuredLevel { name: Text, roots: List<Size>, total_bytes: Int }

// An asset's position in `paths` is its position in `assets`.
pub type Build {
  pub readonly label: Text,
  pub readonly paths: Set<Text>,
  pub readonly assets: AssetGraph,
  pub readonly levels: List<MeasuredLevel>,
}
  // The total that's stored, and that a budget is judged by, is the one that cuts are measured
  // from.
  claim every level in @levels { level.total_bytes == @assets.total(level.roots, Set()) }

// ## What an upload means

spec fn ListedReference.mentions(self, paths: Set<Text>, from: Int, to: Int) -> Bool {
  paths.position(@from) == from and paths.position(@to) == to
}

// Each asset is where it was listed, with its own size, and there are no others.
spec fn keeps_assets(listed: [ListedAsset], paths: Set<Text>, sizes: [AssetBytes]) -> Bool {
  paths.size == listed.size and sizes.size == listed.size and every at, asset in listed {
    paths.position(asset.path) == at and sizes[at] == asset.bytes
  }
}

// Each mention that isn't deferred has its reference.
spec fn loses_no_reference(listed: [ListedReference], paths: Set<Text>, kept: [Reference]) -> Bool {
  every mention in listed {
    mention.deferred
      or any reference in kept { mention.mentions(paths, reference.from, reference.to) }
  }
}

// Some mention of this pair isn't deferred.
spec fn is_held(listed: [ListedReference], paths: Set<Text>, from: Int, to: Int) -> Bool {
  any mention in listed { mention.mentions(paths, from, to) and not mention.deferred }
}

// Some mention of this pair is essential, even if that one is deferred.
spec fn is_essential(listed: [ListedReference], paths: Set<Text>, from: Int, to: Int) -> Bool {
  any mention in listed { mention.mentions(paths, from, to) and mention.essential }
}

// There's one reference for each pair that's held, and no other.
spec fn keeps_references(listed: [ListedReference], paths: Set<Text>, kept: [Reference]) -> Bool {
  has_no_repeats(kept) and loses_no_reference(listed, paths, kept) and every reference in kept {
    is_held(listed, paths, reference.from, reference.to)
      and reference.is_essential == is_essential(listed, paths, reference.from, reference.to)
  }
}

spec fn keeps_roots(listed: [AssetPath], paths: Set<Text>, roots: [Size]) -> Bool {
  (every path in listed {
    any root in roots { paths.position(path) == root }
  })
    and every root in roots {
      any path in listed { paths.position(path) == root }
    }
}

spec fn keeps_levels(listed: [ListedLevel], paths: Set<Text>, kept: [MeasuredLevel]) -> Bool {
  kept.size == listed.size and every at, level in listed {
    kept[at].name == level.name and keeps_roots(level.roots, paths, kept[at].roots)
  }
}

spec fn repeats_a_path(assets: [ListedAsset]) -> Bool {
  any later in 0..assets.size {
    any at in 0..later { assets[at].path == assets[later].path }
  }
}

spec fn repeats_a_name(levels: [ListedLevel]) -> Bool {
  any later in 0..levels.size {
    any at in 0..later { levels[at].name == levels[later].name }
  }
}

spec fn Manifest.lists(self, path: Str) -> Bool {
  any asset in @assets { asset.path == path }
}

spec fn Manifest.is_valid(self) -> Bool {
  @assets.sum(asset => asset.path.size) <= max_path_mib << 20
    and not repeats_a_path(@assets)
    and not repeats_a_name(@levels)
    and (every mention in @references { @lists(mention.from) and @lists(mention.to) })
    and every level in @levels {
      every root in level.roots { @lists(root) }
    }
}

// ## Reading it

fn invalid(field: Str, reason: error.Sentence) -> error.Error {
  error.with_field(error.bad_request(reason), field)
}

fn unknown_asset(field: Str) -> error.Error { invalid(field, "isn't one of the build's assets") }

// Fails with 400 if a name is repeated or unknown, since any total would then be a guess.
pub fn Manifest.resolve(self) -> Build {
  claim succeeds == @is_valid()
  claim if succeeds { result.label == @label }
  claim if succeeds { keeps_assets(@assets, result.paths, result.assets.sizes) }
  claim if succeeds {
    keeps_references(@references, result.paths, result.assets.references)
  }

  claim if succeeds { keeps_levels(@levels, result.paths, result.levels) }

  if @assets.sum(asset => asset.path.size) > max_path_mib << 20 {
    fail invalid("assets", "has paths of over {max_path_mib} MiB in all")
  }

  paths = distinct_paths(@assets)
  assets = AssetGraph(@assets.map(asset => asset.bytes), resolve_references(@references, paths))
  levels = measure_levels(@levels, paths, assets)
  Build { label: @label, paths, assets, levels }
}

fn distinct_paths(listed: [ListedAsset]) -> Set<Text> {
  claim fails == repeats_a_path(listed)
  claim if succeeds {
    result.size == listed.size and every at, asset in listed { result.position(asset.path) == at }
  }

  claim if succeeds {
    every path in result {
      any asset in listed { asset.path == path }
    }
  }

  var paths = Set<Text>()
  for at, asset in listed {
    invariant paths.size == at and every done in 0..at { paths.key_at(done) == listed[done].path }

    if not paths.add(asset.path) { fail invalid("assets[{at}].path", "is listed twice") }
  }

  paths
}

data Mentions { is_essential: Bool = false, is_deferred: Bool = true }

// All mentions of one asset by another make one reference. If they were kept apart, each would hide
// what cutting the others frees.
fn resolve_references(listed: [ListedReference], paths: Set<Text>) -> List<Reference> {
  claim succeeds == every mention in listed { paths.has(mention.from) and paths.has(mention.to) }
  claim if succeeds { keeps_references(listed, paths, result) }

  var pairs = Map<(Size, Size), Mentions>()
  for at, reference in listed {
    invariant every mention in listed[..at] {
      paths.position(mention.from) is some(from)
        and paths.position(mention.to) is some(to)
        and pairs.has((from, to))
    }

    invariant every (from, to), mentions in pairs {
      mentions.is_deferred != is_held(listed[..at], paths, from, to)
        and mentions.is_essential == is_essential(listed[..at], paths, from, to)
    }

    from = paths.position(reference.from) else fail unknown_asset("references[{at}].from")
    to = paths.position(reference.to) else fail unknown_asset("references[{at}].to")
    edit mentions = pairs.get_or_insert((from, to), Mentions {})
    if reference.essential { mentions.is_essential = true }
    if not reference.deferred { mentions.is_deferred = false }
  }

  var references = List<Reference>()
  for (from, to), mentions in pairs {
    // Each pair that's done has one reference unless it's deferred, and the rest have none yet.
    invariant has_no_repeats(references)
    invariant every reference in references {
      not _rest.has((reference.from, reference.to))
        and pairs.get((reference.from, reference.to))
          == Mentions { is_essential: reference.is_essential, is_deferred: false }
    }

    invariant every pair, merged in pairs {
      _rest.has(pair)
        or merged.is_deferred
        or references.has(Reference { from: pair.0, to: pair.1, is_essential: merged.is_essential })
    }

    if mentions.is_deferred { continue }
    references.push(Reference { from, to, is_essential: mentions.is_essential })
  }

  references
}

spec fn has_all(paths: Set<Text>, roots: [AssetPath]) -> Bool {
  every root in roots { paths.has(root) }
}

fn measure_levels(
  listed: [ListedLevel],
  paths: Set<Text>,
  assets: AssetGraph,
) -> List<MeasuredLevel> {
  claim succeeds
    == (not repeats_a_name(listed) and every level in listed { has_all(paths, level.roots) })
  claim if succeeds { keeps_levels(listed, paths, result) }
  claim if succeeds {
    every level in result { level.total_bytes == assets.total(level.roots, Set()) }
  }

  var seen = Set<Text>(), levels = List<MeasuredLevel>()
  for at, level in listed {
    invariant seen.size == at and every done in 0..at { seen.key_at(done) == listed[done].name }

    if not seen.add(level.name) { fail invalid("levels[{at}].name", "is listed twice") }

    roots = resolve_roots(level.roots, paths, at)
    total_bytes = assets.total_bytes(roots, Set())
    levels.push(MeasuredLevel { name: level.name, roots, total_bytes })
  }

  levels
}

fn resolve_roots(listed: [AssetPath], paths: Set<Text>, level: Size) -> List<Size> {
  claim succeeds == has_all(paths, listed)
  claim if succeeds { keeps_roots(listed, paths, result) }

  var roots = Set<Size>()
  for at, path in listed {
    roots.add(paths.position(path) else fail unknown_asset("levels[{level}].roots[{at}]"))
  }

  roots.keys()
}
