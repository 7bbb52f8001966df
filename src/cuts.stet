// Which references are most worth cutting or loading later, and exactly what each would free.
import json { Json }
import ./asset_graph
import ./holders { Holders }
import ./level { Level }
import ./names { Link }

pub data Cut { from: Text, to: Text, freed_bytes: Int }
pub data Suggestions { build: Int, total_bytes: Int, items: List<Cut> }
pub Suggestions is Json

// The references that people have marked essential, by their assets' paths.
pub type Marks = Set<(Text, Text)>

// How far the level's total drops once these references are cut.
spec fn drop(level: Level, cut: Set<Size>) -> Int {
  level.assets.total(level.roots, Set()) - level.assets.total(level.roots, cut)
}

// The cut names a reference that the build doesn't call essential, and promises exactly its drop.
spec fn is_honest(level: Level, cut: Cut) -> Bool {
  any at, reference in level.assets.references {
    level.names(cut.from, cut.to, reference)
      and not reference.is_essential
      and cut.freed_bytes == drop(level, Set.of([Size(at)]))
  }
}

// Returns up to `limit` cuts, best first. Each is measured alone, so their bytes don't add up.
pub fn suggest(level: Level, marks: Marks, limit: Size) -> Suggestions {
  claim result.total_bytes == level.assets.total(level.roots, Set())
  claim every cut in result.items { is_honest(level, cut) }
  claim every cut in result.items { not marks.has((cut.from, cut.to)) }

  // Whichever reference an artist finds by a cut's paths, it isn't an essential one.
  claim every cut in result.items {
    every reference in level.assets.references {
      if reference.is_essential { not level.names(cut.from, cut.to, reference) }
    }
  }

  // Nobody is told that a cut costs memory, or frees more than the level has.
  claim every cut in result.items { 0 <= cut.freed_bytes <= result.total_bytes }

  total_bytes = level.total_bytes
  var items = List<Cut>()
  for at in rank_references(level) {
    if items.size == limit { break }
    reference = level.assets.references[at]
    (from, to) = (level.path(reference.from), level.path(reference.to))
    if reference.is_essential or marks.has((from, to)) { continue }

    // The ranking has this number too, but isn't proved. So walk the level without the reference.
    only_this = Set.of([at])
    proof asset_graph.total_is_bounded(level.assets, level.roots, only_this)
    freed_bytes = total_bytes - level.assets.total_bytes(level.roots, only_this)
    items.push(Cut { from, to, freed_bytes })
  }

  Suggestions { build: level.build, total_bytes, items }
}

// The references that hold any memory, with the most first. Ties keep the order of the upload.
fn rank_references(level: Level) -> List<Size> {
  holders = Holders(level.assets, level.roots)
  var ranked = List<Size>()
  for at in 0..level.assets.references.size {
    if holders.bytes_through_reference(at) > 0 { ranked.push(at) }
  }

  ranked.sort_by_int(at => -holders.bytes_through_reference(at))
  ranked
}

pub data Preview { build: Int, total_bytes: Int, freed_bytes: Int, remaining_bytes: Int }
pub Preview is Json

// What cutting all of these references together would do. Fails with 404 if one isn't in the build.
pub fn preview(level: Level, links: [Link]) -> Preview {
  claim succeeds == every link in links { level.has_reference(link) }
  claim if succeeds { result.total_bytes == level.assets.total(level.roots, Set()) }
  claim if succeeds {
    any cut: Set<Size> {
      level.is_named_by(links, cut)
        and result.remaining_bytes == level.assets.total(level.roots, cut)
        and result.freed_bytes == drop(level, cut)
    }
  }

  cut = level.find_references(links)
  total_bytes = level.total_bytes
  remaining_bytes = level.assets.total_bytes(level.roots, cut)
  Preview {
    build: level.build,
    total_bytes,
    freed_bytes: total_bytes - remaining_bytes,
    remaining_bytes,
  }
}
