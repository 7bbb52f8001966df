// Which references are most worth cutting or loading later, and exactly what each would free.
import format { Flat }
import json { Json }
import ./asset_graph
import ./holders { Holders }
import ./level { Level }
import ./names { Link }
import ./protection { Marks, is_open_to_cut, is_unprotected }

part cuts_ranking

pub data Cut { link: Flat<Link>, freed_bytes: Int }
pub data Suggestions { build: Int, total_bytes: Int, items: List<Cut> }
pub Suggestions is Json

// How far the level's total drops once these references are cut.
spec fn drop(level: Level, cut: Set<Size>) -> Int {
  level.assets.total(level.roots, Set()) - level.assets.total(level.roots, cut)
}

// The cut names a reference that the build doesn't call essential, and promises exactly its drop.
spec fn is_honest(level: Level, cut: Cut) -> Bool {
  any at, reference in level.assets.references {
    level.names(cut.link.value, reference)
      and not reference.is_essential
      and cut.freed_bytes == drop(level, Set.of([Size(at)]))
  }
}

// Any reference that could have been shown and isn't either frees nothing, or frees no more than
// each cut in a full list.
spec fn leaves_out_none_better(level: Level, marks: Marks, limit: Size, shown: [Cut]) -> Bool {
  every at, reference in level.assets.references {
    freed_bytes = drop(level, Set.of([Size(at)]))
    not is_unprotected(level, marks, reference)
      or (any cut in shown { level.names(cut.link.value, reference) })
      or freed_bytes <= 0
      or (shown.size == limit and every cut in shown { freed_bytes <= cut.freed_bytes })
  }
}

spec fn underrates_none(level: Level, estimates: [Int]) -> Bool {
  estimates.size == level.assets.references.size
    and every at, estimate in estimates { drop(level, Set.of([Size(at)])) <= estimate }
}

// Returns up to `limit` cuts, best first. Each is measured alone, so their bytes don't add up.
pub fn suggest(level: Level, marks: Marks, limit: Size) -> Suggestions {
  claim result.total_bytes == level.assets.total(level.roots, Set())
  claim every cut in result.items { is_honest(level, cut) }
  claim every cut in result.items { not marks.has(cut.link.value) }

  // Whichever reference an artist finds by a cut's paths, it isn't an essential one.
  claim every cut in result.items {
    every reference in level.assets.references {
      if reference.is_essential { not level.names(cut.link.value, reference) }
    }
  }

  // Nobody is sent after a cut that frees nothing, or promised more than the level has.
  claim every cut in result.items { 0 < cut.freed_bytes <= result.total_bytes }

  claim result.items.size <= limit
  claim every at, cut in result.items {
    every earlier in result.items[..at] {
      earlier.freed_bytes >= cut.freed_bytes and earlier.link.value != cut.link.value
    }
  }

  // That no estimate is too low is only tested.
  claim if underrates_none(level, estimate_drops(level)) {
    leaves_out_none_better(level, marks, limit, result.items)
  }

  estimates = estimate_drops(level)
  chosen = choose_references(level, marks, estimates, limit)
  var items = List<Cut>()
  for count, at in chosen {
    invariant items.size == count and every done, cut in items {
      level.names(cut.link.value, level.assets.references[chosen[done]])
        and cut.freed_bytes == estimates[chosen[done]]
        and cut.freed_bytes == drop(level, Set.of([chosen[done]]))
        and cut.freed_bytes <= level.total_bytes
    }

    // An estimate isn't proved, so walk the level without the reference.
    only_this = Set.of([at])
    proof asset_graph.total_is_bounded(level.assets, level.roots, only_this)
    freed_bytes = level.total_bytes - level.assets.total_bytes(level.roots, only_this)
    if freed_bytes != estimates[at] { panic("a reference holds just what cutting it frees") }

    items.push(Cut { link: Flat(level.link(at)), freed_bytes })
  }

  Suggestions { build: level.build, total_bytes: level.total_bytes, items }
}

pub data Preview { build: Int, total_bytes: Int, freed_bytes: Int, remaining_bytes: Int }
pub Preview is Json

// What cutting all of these references together would do. Fails with 404 if one isn't in the build.
pub fn preview(level: Level, links: [Link]) -> Preview {
  claim succeeds == every link in links { level.has_reference(link) }
  claim if succeeds { result.total_bytes == level.assets.total(level.roots, Set()) }
  claim if succeeds {
    any cut: Set<Size> {
      level.is_named_by(links, cut)
        and result.remaining_bytes == level.assets.total(level.roots, cut)
        and result.freed_bytes == drop(level, cut)
    }
  }

  cut = level.find_references(links)
  total_bytes = level.total_bytes
  remaining_bytes = level.assets.total_bytes(level.roots, cut)
  Preview {
    build: level.build,
    total_bytes,
    freed_bytes: total_bytes - remaining_bytes,
    remaining_bytes,
  }
}
