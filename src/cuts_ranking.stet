// Which references `suggest` goes on to measure, and in what order.
part of cuts

// What cutting each reference would free, found for all of them at once.
fn estimate_drops(level: Level) -> List<Int> {
  claim result.size == level.assets.references.size

  holders = Holders(level.assets, level.roots)
  List.filled_by(level.assets.references.size, at => holders.bytes_through_reference(at))
}

spec fn outranks(estimates: [Int], one: Int, other: Int) -> Bool {
  0 <= one < estimates.size
    and 0 <= other < estimates.size
    and (estimates[one] > estimates[other] or (estimates[one] == estimates[other] and one < other))
}

spec fn is_ranked(estimates: [Int], positions: [Size]) -> Bool {
  (every at in positions { at < estimates.size and estimates[at] > 0 })
    and every later in 0..positions.size {
      every earlier in 0..later { outranks(estimates, positions[earlier], positions[later]) }
    }
}

// The references that hold any memory, with the most first. Ties keep the order of the upload.
fn rank_references(estimates: [Int]) -> List<Size> {
  claim is_ranked(estimates, result)
  claim every at, estimate in estimates { estimate <= 0 or result.has(at) }

  var ranked = List<Size>()
  for at, estimate in estimates {
    // These start in the upload's order, and the sort is stable.
    invariant every later in 0..ranked.size {
      every earlier in 0..later { ranked[earlier] < ranked[later] }
    }

    if estimate > 0 { ranked.push(at) }
  }

  ranked.sort_by_int(at => -estimates[at])
  ranked
}

// The first `limit` references of the ranking that are neither essential nor marked.
fn choose_references(level: Level, marks: Marks, estimates: [Int], limit: Size) -> List<Size> {
  require estimates.size == level.assets.references.size
  claim result.size <= limit and is_ranked(estimates, result)
  claim every at in result { is_unprotected(level, marks, level.assets.references[at]) }
  claim every at, reference in level.assets.references {
    if estimates[at] > 0 and is_unprotected(level, marks, reference) and not result.has(at) {
      result.size == limit and every better in result { outranks(estimates, better, at) }
    }
  }

  ranked = rank_references(estimates)
  var chosen = List<Size>()
  for count, at in ranked {
    // What's been chosen is better than all that's still to come.
    invariant every done in chosen {
      every later in count..ranked.size { outranks(estimates, done, ranked[later]) }
    }

    invariant every done in ranked[..count] {
      chosen.has(done) or not is_unprotected(level, marks, level.assets.references[done])
    }

    if chosen.size == limit { break }
    if is_open_to_cut(level, marks, at) { chosen.push(at) }
  }

  chosen
}
