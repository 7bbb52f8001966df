// One list of work that gets a level down to a target. Each step is measured after those before it,
// so their bytes add up.
import error
import json { Json }
import ./asset_graph { Reference }
import ./holders { Holders }
import ./level { Level, no_such_asset }
import ./names { AssetPath, Link }
import ./protection { Marks, is_open_to_cut }

const max_steps = 20

pub data Goal {
  target_bytes: Int,
  cuts: List<Link>,       // The plan starts with these gone.
  keep: List<AssetPath>,  // These have to stay loaded.
  max_cuts: Size,         // The most references that one step may cut.
}

pub data Step { asset: Text, cuts: List<Link>, freed_bytes: Int, remaining_bytes: Int }
pub type Outcome = reached | step_limit | no_step_left

pub data Plan {
  build: Int,
  total_bytes: Int,
  target_bytes: Int,
  start_bytes: Int,
  steps: List<Step>,
  remaining_bytes: Int,
  outcome: Outcome,
}

pub Plan is Json

// ## What a plan promises

spec fn lists(level: Level, links: [Link], reference: Reference) -> Bool {
  any link in links { level.names(link, reference) }
}

// The set has just the references that the goal's cuts and these steps name.
spec fn is_cut_by(level: Level, goal: Goal, steps: [Step], cut: Set<Size>) -> Bool {
  every at, reference in level.assets.references {
    cut.has(at)
      == (lists(level, goal.cuts, reference)
        or any step in steps { lists(level, step.cuts, reference) })
  }
}

// Each asset to keep that the level loads as it was uploaded is still loaded.
spec fn spares(level: Level, keep: [AssetPath], cut: Set<Size>) -> Bool {
  every path in keep {
    if level.paths.position(path) is some(asset) and level.assets.loads(level.roots, Set(), asset) {
      level.assets.loads(level.roots, cut, asset)
    }
  }
}

// After the goal's cuts and these steps, the level's total is `bytes`, and nothing kept is lost.
spec fn leaves(level: Level, goal: Goal, steps: [Step], bytes: Int) -> Bool {
  any cut: Set<Size> {
    is_cut_by(level, goal, steps, cut)
      and level.assets.total(level.roots, cut) == bytes
      and spares(level, goal.keep, cut)
  }
}

spec fn freed_by(steps: [Step]) -> Int { steps.sum(step => step.freed_bytes) }

// The link names a reference of the build, and not one that's essential or marked.
spec fn may_cut(level: Level, marks: Marks, link: Link) -> Bool {
  level.has_reference(link) and not marks.has(link) and every reference in level.assets.references {
    if reference.is_essential { not level.names(link, reference) }
  }
}

// ## Making one

// Fails with 404 if the goal names what the build lacks, and with 400 if its cuts unload an asset
// that it keeps.
pub fn plan(level: Level, marks: Marks, goal: Goal) -> Plan {
  claim if fails {
    (any link in goal.cuts { not level.has_reference(link) })
      or (any path in goal.keep { not level.paths.has(path) })
      or any cut: Set<Size> {
        is_cut_by(level, goal, [], cut) and not spares(level, goal.keep, cut)
      }
  }

  claim if succeeds {
    result.total_bytes == level.assets.total(level.roots, Set())
      and result.target_bytes == goal.target_bytes
      and leaves(level, goal, [], result.start_bytes)
      and leaves(level, goal, result.steps, result.remaining_bytes)
  }

  // An artist can stop after any step, and has then freed the sum of the steps so far.
  claim if succeeds {
    every at, step in result.steps {
      leaves(level, goal, result.steps[..at + 1], step.remaining_bytes)
        and step.remaining_bytes == result.start_bytes - freed_by(result.steps[..at + 1])
    }
  }

  claim if succeeds {
    every step in result.steps {
      step.freed_bytes > 0
        and 1 <= step.cuts.size <= goal.max_cuts
        and every link in step.cuts { may_cut(level, marks, link) }
    }
  }

  claim if succeeds {
    result.steps.size <= 20
      and (result.outcome == :reached) == (result.remaining_bytes <= goal.target_bytes)
      and (result.outcome == :step_limit)
        == (result.remaining_bytes > goal.target_bytes and result.steps.size == 20)
  }

  // Nobody is sent after a cut once the level is down to its target.
  claim if succeeds {
    every step in result.steps { step.remaining_bytes + step.freed_bytes > goal.target_bytes }
  }

  var cut = level.find_references(goal.cuts)
  kept = kept_assets(level, cut, goal.keep)
  is_open = List.filled_by(level.assets.references.size, at => is_open_to_cut(level, marks, at))

  start_bytes = level.assets.total_bytes(level.roots, cut)
  var steps = List<Step>(), remaining_bytes = start_bytes
  while remaining_bytes > goal.target_bytes and steps.size < max_steps {
    // `cut` is the set that `leaves` speaks of, for the steps so far.
    invariant is_cut_by(level, goal, steps, cut) and spares(level, goal.keep, cut)
    invariant remaining_bytes == level.assets.total(level.roots, cut)
    invariant remaining_bytes == start_bytes - freed_by(steps) and steps.size <= 20

    // A later step leaves the promises of the earlier ones as they were.
    invariant every at, step in steps {
      leaves(level, goal, steps[..at + 1], step.remaining_bytes)
        and step.remaining_bytes == start_bytes - freed_by(steps[..at + 1])
    }

    invariant every step in steps {
      step.freed_bytes > 0
        and step.remaining_bytes + step.freed_bytes > goal.target_bytes
        and 1 <= step.cuts.size <= goal.max_cuts
        and every link in step.cuts { may_cut(level, marks, link) }
    }

    choice = choose(level, is_open, kept, goal.max_cuts, cut) else break
    cut.extend(choice.references)

    // The dominator tree isn't proved, so walk what's left of the level.
    remaining_bytes -= choice.freed_bytes
    if remaining_bytes != level.assets.total_bytes(level.roots, cut) {
      panic("a step frees just what its asset holds")
    }

    is_loaded = level.assets.loaded(level.roots, cut)
    if kept.any(asset => not is_loaded[asset]) { panic("a step's asset holds nothing that's kept") }

    steps.push(Step {
      asset: level.path(choice.asset),
      cuts: choice.references.map(at => level.link(at)),
      freed_bytes: choice.freed_bytes,
      remaining_bytes,
    })
  }

  outcome: Outcome = if remaining_bytes <= goal.target_bytes {
    :reached
  } else if steps.size == max_steps {
    :step_limit
  } else {
    :no_step_left
  }

  Plan {
    build: level.build,
    total_bytes: level.total_bytes,
    target_bytes: goal.target_bytes,
    start_bytes,
    steps,
    remaining_bytes,
    outcome,
  }
}

// Those of the assets to keep that the level loads.
fn kept_assets(level: Level, cut: Set<Size>, keep: [AssetPath]) -> List<Size> {
  claim succeeds == ((every path in keep { level.paths.has(path) }) and spares(level, keep, cut))
  claim if succeeds {
    every path in keep {
      if level.paths.position(path) is some(asset)
          and level.assets.loads(level.roots, Set(), asset) {
        result.has(asset)
      }
    }
  }

  for at, path in keep {
    if not level.paths.has(path) { fail error.with_field(no_such_asset(), "keep[{at}]") }
  }

  was_loaded = level.assets.loaded(level.roots, Set())
  is_loaded = level.assets.loaded(level.roots, cut)
  var kept = List<Size>()
  for at, path in keep {
    asset = level.find_asset(path)
    if not was_loaded[asset] { continue }
    if not is_loaded[asset] { fail unloaded_by_own_cuts(at, path) }
    kept.push(asset)
  }

  kept
}

// An error's own message can't have a path in it, so that goes beside it.
fn unloaded_by_own_cuts(at: Size, path: Text) -> error.Error {
  refusal = error.with_field(error.bad_request("is unloaded by your own cuts"), "keep[{at}]")
  error.with_sentence(refusal, `Your own cuts unload {asset}.`, [("asset", path)])
}

// A step that could be taken.
data Choice { asset: Size, references: List<Size>, freed_bytes: Int }

// The best step that's allowed once `cut` is gone. `is_open` says which references may be cut.
fn choose(level: Level, is_open: [Bool], kept: [Size], max_cuts: Size, cut: Set<Size>) -> Choice? {
  claim if result is some(choice) {
    choice.freed_bytes > 0
      and 1 <= choice.references.size <= max_cuts
      and every at in choice.references { at < is_open.size and is_open[at] }
  }

  holders = Holders(level.assets, level.roots, cut)
  is_needed = holders.needed_for(kept)
  var best: Choice? = none
  for asset, references in holders.ways_in {
    freed_bytes = holders.bytes_through_asset(asset)

    // A root has no ways in.
    is_allowed = 1 <= references.size <= max_cuts
      and references.all(at => is_open[at])
      and not is_needed[asset]
      and freed_bytes > 0
    if not is_allowed { continue }

    if best is some(rival) and not rival.loses_to(freed_bytes, references.size) { continue }
    best = Choice { asset, references, freed_bytes }
  }

  best
}

fn Choice.loses_to(self, freed_bytes: Int, cut_count: Size) -> Bool {
  freed_bytes > @freed_bytes or (freed_bytes == @freed_bytes and cut_count < @references.size)
}
