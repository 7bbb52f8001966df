// One list of work that gets a level down to a target. Each step is measured after those before it,
// so their bytes add up.
import error
import json { Json }
import ./cuts { Marks }
import ./holders { Holders }
import ./level { Level, no_such_asset }
import ./names { AssetPath, Link }

const max_steps = 20

pub data Goal {
  target_bytes: Int,
  cuts: List<Link>,       // The plan starts with these gone.
  keep: List<AssetPath>,  // These have to stay loaded.
  max_cuts: Size,         // The most references that one step may cut.
}

pub data Step { asset: Text, cuts: List<Link>, freed_bytes: Int, remaining_bytes: Int }
pub type Outcome = reached | step_limit | no_step_left

pub data Plan {
  build: Int,
  total_bytes: Int,
  target_bytes: Int,
  start_bytes: Int,
  steps: List<Step>,
  remaining_bytes: Int,
  outcome: Outcome,
}

pub Plan is Json

// Fails with 404 if the goal names what the build lacks, and with 400 if its cuts unload an asset
// that it keeps.
pub fn plan(level: Level, marks: Marks, goal: Goal) -> Plan {
  var cut = level.find_references(goal.cuts)
  kept = kept_assets(level, cut, goal.keep)
  is_open = level.assets.references.map(reference => cuts.is_open_to_cut(level, marks, reference))

  start_bytes = level.assets.total_bytes(level.roots, cut)
  var steps = List<Step>(), remaining_bytes = start_bytes
  while remaining_bytes > goal.target_bytes and steps.size < max_steps {
    choice = choose(level, is_open, kept, goal.max_cuts, cut) else break
    cut.extend(choice.references)

    // The dominator tree isn't proved, so walk what's left of the level.
    remaining_bytes -= choice.freed_bytes
    if remaining_bytes != level.assets.total_bytes(level.roots, cut) {
      panic("a step frees just what its asset holds")
    }

    is_loaded = level.assets.loaded(level.roots, cut)
    if kept.any(asset => not is_loaded[asset]) { panic("a step's asset holds nothing that's kept") }

    steps.push(Step {
      asset: level.path(choice.asset),
      cuts: choice.references.map(at => level.link(at)),
      freed_bytes: choice.freed_bytes,
      remaining_bytes,
    })
  }

  outcome: Outcome = if remaining_bytes <= goal.target_bytes {
    :reached
  } else if steps.size == max_steps {
    :step_limit
  } else {
    :no_step_left
  }

  Plan {
    build: level.build,
    total_bytes: level.total_bytes,
    target_bytes: goal.target_bytes,
    start_bytes,
    steps,
    remaining_bytes,
    outcome,
  }
}

// Those of the assets to keep that the level loads.
fn kept_assets(level: Level, cut: Set<Size>, keep: [AssetPath]) -> List<Size> {
  for at, path in keep {
    if not level.paths.has(path) { fail error.with_field(no_such_asset(), "keep[{at}]") }
  }

  was_loaded = level.assets.loaded(level.roots, Set())
  is_loaded = level.assets.loaded(level.roots, cut)
  var kept = List<Size>()
  for at, path in keep {
    asset = level.find_asset(path)
    if not was_loaded[asset] { continue }
    if not is_loaded[asset] { fail unloaded_by_own_cuts(at, path) }
    kept.push(asset)
  }

  kept
}

// An error's own message can't have a path in it, so that goes beside it.
fn unloaded_by_own_cuts(at: Size, path: Text) -> error.Error {
  refusal = error.with_field(error.bad_request("is unloaded by your own cuts"), "keep[{at}]")
  error.with_sentence(refusal, `Your own cuts unload {asset}.`, [("asset", path)])
}

// A step that could be taken.
data Choice { asset: Size, references: List<Size>, freed_bytes: Int }

// The best step that's allowed once `cut` is gone. `is_open` says which references may be cut.
fn choose(level: Level, is_open: [Bool], kept: [Size], max_cuts: Size, cut: Set<Size>) -> Choice? {
  holders = Holders(level.assets, level.roots, cut)
  is_needed = holders.needed_for(kept)
  var best: Choice? = none
  for asset, references in holders.ways_in {
    freed_bytes = holders.bytes_through_asset(asset)

    // A root has no ways in.
    is_allowed = 1 <= references.size <= max_cuts
      and references.all(at => is_open[at])
      and not is_needed[asset]
      and freed_bytes > 0
    if not is_allowed { continue }

    if best is some(rival) and not rival.loses_to(freed_bytes, references.size) { continue }
    best = Choice { asset, references, freed_bytes }
  }

  best
}

fn Choice.loses_to(self, freed_bytes: Int, cut_count: Size) -> Bool {
  freed_bytes > @freed_bytes or (freed_bytes == @freed_bytes and cut_count < @references.size)
}
