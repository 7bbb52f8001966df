import random
import ./asset_graph { AssetGraph, Reference }
import ./model { Arrow, Rules, Sketch, Small, SmallAsset, numbered, numbered_link }

fn link(arrow: Arrow) -> Link { numbered_link(arrow.from, arrow.to) }

fn plan_for(sketch: Sketch, own: [Arrow], target_bytes: Int, rules: Rules) -> Plan {
  marks = Set.of(rules.marked.map(((from, to)) => numbered_link(from, to)))
  plan(numbered(sketch.graph(), sketch.roots), marks, Goal {
    target_bytes,
    cuts: own.map(link),
    keep: rules.keep.map(asset => AssetPath("{asset}")),
    max_cuts: rules.max_cuts,
  })
}

fn check_plan(sketch: Sketch, own: [Arrow], target_bytes: Int, rules: Rules) {
  start = sketch.without_arrows(own)
  unloaded = sketch.loaded().difference(start.loaded())
  if rules.keep.any(asset => unloaded.has(asset)) {
    expect plan_for(sketch, own, target_bytes, rules) fails error.Error { status: 400, .. }
    return
  }

  listed = List.filled_by(sketch.sizes.size, asset => Size(asset))
  (steps, outcome) = start.plan(target_bytes, rules, listed)
  expect plan_for(sketch, own, target_bytes, rules) == Plan {
    build: 1,
    total_bytes: sketch.total(),
    target_bytes,
    start_bytes: start.total(),
    steps: steps.map(step => Step {
      asset: "{step.asset}",
      cuts: step.arrows.map(link),
      freed_bytes: step.freed_bytes,
      remaining_bytes: step.remaining_bytes,
    }),
    remaining_bytes: steps.last()?.remaining_bytes else start.total(),
    outcome: Outcome.from_name(outcome) else panic("the model has no other outcomes"),
  }
}

test "a plan is the one that trying every step finds" (
  small: Small,
  marked: List<(SmallAsset, SmallAsset)>,
  keep: SmallAsset?,
) {
  sketch = small.sketch().without_repeats()
  check_plan(sketch, sketch.arrows.first_items(each(0, 1)), 0, Rules {
    marked: marked.map(((from, to)) => (Size(from), Size(to))),
    keep: if keep is some(asset) { [asset] } else { [] },
    max_cuts: each(1, 2, 10),
  })
}

test "a plan is the model's in a large level too" (seed: Int) {
  var rng = random.new(seed)
  sketch = model.large(seed).without_repeats()
  assets = List.filled_by(sketch.sizes.size, asset => Size(asset))
  target_bytes = if rng.chance(0.6) { 0 } else { rng.between(0, sketch.total()) }
  check_plan(sketch, rng.sample(sketch.arrows, rng.below(3)), target_bytes, Rules {
    marked: rng.sample(sketch.arrows, 4).map(arrow => (arrow.from, arrow.to)),
    keep: rng.sample(assets, rng.below(8)),
    max_cuts: rng.between(1, 4),
  })
}

test "large levels have plans of every outcome, and steps of several cuts" {
  plans = List.filled_by(400, seed => {
    sketch = model.large(seed).without_repeats()
    keep = List.filled_by(seed % 8, asset => Size(asset))
    plan_for(sketch, [], seed % 2 * sketch.total() / 2, Rules { marked: [], keep, max_cuts: 3 })
  })

  expect Outcome.all.all(outcome => plans.any(made => made.outcome == outcome))
  expect plans.count(made => made.steps.any(step => step.cuts.size > 1)) >= 100
}

// The assets that a level's plan unloads, down to nothing. Its root is asset 0.
fn unloaded_by(sizes: List<Int>, pairs: [(Size, Size)], keep: List<AssetPath> = []) -> List<Text> {
  assets = AssetGraph(sizes.map(size => size), pairs.map(((from, to)) => Reference { from, to }))
  goal = Goal { target_bytes: 0, cuts: [], keep, max_cuts: 2 }
  plan(numbered(assets, [0]), Set(), goal).steps.map(step => step.asset)
}

test "a tie goes to the step with fewer references, and then to the first asset" {
  expect unloaded_by([0, 5, 5, 5], [(0, 3), (0, 2), (0, 1), (3, 1)]) == ["2", "3", "1"]
}

test "a kept asset is protected even if it weighs nothing" {
  expect unloaded_by([0, 5, 0, 1], [(0, 1), (1, 2), (1, 3)], keep: ["2"]) == ["3"]
}

test "references from an asset itself, from what it holds and from what isn't loaded don't count" {
  pairs: List<(Size, Size)> = [(0, 1), (1, 1), (1, 2), (2, 1), (3, 1), (0, 4), (4, 1)]
  expect unloaded_by([0, 5, 5, 5, 0], pairs) == ["1"]
}
