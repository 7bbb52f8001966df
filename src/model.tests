// Generated levels, and a slow, plain account of what they load, to compare the program with.
import random
import ./asset_graph { AssetBytes, AssetGraph, Reference }
import ./level { Level }
import ./names { Link }

pub data Arrow { from: Size, to: Size, is_essential: Bool }
pub data Sketch { sizes: List<AssetBytes>, arrows: List<Arrow>, roots: List<Size> }

// ## Drawing one

const small_count = 7

pub type SmallAsset = Int where 0 <= it < small_count
data SmallArrow { from: SmallAsset, to: SmallAsset, is_essential: Bool }

// Any level of seven assets. A failing one shrinks well.
pub type Small {
  sizes: [AssetBytes; small_count],
  arrows: List<SmallArrow>,
  root: SmallAsset,
  other_root: SmallAsset?,
}

pub fn Small.sketch(self) -> Sketch {
  Sketch {
    sizes: copy @sizes[..],
    arrows: @arrows.map(arrow => Arrow {
      from: arrow.from,
      to: arrow.to,
      is_essential: arrow.is_essential,
    }),
    roots: if @other_root is some(other) { [@root, other] } else { [@root] },
  }
}

// A level of 20 to 80 assets. With arrows drawn evenly, hardly any asset would hold another. So
// this grows a tree, which may be deep or wide, and then adds arrows in any direction, mostly short
// ones.
pub fn large(seed: Int) -> Sketch {
  var rng = random.new(seed)
  count = rng.between(20, 80)
  reach = rng.between(1, 12)
  var pairs = List<(Int, Int)>()
  for asset in 1..count {
    if rng.chance(0.97) {
      pairs.push((rng.between(max(asset - reach, 0), asset - 1), asset))
    }
  }

  for _ in 0..rng.below(count) {
    from = rng.below(count)
    span = if rng.chance(0.8) { reach + 2 } else { count }
    pairs.push((from, rng.between(max(from - span, 0), min(from + span, count - 1))))
  }

  // The order of the assets and the arrows mustn't give the tree away.
  var place = List.filled_by(count, asset => Size(asset))
  rng.shuffle(edit place)
  rng.shuffle(edit pairs)

  // Tiny sizes make ties, and cuts that free nothing.
  largest = if rng.chance(0.5) { 2 } else { 1 << 40 }
  Sketch {
    sizes: List.filled_by(count, _ => AssetBytes(rng.between(0, largest))),
    arrows: pairs.map(((from, to)) => Arrow {
      from: place[from],
      to: place[to],
      is_essential: rng.chance(0.2),
    }),
    roots: [place[0]] + rng.sample(place, rng.below(3)),
  }
}

pub fn Sketch.graph(self) -> AssetGraph {
  AssetGraph(@sizes, @arrows.map(arrow => Reference {
    from: arrow.from,
    to: arrow.to,
    is_essential: arrow.is_essential,
  }))
}

// Each asset's path is its number.
pub fn numbered(take assets: AssetGraph, take roots: List<Size>) -> Level {
  paths = Set.of(List.filled_by(assets.sizes.size, asset => "{asset}"))
  total_bytes = assets.total_bytes(roots, Set())
  Level.of(1, paths, assets, roots, total_bytes) else panic("a test's level repeats a pair")
}

// A reference of such a level.
pub fn numbered_link(from: Int, to: Int) -> Link { Link { from: "{from}", to: "{to}" } }

pub fn Sketch.without_arrow(self, at: Size) -> Sketch {
  var rest = copy self
  _ = rest.arrows.remove(at)
  rest
}

pub fn Sketch.without_arrows(self, gone: [Arrow]) -> Sketch {
  Sketch { ..self, arrows: @arrows.filter(arrow => not gone.has(arrow)) }
}

// Keeps the first arrow between each pair of assets.
pub fn Sketch.without_repeats(self) -> Sketch {
  var seen = Set<(Int, Int)>(), rest = copy self
  rest.arrows.retain(arrow => seen.add((arrow.from, arrow.to)))
  rest
}

// ## What it loads

// Keeps adding whatever a loaded asset refers to, as if the `deleted` asset didn't exist.
pub fn Sketch.loaded(self, deleted: Int? = none) -> Set<Int> {
  var loaded = Set<Int>()
  for root in @roots {
    if root != deleted { loaded.add(root) }
  }

  loop {
    count = loaded.size
    for arrow in @arrows {
      if loaded.has(arrow.from) and arrow.to != deleted { loaded.add(arrow.to) }
    }

    if loaded.size == count { return loaded }
  }
}

pub fn Sketch.total(self, deleted: Int? = none) -> Int {
  @loaded(deleted).keys().sum(asset => @sizes[asset])
}

// For each asset, the others whose deletion would unload it.
pub fn Sketch.holders(self) -> List<Set<Int>> {
  var holders = List.filled(@sizes.size, Set<Int>())
  loaded = @loaded()
  for holder in loaded {
    for asset in loaded.difference(@loaded(deleted: holder)) {
      if asset != holder { holders[asset].add(holder) }
    }
  }

  holders
}

// The one of an asset's holders that's held by all of its others.
pub fn nearest(holders: [Set<Int>], asset: Int) -> Int? {
  all = holders[asset].keys()
  copy all.first_where(one => all.all(other => other == one or holders[one].has(other)))
}

// The arrows to an asset from those that would stay loaded without it.
pub fn Sketch.ways_in(self, asset: Int) -> List<Arrow> {
  staying = @loaded(deleted: asset)
  @arrows.filter(arrow => arrow.to == asset and staying.has(arrow.from))
}

// The fewest arrows that lead from a root to each loaded asset.
pub fn Sketch.distances(self) -> Map<Int, Int> {
  var distances = Map<Int, Int>()
  for root in @roots { distances[root] = 0 }
  for steps in 0..@sizes.size {
    for arrow in @arrows {
      if distances.get(arrow.from) == steps and not distances.has(arrow.to) {
        distances[arrow.to] = steps + 1
      }
    }
  }

  distances
}

// Tries every cut, and returns those that may be suggested with what each frees, best first.
pub fn Sketch.best_cuts(self, marked: [(Size, Size)]) -> List<(Arrow, Int)> {
  total = @total()
  var cuts = List<(Arrow, Int)>()
  for at, arrow in @arrows {
    freed_bytes = total - @without_arrow(at).total()
    if freed_bytes > 0 and not arrow.is_essential and not marked.has((arrow.from, arrow.to)) {
      cuts.push((arrow, freed_bytes))
    }
  }

  cuts.sorted_by(((_, freed_bytes)) => -freed_bytes)
}

// ## Planning

pub data Unloading { asset: Int, arrows: List<Arrow>, freed_bytes: Int, remaining_bytes: Int }
pub data Rules { marked: List<(Size, Size)>, keep: List<Size>, max_cuts: Int }

// Tries unloading every asset, and returns the steps that are allowed, in the order of the assets.
pub fn Sketch.allowed_steps(self, rules: Rules) -> List<Unloading> {
  (loaded, total) = (@loaded(), @total())
  var steps = List<Unloading>()
  for asset in 0..@sizes.size {
    arrows = @ways_in(asset)
    if @roots.has(asset) or arrows.size > rules.max_cuts { continue }
    if arrows.any(arrow => arrow.is_essential or rules.marked.has((arrow.from, arrow.to))) {
      continue
    }

    rest = @without_arrows(arrows)
    unloaded = loaded.difference(rest.loaded())
    remaining_bytes = rest.total()
    if remaining_bytes < total and not rules.keep.any(kept => unloaded.has(kept)) {
      steps.push(Unloading { asset, arrows, freed_bytes: total - remaining_bytes, remaining_bytes })
    }
  }

  steps
}

// Returns the steps and the outcome. `listed` has the assets in the order of the upload.
pub fn Sketch.plan(self, target: Int, rules: Rules, listed: [Size]) -> (List<Unloading>, Text) {
  var rest = copy self, steps = List<Unloading>()
  loop {
    if rest.total() <= target { return (steps, "reached") }
    if steps.size == 20 { return (steps, "step_limit") }

    ranked = rest.allowed_steps(rules).sorted_by(step => {
      (-step.freed_bytes, step.arrows.size, listed.find(step.asset) else panic("it's listed"))
    })

    best = ranked.first() else return (steps, "no_step_left")
    rest = rest.without_arrows(best.arrows)
    steps.push(best)
  }
}

test "large levels have long lines of holders, shared assets and many cuts" {
  sketches = List.filled_by(20, seed => large(seed))
  expect sketches.count(sketch => sketch.holders().any(holders => holders.size >= 8)) >= 5
  expect sketches.count(sketch => sketch.best_cuts([]).size > 20) >= 5
  expect sketches.count(sketch => sketch.best_cuts([]).size < sketch.loaded().size / 2) >= 5
}
