// A build's assets and the references among them, and what a level loads by following those.
// Assets and references are known by their positions.

part asset_graph_lemmas

pub type AssetBytes = Int where 0 <= it <= 1 << 40

// Loading `from` loads `to`.
pub data Reference { from: Size, to: Size, is_essential: Bool = false }

// No two of these references join the same pair of assets in the same direction.
pub spec fn has_no_repeats(references: [Reference]) -> Bool {
  every later in 0..references.size {
    every at in 0..later {
      references[at].from != references[later].from or references[at].to != references[later].to
    }
  }
}

// A reference's position and its target, kept together so that a walk reads less memory.
data Exit { at: Size, to: Size }

pub type AssetGraph {
  pub readonly sizes: List<AssetBytes>,
  pub readonly references: List<Reference>,
  outgoing: List<List<Exit>>,  // The references that each asset makes.
}
  claim @outgoing.size == @sizes.size
  claim every reference in @references {
    reference.from < @sizes.size and reference.to < @sizes.size
  }
  claim every at, reference in @references {
    @outgoing[reference.from].has(Exit { at, to: reference.to })
  }
  claim every asset, made in @outgoing {
    every exit in made { exit.leaves(asset, @references) }
  }

spec fn Exit.leaves(self, asset: Int, references: [Reference]) -> Bool {
  @at < references.size and references[@at].from == asset and references[@at].to == @to
}

pub fn AssetGraph.new(
  take sizes: List<AssetBytes>,
  take references: List<Reference>,
) -> AssetGraph {
  require references.all(reference => reference.from < sizes.size and reference.to < sizes.size)
  claim result.sizes == old sizes and result.references == old references

  var outgoing = List.filled(sizes.size, List<Exit>())
  for at, reference in references { outgoing[reference.from].push(Exit { at, to: reference.to }) }

  AssetGraph { sizes, references, outgoing }
}

pub fn AssetGraph.find_reference(self, from: Size, to: Size) -> Size? {
  require from < @sizes.size
  claim match result {
    some(at) => at < @references.size and @references[at].from == from and @references[at].to == to
    none => every reference in @references { reference.from != from or reference.to != to }
  }

  @outgoing[from].first_where(exit => exit.to == to)?.at
}

pub fn AssetGraph.repeats_a_pair(self) -> Bool {
  claim result != has_no_repeats(@references)

  // For the asset in hand, the position of its last reference to each of its targets.
  var last_to = List.filled(@sizes.size, Size(0))
  for asset, made in @outgoing {
    invariant every done in 0..asset { has_distinct_targets(@outgoing[done]) }

    for exit in made { last_to[exit.to] = exit.at }

    if made.any(exit => last_to[exit.to] != exit.at) { return true }
  }

  false
}

// ## What it means to be loaded
// A level starts from its `roots`, and follows every reference but those that are `cut`.

// A chain of `steps` references leads from a root to the asset.
pub spec fn AssetGraph.reaches(
  self,
  roots: [Size],
  cut: Set<Size>,
  asset: Int,
  steps: Int,
) -> Bool {
  if steps <= 0 {
    return any root in roots { root == asset }
  }

  any at, reference in @references {
    reference.to == asset and not cut.has(at) and @reaches(roots, cut, reference.from, steps - 1)
  }
}

pub spec data Chain { length: Int }

pub spec fn AssetGraph.loads(self, roots: [Size], cut: Set<Size>, asset: Int) -> Bool {
  any chain: Chain { @reaches(roots, cut, asset, chain.length) }
}

// Each asset of the build is a term of this sum once, so it can't be counted twice.
pub spec fn AssetGraph.total(self, roots: [Size], cut: Set<Size>) -> Int {
  range_list(0, @sizes.size).sum(asset => if @loads(roots, cut, asset) { @sizes[asset] } else { 0 })
}

// ## Finding it

// Returns whether each asset is loaded.
pub fn AssetGraph.loaded(self, roots: [Size], cut: Set<Size>) -> List<Bool> {
  require roots.all(root => root < @sizes.size)
  claim result.size == @sizes.size
  claim every asset in 0..@sizes.size { result[asset] == @loads(roots, cut, asset) }

  var is_loaded = List.filled(@sizes.size, false), found = List<Size>(), followed = 0
  for root in roots {
    // A root is loaded by a chain of no references.
    invariant @is_sound(roots, cut, is_loaded, found)

    visit(root, edit is_loaded, edit found)
  }

  while followed < found.size {
    // Nothing is marked unless it's loaded, and `found[followed..]` is all that's left to follow.
    invariant 0 <= followed <= found.size and @is_sound(roots, cut, is_loaded, found)
    invariant every done in 0..followed { @is_followed(found[done], cut, is_loaded) }

    // So when nothing is left, the marks cover every chain from its start.
    invariant every root in roots { is_loaded[root] }

    asset = found[followed]
    for count, exit in @outgoing[asset] {
      // A target is only marked through a reference from a loaded asset.
      invariant @is_sound(roots, cut, is_loaded, found)
      invariant every done in 0..followed { @is_followed(found[done], cut, is_loaded) }
      invariant every done in @outgoing[asset][..count] { cut.has(done.at) or is_loaded[done.to] }

      if is_loaded[exit.to] or cut.has(exit.at) { continue }
      proof loads_target(self, roots, cut, exit.at)
      visit(exit.to, edit is_loaded, edit found)
    }

    followed += 1
  }

  // No reference leads out of the marked assets now, so no chain does.
  prove every chain: Chain {
    every asset in 0..@sizes.size {
      if @reaches(roots, cut, asset, chain.length) { is_loaded[asset] }
    }
  } by {
    stays_inside(self, roots, cut, is_loaded, chain.length)
  }

  is_loaded
}

fn visit(asset: Size, edit is_loaded: List<Bool>, edit found: List<Size>) {
  is_loaded[asset] = true
  found.push(asset)
}

pub fn AssetGraph.total_bytes(self, roots: [Size], cut: Set<Size>) -> Int {
  require roots.all(root => root < @sizes.size)
  claim result == @total(roots, cut)

  is_loaded = @loaded(roots, cut)
  var total = 0
  for asset, bytes in @sizes {
    if is_loaded[asset] { total += bytes }
  }

  total
}

// Whatever is cut, a level doesn't grow, and it never weighs more than the whole build.
pub proof fn total_is_bounded(assets: AssetGraph, roots: [Size], cut: Set<Size>) {
  claim 0 <= assets.total(roots, cut) <= assets.total(roots, Set()) <= assets.sizes.sum()

  prove every chain: Chain {
    every asset: Int {
      if assets.reaches(roots, cut, asset, chain.length) {
        assets.reaches(roots, Set(), asset, chain.length)
      }
    }
  } by {
    cutting_loads_no_more(assets, roots, cut, chain.length)
  }
}
