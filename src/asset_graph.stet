// A build's assets and the references among them, and what a level loads by following those.
// Assets and references are known by their positions.

part asset_graph_lemmas

pub type AssetBytes = Int where 0 <= it <= 1 << 40

// Loading `from` loads `to`.
pub data Reference { from: Size, to: Size, is_essential: Bool = false }

pub type AssetGraph {
  pub readonly sizes: List<AssetBytes>,
  pub readonly references: List<Reference>,
  outgoing: List<List<Size>>,  // The references that each asset makes.
}
  claim @outgoing.size == @sizes.size
  claim every reference in @references {
    reference.from < @sizes.size and reference.to < @sizes.size
  }
  claim every at, reference in @references { @outgoing[reference.from].has(at) }
  claim every asset, made in @outgoing {
    every at in made { at < @references.size and @references[at].from == asset }
  }

pub fn AssetGraph.new(
  take sizes: List<AssetBytes>,
  take references: List<Reference>,
) -> AssetGraph {
  require references.all(reference => reference.from < sizes.size and reference.to < sizes.size)
  claim result.sizes == old sizes and result.references == old references

  var outgoing = List.filled(sizes.size, List<Size>())
  for at, reference in references {
    invariant outgoing.size == sizes.size
    invariant every done in 0..at { outgoing[references[done].from].has(done) }
    invariant every asset, made in outgoing {
      every done in made { done < at and references[done].from == asset }
    }

    outgoing[reference.from].push(at)
  }

  AssetGraph { sizes, references, outgoing }
}

pub fn AssetGraph.find_reference(self, from: Size, to: Size) -> Size? {
  @outgoing[from].first_where(at => @references[at].to == to)
}

// ## What it means to be loaded
// A level starts from its `roots`, and follows every reference but those that are `cut`.

// A chain of `steps` references leads from a root to the asset.
pub spec fn AssetGraph.reaches(
  self,
  roots: [Size],
  cut: Set<Size>,
  asset: Int,
  steps: Int,
) -> Bool {
  if steps <= 0 {
    return any root in roots { root == asset }
  }

  any at, reference in @references {
    reference.to == asset and not cut.has(at) and @reaches(roots, cut, reference.from, steps - 1)
  }
}

pub spec data Chain { length: Int }

pub spec fn AssetGraph.loads(self, roots: [Size], cut: Set<Size>, asset: Int) -> Bool {
  any chain: Chain { @reaches(roots, cut, asset, chain.length) }
}

// Each asset of the build is a term of this sum once, so it can't be counted twice.
pub spec fn AssetGraph.total(self, roots: [Size], cut: Set<Size>) -> Int {
  range_list(0, @sizes.size).sum(asset => if @loads(roots, cut, asset) { @sizes[asset] } else { 0 })
}

// ## Finding it

// Returns whether each asset is loaded.
pub fn AssetGraph.loaded(self, roots: [Size], cut: Set<Size>) -> List<Bool> {
  require roots.all(root => root < @sizes.size)
  claim result.size == @sizes.size
  claim every asset in 0..@sizes.size { result[asset] == @loads(roots, cut, asset) }

  var is_loaded = List.filled(@sizes.size, false), pending = copy roots
  prove every root in roots { @loads(roots, cut, root) } by { loads_root(self, roots, cut, root) }
  while pending.pop() is some(asset) {
    invariant is_loaded.size == @sizes.size
    invariant every next in pending { next < @sizes.size and @loads(roots, cut, next) }
    invariant every done in 0..@sizes.size {
      if is_loaded[done] { @loads(roots, cut, done) }
    }

    invariant every root in roots { is_loaded[root] or pending.has(root) }
    invariant every at, reference in @references {
      if is_loaded[reference.from] and not cut.has(at) {
        is_loaded[reference.to] or pending.has(reference.to)
      }
    }

    if is_loaded[asset] { continue }
    is_loaded[asset] = true
    @push_targets(roots, cut, asset, edit pending)
  }

  prove every chain: Chain {
    every asset in 0..@sizes.size {
      if @reaches(roots, cut, asset, chain.length) { is_loaded[asset] }
    }
  } by {
    stays_inside(self, roots, cut, is_loaded, chain.length)
  }

  is_loaded
}

// Adds what a loaded asset refers to. Only the claims need `roots`.
fn AssetGraph.push_targets(
  self,
  roots: [Size],
  cut: Set<Size>,
  asset: Size,
  edit pending: List<Size>,
) {
  proved require asset < @sizes.size and @loads(roots, cut, asset)
  proved require every next in pending { next < @sizes.size and @loads(roots, cut, next) }
  claim every next in pending { next < @sizes.size and @loads(roots, cut, next) }
  claim every next in old pending { pending.has(next) }
  claim every at, reference in @references {
    if reference.from == asset and not cut.has(at) { pending.has(reference.to) }
  }

  for count, at in @outgoing[asset] {
    invariant every next in pending { next < @sizes.size and @loads(roots, cut, next) }
    invariant every next in old pending { pending.has(next) }
    invariant every done in @outgoing[asset][..count] {
      cut.has(done) or pending.has(@references[done].to)
    }

    if cut.has(at) { continue }
    proof loads_target(self, roots, cut, at)
    pending.push(@references[at].to)
  }
}

pub fn AssetGraph.total_bytes(self, roots: [Size], cut: Set<Size>) -> Int {
  require roots.all(root => root < @sizes.size)
  claim result == @total(roots, cut)

  is_loaded = @loaded(roots, cut)
  var total = 0
  for asset, bytes in @sizes {
    invariant total
      == range_list(0, asset).sum(done => if @loads(roots, cut, done) { @sizes[done] } else { 0 })

    if is_loaded[asset] { total += bytes }
  }

  total
}

// Whatever is cut, a level doesn't grow, and it never weighs more than the whole build.
pub proof fn total_is_bounded(assets: AssetGraph, roots: [Size], cut: Set<Size>) {
  claim 0 <= assets.total(roots, cut) <= assets.total(roots, Set()) <= assets.sizes.sum()

  prove every chain: Chain {
    every asset: Int {
      if assets.reaches(roots, cut, asset, chain.length) {
        assets.reaches(roots, Set(), asset, chain.length)
      }
    }
  } by {
    cutting_loads_no_more(assets, roots, cut, chain.length)
  }
}
