// Drawn builds go through upload, storage and the routes, and each answer is compared with the
// model's. The uploads and the replies have their own types here, written from README.md.
import json { Json }
import keys
import random { Rng }
import server/scenarios { Reply, TestClient }
import ./asset_graph { AssetBytes }
import ./model { Arrow, Rules, Sketch }
import ./requests { mark }
import ./studio { hire, with_server }

with scenarios, Keys, keys.KeyChecks = studio.secrets()

// ## Drawing a build

data Mention { arrow: Arrow, is_deferred: Bool }

// The model knows an asset by a number that's the same in every build, wherever it's listed.
data Upload {
  sizes: List<AssetBytes>,
  listed: List<Size>,
  mentions: List<Mention>,
  levels: List<List<Size>>,
}

fn path(asset: Int) -> Text { "art/{asset}" }
fn level_name(level: Int) -> Text { "level{level}" }

// A version of the game in which each arrow is mentioned up to three times, in any way.
fn draw_upload(game: Sketch, edit rng: Rng) -> Upload {
  var listed = List.filled_by(game.sizes.size, asset => Size(asset)), sizes = game.sizes
  rng.shuffle(edit listed)
  rng.shuffle(edit sizes)

  var mentions = List<Mention>()
  for arrow in game.arrows {
    for _ in 0..if rng.chance(0.7) { 1 } else { rng.between(2, 3) } {
      is_essential = rng.chance(0.15)
      mentions.push(Mention {
        arrow: Arrow { ..arrow, is_essential },
        is_deferred: rng.chance(0.08),
      })
    }
  }

  rng.shuffle(edit mentions)

  // The second level has two roots, and names one of them twice.
  two = rng.sample(listed, 2)
  Upload { sizes, listed, mentions, levels: [game.roots, two + [two[0]]] }
}

data SentAsset { path: Text, bytes: Int }
data SentReference { from: Text, to: Text, essential: Bool, deferred: Bool }
data SentLevel { name: Text, roots: List<Text> }

data SentBuild is Json {
  label: Text,
  assets: List<SentAsset>,
  references: List<SentReference>,
  levels: List<SentLevel>,
}

fn Upload.body(self, label: Str) -> Text {
  json.encode(SentBuild {
    label,
    assets: @listed.map(asset => SentAsset { path: path(asset), bytes: @sizes[asset] }),
    references: @mentions.map(mention => SentReference {
      from: path(mention.arrow.from),
      to: path(mention.arrow.to),
      essential: mention.arrow.is_essential,
      deferred: mention.is_deferred,
    }),
    levels: List.filled_by(@levels.size, level => {
      SentLevel { name: level_name(level), roots: @levels[level].map(root => path(root)) }
    }),
  })
}

// All mentions of a pair are one arrow, which is essential if any is, and deferred only if all are.
fn Upload.sketch(self, level: Int) -> Sketch {
  var arrows = List<Arrow>()
  for first in @mentions {
    same = @mentions.filter(
      other => other.arrow.from == first.arrow.from and other.arrow.to == first.arrow.to
    )
    if same.all(mention => mention.is_deferred) { continue }
    is_essential = same.any(mention => mention.arrow.is_essential)
    arrows.push_unique(Arrow { ..first.arrow, is_essential })
  }

  Sketch { sizes: @sizes, arrows, roots: @levels[level] }
}

// ## Asking about one of its levels

// `which` is the query that picks the build.
data Asker { client: TestClient, level: Text, build: Int, which: Text }

fn Asker.answer(self, take reply: Reply) -> Reply {
  expect reply.status() == 200 and reply.int_at("build") == @build
  reply
}

fn Asker.url(self, page: Str, query: Str = "") -> Text { "/levels/{@level}{page}?{@which}&{query}" }

fn Asker.get(self, page: Str, query: Str = "") -> Reply { @answer(@client.get(@url(page, query))) }

data ShownCut is Json { from: Text, to: Text, freed_bytes: Int }

fn Asker.check_cuts(self, sketch: Sketch, marked: [(Size, Size)]) {
  expected = sketch.best_cuts(marked).map(((arrow, freed_bytes)) => {
    ShownCut { from: path(arrow.from), to: path(arrow.to), freed_bytes }
  })

  for (query, limit) in [("", 20), ("limit=100", 100)] {
    reply = @get("/cuts", query)
    expect reply.int_at("total_bytes") == sketch.total()
    expect json.decode<List<ShownCut>>(reply.json_at("items")) == expected.first_items(limit)
  }
}

data SentLink { from: Text, to: Text }
data SentPreview is Json { cuts: List<SentLink> }

fn link(arrow: Arrow) -> SentLink { SentLink { from: path(arrow.from), to: path(arrow.to) } }

fn Asker.preview(self, cut: [Arrow]) -> Reply {
  @client.post(@url("/preview"), json.encode(SentPreview { cuts: cut.map(link) }))
}

fn Asker.check_preview(self, sketch: Sketch, cut: [Arrow]) {
  rest = sketch.without_arrows(cut)
  reply = @answer(@preview(cut))
  expect reply.int_at("total_bytes") == sketch.total()
  expect reply.int_at("remaining_bytes") == rest.total()
  expect reply.int_at("freed_bytes") == sketch.total() - rest.total()
}

data SentGoal is Json { target_bytes: Int, cuts: List<SentLink>, keep: List<Text>, max_cuts: Int }
data ShownStep is Json { asset: Text, cuts: List<SentLink>, freed_bytes: Int, remaining_bytes: Int }

fn Asker.check_plan(
  self,
  sketch: Sketch,
  listed: [Size],
  own: [Arrow],
  target_bytes: Int,
  rules: Rules,
) {
  keep = rules.keep.map(asset => path(asset))
  goal = SentGoal { target_bytes, cuts: own.map(link), keep, max_cuts: rules.max_cuts }
  reply = @client.post(@url("/plan"), json.encode(goal))

  start = sketch.without_arrows(own)
  unloaded = sketch.loaded().difference(start.loaded())
  if rules.keep.first_where(asset => unloaded.has(asset)) is some(lost) {
    expect reply.status() == 400 and reply.text_at("asset") == path(lost)
    return
  }

  (steps, outcome) = start.plan(target_bytes, rules, listed)
  expect @answer(reply).text_at("outcome") == outcome
  expect reply.int_at("total_bytes") == sketch.total()
    and reply.int_at("start_bytes") == start.total()
  expect reply.int_at("remaining_bytes") == start.total() - steps.sum(step => step.freed_bytes)
  expect json.decode<List<ShownStep>>(reply.json_at("steps")) == steps.map(step => ShownStep {
    asset: path(step.asset),
    cuts: step.arrows.map(link),
    freed_bytes: step.freed_bytes,
    remaining_bytes: step.remaining_bytes,
  })
}

data ShownAsset is Json { path: Text, bytes: Int, held_bytes: Int, held_only_through: Text? }

fn shown_asset(sketch: Sketch, holders: [Set<Int>], asset: Int) -> ShownAsset {
  ShownAsset {
    path: path(asset),
    bytes: sketch.sizes[asset],
    held_bytes: sketch.total() - sketch.total(deleted: asset),
    held_only_through: model.nearest(holders, asset).map(holder => path(holder)),
  }
}

fn Asker.check_assets(self, sketch: Sketch, listed: [Size], holder: Size) {
  (loaded, holders) = (sketch.loaded(), sketch.holders())
  all = listed.filter(asset => loaded.has(asset))
  held = all.filter(asset => holders[asset].has(holder))
  for (query, assets) in [("", all), ("only_through={path(holder)}", held)] {
    expected = assets.map(asset => shown_asset(sketch, holders, asset))
    reply = @get("/assets", query)
    expect reply.int_at("count") == assets.size
    expect json.decode<List<ShownAsset>>(reply.json_at("items"))
      == expected.sorted_by(asset => -asset.held_bytes)
  }
}

fn Asker.check_why(self, sketch: Sketch, asset: Size) {
  reply = @client.get(@url("/why", "asset={path(asset)}"))
  distance = sketch.distances().get(asset) else {
    expect reply.status() == 404
    return
  }

  shown = json.decode<ShownAsset>(@answer(reply).json_at("asset"))
  expect shown == shown_asset(sketch, sketch.holders(), asset)
  chain = json.decode<List<Text>>(reply.json_at("chain"))
  expect chain.size == distance + 1 and chain[distance] == path(asset)
  expect sketch.roots.any(root => path(root) == chain[0])
  for at in 0..distance {
    expect sketch.arrows.any(
      arrow => path(arrow.from) == chain[at] and path(arrow.to) == chain[at + 1]
    )
  }
}

fn Asker.check_level(self, upload: Upload, level: Int, marked: [(Size, Size)], edit rng: Rng) {
  sketch = upload.sketch(level)
  expect @get("").int_at("total_bytes") == sketch.total()
  listed = @answer(@client.get("/levels?{@which}"))
  expect listed.int_at("items.size") == upload.levels.size
  expect listed.text_at("items.{level}.name") == @level
  expect listed.int_at("items.{level}.total_bytes") == sketch.total()

  @check_cuts(sketch, marked)
  @check_preview(sketch, rng.sample(sketch.arrows, rng.between(1, 10)))
  @check_assets(
    sketch,
    upload.listed,
    rng.choice(sketch.loaded().keys()) else panic("it has a root"),
  )
  for asset in rng.sample(upload.listed, 2) { @check_why(sketch, asset) }

  target_bytes = if rng.chance(0.6) { 0 } else { rng.between(0, min(sketch.total(), 1 << 40)) }
  @check_plan(sketch, upload.listed, rng.sample(sketch.arrows, rng.below(3)), target_bytes, Rules {
    marked: copy marked,
    keep: rng.sample(upload.listed, rng.below(6)),
    max_cuts: rng.between(1, 4),
  })

  // A reference that's deferred in every mention can't be previewed.
  if upload.mentions.first_where(mention => not has_pair(sketch, mention.arrow)) is some(deferred) {
    expect @preview([deferred.arrow]).status() == 404
  }
}

fn has_pair(sketch: Sketch, pair: Arrow) -> Bool {
  sketch.arrows.any(arrow => arrow.from == pair.from and arrow.to == pair.to)
}

test "every answer about an older build and the latest is the model's" (seed: Int) {
  set_time_limit(5m)
  var rng = random.new(seed)
  game = model.large(seed).without_repeats()
  uploads = [draw_upload(game, edit rng), draw_upload(game, edit rng)]
  with_server(() => {
    (machine, ann) = (hire("machine", :builder), hire("ann", :artist))
    ids = [0, 1].map(at => machine.post("/builds", uploads[at].body("{at}")).int_at("id"))

    // A mark needs its reference in the build that's named, and then holds in both.
    var marked = List<(Size, Size)>()
    for arrow in rng.sample(game.arrows, 6) {
      at = rng.below(2)
      is_kept = has_pair(uploads[at].sketch(0), arrow)
      expect mark(ann, path(arrow.from), path(arrow.to), ids[at]).status()
        == if is_kept { 201 } else { 404 }
      if is_kept { marked.push((arrow.from, arrow.to)) }
    }

    for at, which in ["build={ids[0]}", ""] {
      for level in 0..uploads[at].levels.size {
        asker = Asker { client: ann, level: level_name(level), build: ids[at], which }
        asker.check_level(uploads[at], level, marked, edit rng)
      }
    }
  })
}
