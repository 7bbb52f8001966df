const two_assets: Str = `{"path": "room", "bytes": 1}, {"path": "tree", "bytes": 10}`
const one_level: Str = `{"name": "cellar", "roots": ["room"]}`

fn resolved(references: Str = "", assets: Str = two_assets, levels: Str = one_level) -> Build {
  json.decode<Manifest>("""
    \{"label": "1", "assets": [{assets}], "references": [{references}], "levels": [{levels}]}
    """)
    .resolve()
}

fn bad_field(references: Str = "", assets: Str = two_assets, levels: Str = one_level) -> Text? {
  _ = resolved(references, assets, levels) catch error.Error(e) { return copy error.field_of(e) }
  none
}

test "repeated mentions make one reference, which is essential if any of them is" {
  plain = `{"from": "room", "to": "tree"}`
  marked = `{"from": "room", "to": "tree", "essential": true, "deferred": true}`
  build = resolved(each("{plain}, {marked}", "{marked}, {plain}"))
  expect build.assets.references == [Reference { from: 0, to: 1, is_essential: true }]
  expect build.levels[0].total_bytes == 11
}

test "what's loaded later isn't in the total" {
  expect resolved(`{"from": "room", "to": "tree", "deferred": true}`).levels[0].total_bytes == 1
}

test "a build or a level may be empty" {
  expect resolved(assets: "", levels: "").levels.is_empty()
  expect resolved(levels: `{"name": "void", "roots": []}`).levels[0].total_bytes == 0
}

test "a repeated or unknown name is refused, with its place" {
  expect bad_field(assets: "{two_assets}, {two_assets}") == "assets[2].path"
  expect bad_field(levels: "{one_level}, {one_level}") == "levels[1].name"
  expect bad_field(`{"from": "Room", "to": "tree"}`) == "references[0].from"
  expect bad_field(`{"from": "room", "to": "bush", "deferred": true}`) == "references[0].to"
  expect bad_field(levels: `{"name": "a", "roots": ["room", "bush"]}`) == "levels[0].roots[1]"
}

test "a size that's out of range is refused" {
  bytes = each(-1, (1 << 40) + 1)
  asset = json.object().put("path", "room").put("bytes", bytes).finish()
  expect resolved(assets: asset) fails json.Error { path: "assets[0].bytes", .. }
}

test "a build's paths have a limit in all" {
  assets =
    List.filled_by(67_109, at => ListedAsset { path: at.zero_pad(9) + "x".repeat(991), bytes: 1 })
  var manifest = Manifest { label: "1", assets, references: [], levels: [] }
  expect manifest.resolve() fails error.Error { status: 400, .. }

  _ = manifest.assets.pop()
  expect manifest.resolve().paths.size == 67_108
}

test "a level that no URL could name is refused" {
  level = one_level.replace("cellar", each("", ".", "..", "../up", `a\tb`))
  expect resolved(levels: level) fails json.Error { path: "levels[0].name", .. }
}
