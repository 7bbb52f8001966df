import keys
import server/scenarios { Reply }
import ./studio { game, with_build }

with scenarios, Keys, keys.KeyChecks = studio.secrets()

fn listed(reply: Reply) -> List<(Text, Int, Text?)> {
  items = json.decode<AssetList>(reply.body).items
  items.map(asset => (asset.path, asset.held_bytes, asset.held_only_through))
}

test "a level's assets are listed once each, with what holds them" {
  with_build(game("1"), (ann, _) => {
    expect listed(ann.get("/levels/cellar/assets")) == [
      ("room", 57_830, none),
      ("painting", 57_120, "room"),
      ("forest", 57_100, "painting"),
      ("bark", 50_000, "forest"),
      ("pine", 4000, "forest"),
      ("oak", 3000, "forest"),
      ("stone", 500, "room"),
      ("wall", 200, "room"),
    ]

    last_page = ann.get("/levels/meadow/assets?offset=4&limit=2")
    expect last_page.int_at("count") == 5 and listed(last_page) == [("stone", 500, "forest")]
    expect listed(ann.get("/levels/meadow/assets?limit=1")) == [("forest", 57_600, none)]
    expect listed(ann.get("/levels/meadow/assets?offset=99")).is_empty()
  })
}

test "what's held only through an asset leaves out what it shares" {
  with_build(game("1"), (ann, _) => {
    held = listed(ann.get("/levels/cellar/assets?only_through=painting"))
    expect held.map(asset => asset.0) == ["forest", "bark", "pine", "oak"]
    expect listed(ann.get("/levels/cellar/assets?only_through=oak")).is_empty()
    expect listed(ann.get("/levels/meadow/assets?only_through=painting")).is_empty()
    expect ann.get("/levels/cellar/assets?only_through=fir").status() == 404
  })
}

test "an asset is explained by the shortest chain to it" {
  with_build(game("1"), (ann, _) => {
    expect ann.get("/levels/cellar/why?asset=stone").json_at("chain") == `["room","wall","stone"]`
    expect ann.get("/levels/cellar/why?asset=room").json_at("chain") == `["room"]`
    expect ann.get("/levels/cellar/why?asset=bark").text_at("asset.held_only_through") == "forest"
    expect ann.get("/levels/meadow/why?asset=wall").status() == 404
    expect ann.get("/levels/attic/why?asset=wall").status() == 404
  })
}
