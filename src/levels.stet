// How much each level of a build loads.
import json { Json }
import sql { Row }
import server/db { Tx }
import server/http { SignedIn }
import server/verbs { Verbs }
import ./access
import ./builds { WhichBuild }

pub fn add_routes(edit router: http.Router<Text>) {
  router.query("GET /levels", list_levels)
  router.query("GET /levels/:name*", show_level)
}

data LevelTotal is Json, Row { name: Text, total_bytes: Int }
data LevelList is Json { build: Int, items: List<LevelTotal> }

fn list_levels(_: SignedIn<Text>, edit tx: Tx, which: WhichBuild) -> LevelList {
  build = which.find(edit tx)
  items =
    tx.all<LevelTotal>("select name, total_bytes from {access.levels_of(build)} order by name")
  LevelList { build, items }
}

fn show_level(
  _: SignedIn<Text>,
  edit tx: Tx,
  name: http.WithSlashes,
  which: WhichBuild,
) -> LevelTotal {
  build = which.find(edit tx)
  tx.one<LevelTotal>(
    "select name, total_bytes from {access.levels_of(build)} where name = {name.text}"
  ) else fail builds.no_such_level()
}
