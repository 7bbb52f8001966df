// The routes that tell artists what to cut or load later.
import error
import json { Json }
import server/db { Tx }
import server/http { SignedIn }
import server/verbs { Verbs }
import ./access { User }
import ./budgets
import ./builds { WhichBuild }
import ./cuts { Preview, Suggestions }
import ./essentials
import ./inspection { inspect, inspect_with }
import ./names { AssetPath, Link }
import ./planning { Goal, Plan }
import ./standing { BudgetBytes }

pub fn add_routes(edit router: http.Router<User>) {
  router.with(inspection.options, group => {
    group.read("GET /levels/:name*/cuts", suggest_cuts)
    group.with(http.Options { max_body: 4 << 20 }, large => {
      large.read("POST /levels/:name*/preview", preview_cuts)
    })

    group.with(http.Options { max_body: 8 << 20 }, large => {
      large.with_errors(name_the_asset, named => named.read("POST /levels/:name*/plan", plan_cuts))
    })
  })
}

// Each suggestion costs a walk of the level.
type SuggestionCount = Int where 1 <= it <= 100
data HowMany is http.Query { limit: SuggestionCount = 20 }

fn suggest_cuts(
  _: SignedIn<User>,
  request: http.Request,
  name: http.WithSlashes,
  which: WhichBuild,
  wanted: HowMany,
) -> Suggestions {
  inspect_with(request, name.text, which, essentials.marks, (level, marks) => {
    cuts.suggest(level, marks, wanted.limit)
  })
}

type ChosenCuts = List<Link> where it.size <= 1000
data CutsToPreview is Json { cuts: ChosenCuts }

fn preview_cuts(
  _: SignedIn<User>,
  request: http.Request,
  name: http.WithSlashes,
  which: WhichBuild,
  wanted: CutsToPreview,
) -> Preview {
  inspect(request, name.text, which, level => cuts.preview(level, wanted.cuts))
}

type KeptAssets = List<AssetPath> where it.size <= 1000
type CutsPerStep = Int where 1 <= it <= 10

data WantedPlan is Json {
  target_bytes: BudgetBytes? = none,
  cuts: ChosenCuts = [],
  keep: KeptAssets = [],
  max_cuts: CutsPerStep = 3,
}

fn WantedPlan.target(self, edit tx: Tx, name: Str, which: WhichBuild) -> Int {
  if @target_bytes is some(bytes) { return bytes }
  if budgets.standing_of(edit tx, name, which).allowed_bytes() is some(bytes) { return bytes }
  fail error.with_field(error.bad_request("is needed if the level has no budget"), "target_bytes")
}

fn plan_cuts(
  _: SignedIn<User>,
  request: http.Request,
  name: http.WithSlashes,
  which: WhichBuild,
  wanted: WantedPlan,
) -> Plan {
  inspect_with(
    request,
    name.text,
    which,
    tx => (wanted.target(edit tx, name.text, which), essentials.marks(edit tx)),
    (level, (target_bytes, marks)) => {
      goal = Goal { target_bytes, cuts: wanted.cuts, keep: wanted.keep, max_cuts: wanted.max_cuts }
      planning.plan(level, marks, goal)
    },
  )
}

data AssetRefusal is Json { error: Text, field: Text?, asset: Text }

// The usual reply to a failure can't show a path. Any other failure is left to it.
fn name_the_asset(_: http.Request, e: error.Error) -> http.Response {
  some((sentence, [("asset", asset)])) = e.sentence() else fail e
  refusal = AssetRefusal {
    error: sentence.replace("\{asset}", asset),
    field: error.field_of(e),
    asset,
  }

  http.json(e.status, json.encode(refusal))
}
