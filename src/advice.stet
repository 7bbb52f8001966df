// The routes that tell artists what to cut or load later.
import json { Json }
import server/http { SignedIn }
import server/verbs { Verbs }
import ./access { User }
import ./builds { WhichBuild }
import ./cuts { Preview, Suggestions }
import ./essentials
import ./inspection { inspect, inspect_with }
import ./names { Link }

pub fn add_routes(edit router: http.Router<User>) {
  router.with(inspection.options, group => {
    group.read("GET /levels/:name*/cuts", suggest_cuts)
    group.with(http.Options { max_body: 4 << 20 }, large => {
      large.read("POST /levels/:name*/preview", preview_cuts)
    })
  })
}

// Each suggestion costs a walk of the level.
type SuggestionCount = Int where 1 <= it <= 100
data HowMany is http.Query { limit: SuggestionCount = 20 }

fn suggest_cuts(
  _: SignedIn<User>,
  request: http.Request,
  name: http.WithSlashes,
  which: WhichBuild,
  wanted: HowMany,
) -> Suggestions {
  inspect_with(request, name.text, which, essentials.marks, (level, marks) => {
    cuts.suggest(level, marks, wanted.limit)
  })
}

type PlannedCuts = List<Link> where it.size <= 1000
data Plan is Json { cuts: PlannedCuts }

fn preview_cuts(
  _: SignedIn<User>,
  request: http.Request,
  name: http.WithSlashes,
  which: WhichBuild,
  plan: Plan,
) -> Preview {
  inspect(request, name.text, which, level => cuts.preview(level, plan.cuts))
}
