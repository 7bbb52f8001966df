# What Keeps It Loaded

A virtual reality headset has little memory, and one stray reference can drag a whole forest into an indoor level. This HTTP service finds such references, and shows how much memory cutting each would really free. It keeps its data in Postgres.

The build machine uploads the game's assets, their sizes and the references among them. Artists then ask what a level loads, and what's most worth cutting or loading later. Leads give each level a budget, and approve exceptions to it.

## A first look
You need Stet, curl, and Postgres 14 or later. This builds the server and runs it at http://127.0.0.1:8080, on a development database:

```sh
ADMIN_TOKEN=only-for-trying-it-out stet run
```

Run the other examples on this page in order, in a second shell in this folder. They start from an empty database, and a line that begins with `#` shows an answer. First, the admin adds a build machine, an artist and a lead:

    ADMIN_TOKEN=only-for-trying-it-out
    api() { token=$1 route=$2; shift 2; curl -s -w '\n' "127.0.0.1:8080$route" -H "Authorization: Bearer $token" "$@"; }
    hire() { api "$ADMIN_TOKEN" /accounts --json "{\"name\": \"$1\", \"role\": \"$2\"}" | cut -d'"' -f6; }
    MACHINE=$(hire machine builder) ANN=$(hire ann artist) LEA=$(hire lea lead)

In [sample-build.json](sample-build.json), a painting in the cellar drags in a forest. The machine uploads that build, and the artist asks for the best reference to cut:

    api $MACHINE /builds --json @sample-build.json
    # {"id":1,"label":"example","uploaded_at":"…","asset_count":8,"reference_count":9}
    api $ANN '/levels/cellar/cuts?limit=1'
    # {"build":1,"total_bytes":57830,"items":[{"from":"room","to":"painting","freed_bytes":57120}]}

A preview measures several cuts together. Alone, these two free 3,000 and 4,000 bytes. Together, they also free the bark that the trees share:

    api $ANN /levels/cellar/preview --json '{"cuts": [{"from": "forest", "to": "oak"}, {"from": "forest", "to": "pine"}]}'
    # {"build":1,"total_bytes":57830,"freed_bytes":57000,"remaining_bytes":830}

The lead gives the cellar a budget. The artist asks for an exception to it, and once the lead has approved that, the cellar passes:

    api $LEA /levels/cellar/budget -X PUT --json '{"bytes": 50000}'
    api $ANN /exceptions --json '{"level": "cellar", "extra_bytes": 8000, "reason": "Until the demo"}'
    # {"id":1,"level":"cellar",…,"status":"pending",…}
    api $LEA /exceptions/1/approve -X POST
    # {"id":1,"level":"cellar",…,"status":"approved",…}
    api $MACHINE /levels/cellar
    # {"build":1,"name":"cellar","total_bytes":57830,"budget_bytes":50000,"exception_bytes":8000,"over_bytes":0,"verdict":"within_exceptions"}

## A build
An upload is a whole picture of the game, with a `label` that no other build has.
- Each of its `assets` has a `path`, and its size in memory as `bytes`.
- Each of its `references` goes `from` one path `to` another. With `"essential": true` it's never suggested. With `"deferred": true` the game loads it later, so it isn't followed. Loading a reference later thus frees the same bytes as cutting it.
- Each of its `levels` has a `name`, and the `roots` that it starts from.

An upload is refused whole if it repeats an asset or a level, or names an asset that it doesn't list. All of one asset's mentions of another are one reference, which is essential if any of them is, and deferred only if all are.

A build may have 250,000 assets, a million references and 500 levels, in 192 MiB of JSON. A path or a level's name may have 1,000 bytes, and the assets' paths 64 MiB in all. A size, a budget or an exception is at most 1 TiB.

## A plan
Suggestions overlap, and miss what two references hold between them. A plan is one list of work that adds up. This one has to keep the oak and its bark:

    api $ANN /levels/cellar/plan --json '{"target_bytes": 53500, "keep": ["oak", "bark"]}'
    # {"build":1,"total_bytes":57830,"target_bytes":53500,"start_bytes":57830,"steps":[
    #   {"asset":"pine","cuts":[{"from":"forest","to":"pine"}],"freed_bytes":4000,"remaining_bytes":53830},
    #   {"asset":"stone","cuts":[{"from":"forest","to":"stone"},{"from":"wall","to":"stone"}],"freed_bytes":500,"remaining_bytes":53330}
    # ],"remaining_bytes":53330,"outcome":"reached"}

The body may have 8 MiB, and each field is optional.
- `target_bytes`, from 0 to 1 TiB, is the total to get down to. Without it, that's the level's budget plus the exceptions that still stand, and a level with no budget gets 400.
- `cuts` has up to 1,000 references that you've decided to cut, as in a preview. `start_bytes` is the total without them.
- `keep` has up to 1,000 paths of assets that must stay loaded. One that the build lacks gets 404, and one that the level doesn't load changes nothing. One that your own `cuts` unload gets 400, with its path as `asset`.
- `max_cuts`, from 1 to 10 and 3 by default, is the most references that one step may cut.

A step unloads one asset, with all that's held only through it, by cutting the references to it from the assets that would stay. It's allowed if the asset isn't a root, it has at most `max_cuts` references, none is essential or marked, it unloads nothing that's kept, and it frees something. Each step is the allowed one that frees the most after those before it, so the plan may not be the shortest. A tie goes to fewer references, and then to the asset that's first in the upload.

The `outcome` is `reached` if the total is at or under the target, or else `step_limit` if there are 20 steps, or else `no_step_left`. To go on after 20 steps, add their references to your `cuts`.

## A renamed level
Budgets and exceptions go by a level's name, so a level that's renamed in the game shows `no_budget`. Here the next build calls the cellar the basement:

    sed 's/"example"/"next"/; s/"cellar"/"basement"/' sample-build.json | api $MACHINE /builds --json @-
    # {"id":2,"label":"next",…}
    api $ANN /levels/basement
    # {"build":2,"name":"basement",…,"verdict":"no_budget"}

Once a build has the new name, a lead puts that right:

    api $LEA /levels/cellar/rename --json '{"to": "basement"}'
    api $ANN /levels/basement
    # {"build":2,"name":"basement","total_bytes":57830,"budget_bytes":50000,"exception_bytes":8000,"over_bytes":0,"verdict":"within_exceptions"}

A rename answers 204. The new name then has the old one's budget, if there was one, and its exceptions beside its own. They keep their ids, their status and their expiry. The old name has nothing, in older builds too, and no build needs to have it. Builds and essential marks don't change.

An exception's `level` is still the name that it was asked for. While it counts for another, it also has that as `renamed_to`, which is then the name that `GET /exceptions?level=` finds it by.

The first of these that applies refuses a rename:
1. 400 if `to` isn't a valid name, or is the old name.
2. 404 if the build has no level of the new name.
3. 404 if the old name has neither a budget nor an exception of any status.
4. 409, with the code `has_budget`, if the new name has a budget.
5. 409, with the code `still_in_build`, if the build still has a level of the old name.

If a new level really has taken the old name, add `"name_reused": true` to the body, which lifts only the last refusal. Such a rename moves all that the old name has, even an exception that was meant for the new level.

If the new name was given a budget too soon, a lead removes that, and then renames. This is how to remove one:

    api $LEA /levels/basement/budget -X DELETE
    api $ANN /levels/basement
    # {"build":2,"name":"basement","total_bytes":57830,"budget_bytes":null,"exception_bytes":8000,"over_bytes":0,"verdict":"no_budget"}

A removal answers 204, or 404 if that name has no budget, and no build needs to have the name. The level then shows `no_budget` in every build. Its exceptions stay as they are, and count again once it has a budget.

Going by names has two limits. A dropped level's budget and exceptions count for a later level of its name, until a lead removes or revokes them. And two levels can't swap their exceptions by renaming.

## Routes
All but `GET /healthz` need a bearer token. A route that looks at a build uses the latest, or the one in `?build=ID`. The lists of accounts, builds, essentials and exceptions are paged: pass a reply's `next` as `?after=`. A slash in a level's name is sent as `%2F`, so the level `Maps/Cellar` is at `/levels/Maps%2FCellar`.

| Route | Who | What it does |
|-|-|-|
| `GET /levels`, `GET /levels/NAME` | anyone | Totals, each with a `verdict` of `no_budget`, `within_budget`, `within_exceptions` or `over_budget` |
| `GET /levels/NAME/assets` | anyone | All that the level loads, by `?offset=` and `?limit=`. Each asset has the nearest other that it's `held_only_through`, and its `held_bytes`, which is what would go with it. `?only_through=PATH` lists those held only through that asset |
| `GET /levels/NAME/why?asset=PATH` | anyone | A shortest chain of references to an asset |
| `GET /levels/NAME/cuts` | anyone | The best 20 references to cut or load later, or up to `?limit=100`. Each is measured alone, so don't add them up |
| `POST /levels/NAME/preview` | anyone | What up to 1,000 `cuts`, in 4 MiB of JSON, would free together. It saves nothing |
| `POST /levels/NAME/plan` | anyone | Up to 20 steps that get the level down to its budget, or another target. It saves nothing |
| `PUT /levels/NAME/budget` | lead | Sets the budget's `bytes` |
| `DELETE /levels/NAME/budget` | lead | Removes the budget, and leaves the exceptions |
| `POST /levels/NAME/rename` | lead | Moves the budget and the exceptions `to` another name |
| `GET /exceptions` | anyone | Newest first, by `?level=` and `?status=` |
| `POST /exceptions` | artist, lead | Asks for `extra_bytes` for a `level`, with a `reason` and perhaps an `expires_at` |
| `POST /exceptions/ID/approve`, `/reject`, `/revoke` | lead | Decides a pending exception, or ends an approved one |
| `GET /essentials` | anyone | The references that people have marked essential |
| `POST /essentials` | artist, lead | Marks one, by `from`, `to` and `reason` |
| `DELETE /essentials/ID` | lead | Takes a mark away |
| `GET /builds` | anyone | Newest first |
| `POST /builds`, `DELETE /builds/ID` | builder | Uploads a build, or deletes one |
| `GET /accounts`, `POST /accounts` | admin | Lists accounts, or adds one by `name` and `role` and shows its token once |
| `POST /accounts/ID/token`, `DELETE /accounts/ID/token` | admin | Replaces or revokes a token |

## Retrying a write
If you can't tell whether a write was saved, it's safe to send it again, so long as each try has the same `Idempotency-Key` header. A key belongs to the account that sent it, and is remembered for a day.
- A retry of a write that was saved gets the first status and body, and changes nothing.
- It gets 409 with the code `already_done` if that answer can't be shown again. That happens if its build or its mark has since been deleted, or if it had a new account's token.
- A different request with a used key gets 409, with the code `key_reused`.
- A write that was refused doesn't use up its key.
- If the first try is still running, a retry waits for up to 10 s, and then gets 503. Send it again later.

Replacing a token ignores the key, and makes a new token each time. An upload that's sent again with no key, or with another, gets 409 with the code `label_taken`.

## What's proved, and what's tested
The numbers are those of the rules in [NOTES.md](NOTES.md). A proof covers the calls that return, so it doesn't rule out a request that fails with 500.

### Proved
The proofs start from what the server has read: an upload, or a saved build with its marks, budget and exceptions. Reading the right ones, saving them and sending the answer are only tested.

Uploads (src/manifest.stet, src/uploading.stet and src/columns.stet):
- An upload that's well formed and within the limits is refused just if it repeats an asset or a level, or names an asset that it doesn't list.
- The build has just the upload's assets, each with its own size, and just its levels, each with its own roots.
- All of one asset's mentions of another make one reference, or none if they're all deferred. It's essential just if one of them is, and there are no other references.
- What's handed to the database has those references, and each level's name, roots and total.

Totals and budgets (src/asset_graph.stet and src/standing.stet):
- A level's total counts just the assets that its roots lead to, each once (1).
- A level is over budget just when its total is more than its budget plus its exceptions that are approved and haven't expired (6).

Suggestions and previews (src/cuts.stet and src/protection.stet):
- A suggestion's bytes are exactly the drop in the level's total from that cut, and never more than the total (2).
- A preview's bytes are exactly the drop from making all of its cuts. A well-formed preview of a level is refused just if the build lacks one of those references (2).
- A reference that's essential, by the upload or by a person's mark, is never suggested (3).
- No cut is suggested twice, and there are no more than you asked for.
- That no better cut is left out (4) is **only partly proved**. Cuts are picked by a quick estimate of what each frees. It's proved that the best are picked if no estimate is too low, but the estimates are only tested.

Plans (src/planning.stet):
- `start_bytes` is exactly the level's total after your own cuts.
- No step cuts a reference that's essential or marked (3).
- A plan has at most 20 steps, and each cuts from 1 to `max_cuts` of the build's references.
- It says `reached` just if its `remaining_bytes` is at or under the target, and has no step after that. It says `step_limit` just if it has 20 steps and is still over.
- A well-formed request for a level that has a target is refused only if it names a reference or an asset that the build lacks, or if your own cuts unload an asset that you keep.

That each step's bytes are exact, and that it spares what you keep, is checked on every call. That a plan finds any steps, or the best ones, is only tested.

### Checked on every call
A request that fails one of these checks gets 500, and not a wrong answer.
- A saved level has no reference twice, and its saved total agrees with its assets and references (src/level.stet). The proofs about suggestions, previews and plans rely on this. `GET /levels` and `GET /levels/NAME` show the saved total without this check.
- Each suggestion frees exactly its estimate. Given that, it's proved that each frees something, and that the best come first (src/cuts.stet).
- After each step of a plan, the level is measured again, to see that the step freed exactly its bytes and unloaded nothing that you keep. Given that, it's proved that every `remaining_bytes` is exact, so the steps' bytes add up and `reached` is true (10 and 11, src/planning.stet).

### Checked by the database on every write
These are in src/database.stet. They don't stop whoever owns the database from using `truncate`, or dropping a rule.
- A build is saved with its graph, and with as many assets, references and levels as its row says. None of its rows is updated, no level is added later, and a level or the graph only goes with the whole build (7).
- An exception starts as pending, is decided once, and is revoked at most once, each time in a lead's name (6). Its terms, its reason, and who asked and who decided and when, never change, and it's never deleted (8).
- A moved exception has just one new level, which is set in a lead's name (13).

### Only tested
- The estimates, which assets are held only through which (5), that a chain is a shortest one, and the order of ties. These are compared with a plain model on drawn levels of up to 80 assets. The first three are also compared with another algorithm on one build of 50,000 assets, or of 250,000 in slow/at_the_limits.sh.
- That each step of a plan is the best that's allowed (12), with just the references that bring in the asset that it names, and that `no_step_left` is true. Whole plans are compared with a model that tries every step, on the same drawn levels. On the large build, the first and last of 20 steps are compared with the other algorithm.
- That a plan's target is the budget plus the exceptions that stand, and that it uses those, the marks and the build as they were at one moment.
- Reading an upload's JSON, the SQL that saves a build and reads it back, finding the build, the level and the marks, and sending the answers. src/answers.tests uploads two drawn builds, and compares each route's answers about their levels with the model's.
- Finding a level's budget and exceptions, which is compared with a plain list after each of a series of drawn requests and decisions.
- All else about renames and removing a budget (13, 14 and 15). src/rename_series.tests compares drawn series of them with a plain model. src/rename_races.tests holds one up while others read, write and rename, and crashes the server during one.
- That a build is shown with the marks that were made before it arrived, even to a request that had to wait.
- That a slow link refuses no upload (16). test/slow_link_uploads_in_turn.py and test/slow_link_heavy_parts.py send builds of several shapes at 20 Mbit/s, test/slow_link_uploads_at_once.py sends 12 at once beside other writes, and slow/at_the_limits.sh sends the largest of each shape.
- That uploads which overlap are listed in the order that they were saved, so that the last is the latest.
- That nothing is saved with a token once it's revoked or replaced (9). src/accounts.tests ends a token during each kind of write.
- The health check. src/health.tests has the database refuse connections, go silent, answer slowly and lock every table.
- Who may do what, and that an upload is whole or absent after a crash.
- What a retry gets, in src/uploading.tests, and the examples on this page, which test/readme_examples.py runs.

### Running the checks
`stet prove --thorough` checks the proofs, and `stet test --thorough --scripts` runs the tests in src/ and the scripts in test/. After `stet build`, slow/at_the_limits.sh tries the largest inputs that are allowed, which takes about 10 minutes.

## Operating it
### Settings
`stet release` builds a server to deploy. Any number of them can share one database. Each reads these from its environment:
- `DATABASE_URL` names the database.
- `ADMIN_TOKEN` is the admin's token. Use a secret of at least 16 bytes, such as `openssl rand -hex 16` prints.
- `HOST` and `PORT` say where it listens, and `HOSTS` lists the names that it answers to.

### Upgrades
A server runs any new migrations when it starts. Once the migration `add_build_level_count` or `create_exception_move` has run, a server from before it can't start. One that's still running can't upload after the first, and after the second it counts a renamed level's exceptions for the old name. So replace them all together.

### The health check
`GET /healthz` is for a load balancer. It answers 503 within 15 s of losing the database, and 200 within 15 s of getting it back. A database that's only busy counts as reachable. To tell, each server keeps one connection besides the 16 for its requests.

### The link to the database
Uploads need a link of 20 Mbit/s or more between the server and its database. At that speed, a build of the largest size took 18 s, and one with 34 million roots took 2 minutes and 2 GB of memory. Uploads are saved one at a time, and each has 30 minutes, including its wait for the others. If a server hangs during one, the others wait for about four times as long as its build would need at that speed.

### Time and memory
On a build of the largest size, whose every level loaded everything, an upload took 19 to 34 s, 100 suggestions took 4 to 9 s, and the server's memory peaked at 1 GB. Uploads that overlap each take their own memory, which came to 5 GB for four of the heaviest.

On four cores, a plan of 20 steps on a build of the largest size took 11 s in slow/at_the_limits.sh, and up to 28 s on other shapes, of which one long chain with many references back was the slowest. Four at once took up to 27 s each, and the server's memory peaked at 1.3 GB. A server reads four graphs at a time, so other questions about a level's contents then wait.

While a rename runs, other changes to budgets and exceptions wait. Among 200,000 exceptions, moving 500 took 0.1 s, and moving 100,000 took 4 s.
