// How much each level of a build loads, and whether that's within its budget. A budget goes by the
// level's name, so it holds in every build.
import format { Flat }
import json { Json }
import sql { Row }
import server/db { Tx }
import server/http { SignedIn }
import server/verbs { Verbs }
import ./access { Lead, Levels, User }
import ./builds { WhichBuild }
import ./exceptions
import ./rename_lock
import ./standing { BudgetBytes, Standing, judge }

pub fn add_routes(edit router: http.Router<User>) {
  router.query("GET /levels", list_levels)
  router.query("GET /levels/:name*", show_level)
  router.change("PUT /levels/:name*/budget", set_budget)
  router.change("DELETE /levels/:name*/budget", remove_budget)
}

data LevelWithBudget is Row { name: Text, total_bytes: Int, budget_bytes: BudgetBytes? }
data LevelReport is Json { name: Text, total_bytes: Int, standing: Flat<Standing> }

fn report(edit tx: Tx, levels: sql.Rows<Levels>) -> List<LevelReport> {
  rows = tx.all<LevelWithBudget>("""
    select level.name, level.total_bytes, budget.bytes as budget_bytes
    from {levels} level left join {access.budgets()} budget on budget.level = level.name
    order by level.name
    """)
  approved = exceptions.approved_by_level(edit tx)
  now = Clock.now()
  rows.map(level => {
    terms = approved.get(level.name) else []
    standing = Flat(judge(level.total_bytes, level.budget_bytes, terms, now))
    LevelReport { name: level.name, total_bytes: level.total_bytes, standing }
  })
}

fn report_on(edit tx: Tx, build: Int, name: Str) -> LevelReport {
  [level] =
    report(edit tx, access.levels_of(build).where("name = {name}")) else fail builds.no_such_level()
  level
}

data LevelList is Json { build: Int, items: List<LevelReport> }

fn list_levels(_: SignedIn<User>, edit tx: Tx, which: WhichBuild) -> LevelList {
  build = which.find(edit tx)
  LevelList { build, items: report(edit tx, access.levels_of(build)) }
}

data OneLevel is Json { build: Int, level: Flat<LevelReport> }

fn show_level(
  _: SignedIn<User>,
  edit tx: Tx,
  name: http.WithSlashes,
  which: WhichBuild,
) -> OneLevel {
  build = which.find(edit tx)
  OneLevel { build, level: Flat(report_on(edit tx, build, name.text)) }
}

pub fn standing_of(edit tx: Tx, name: Str, which: WhichBuild) -> Standing {
  build = which.find(edit tx)
  report_on(edit tx, build, name).standing.value
}

data NewBudget is Json { bytes: BudgetBytes }

fn set_budget(lead: Lead, edit tx: Tx, name: http.WithSlashes, which: WhichBuild, new: NewBudget) {
  rename_lock.hold_shared(edit tx)
  which.require_level(edit tx, name.text)
  tx.execute("""
    insert into {access.budgets_to_set(lead)} (level, bytes, set_by)
    values ({name.text}, {new.bytes}, {lead.id})
    on conflict (level) do update set bytes = excluded.bytes, set_by = excluded.set_by
    """)
}

fn remove_budget(lead: Lead, edit tx: Tx, name: http.WithSlashes) {
  rename_lock.hold_shared(edit tx)
  tx.must_change("delete from {access.budgets_to_remove(lead)} where level = {name.text}")
}

pub fn has_budget(edit tx: Tx, level: Str) -> Bool {
  tx.one<Text>("select level from {access.budgets()} where level = {level}") is not none
}

// Gives one level's budget, if it has one, to another that has none.
pub fn move(lead: Lead, edit tx: Tx, from: Str, to: Str) {
  tx.execute("update {access.budgets_to_set(lead)} set level = {to} where level = {from}")
}
