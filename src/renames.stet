// Budgets and exceptions go by a level's name. So when the game renames a level, a lead moves them
// to its new name.
import error
import json { Json }
import server/db { Tx }
import server/http
import server/verbs { Verbs }
import ./access { Lead, User }
import ./budgets { has_budget }
import ./builds { WhichBuild }
import ./exceptions
import ./names { LevelName }
import ./rename_lock

pub fn add_routes(edit router: http.Router<User>) {
  router.change("POST /levels/:name*/rename", rename_level)
}

data NewName is Json {
  to: LevelName,
  name_reused: Bool = false,  // If the build has a level of the old name, that's a new level.
}

fn rename_level(lead: Lead, edit tx: Tx, name: http.WithSlashes, which: WhichBuild, new: NewName) {
  (from, to) = (name.text, new.to)
  if to == from {
    fail error.with_field(error.bad_request("must be another name"), "to")
  }

  rename_lock.hold_alone(edit tx)
  which.require_level(edit tx, to)
  if not has_budget(edit tx, from) and not exceptions.any_for(edit tx, from) {
    fail error.not_found("That level has neither a budget nor an exception.")
  }

  if has_budget(edit tx, to) {
    fail error.conflict("The new name already has a budget.", code: "has_budget")
  }

  if not new.name_reused and which.has_level(edit tx, from) {
    fail error.conflict("The build still has a level of the old name.", code: "still_in_build")
  }

  budgets.move(lead, edit tx, from, to)
  exceptions.move_all(lead, edit tx, from, to)
}
