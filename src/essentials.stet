// People mark references as essential. A mark goes by its assets' paths, so it holds in every
// build.
import error
import json { Json }
import sql { Row }
import server/db { Page, Tx }
import server/http { Created, SignedIn }
import server/owned
import server/row_ids { Id }
import server/verbs { Verbs }
import ./access { ArtistOrLead, Essentials, Lead, User }
import ./builds { WhichBuild }
import ./level
import ./names { AssetPath, Link, Reason }
import ./protection { Marks }

pub fn add_routes(edit router: http.Router<User>) {
  router.read("GET /essentials", list_marks)
  router.change("POST /essentials", add_mark)
  router.change("DELETE /essentials/:id", remove_mark)
}

data Mark is Json {
  id: Id<Essentials>,
  from: Text,
  to: Text,
  reason: Text,
  marked_by: Int,
  marked_at: Moment,
}

Mark is Row {
  from as "source"
  to as "target"
}

fn list_marks(_: SignedIn<User>, paging: owned.Wanted<100>) -> Page<Mark> {
  db.page<Mark>(access.essentials(), "id", paging.page())
}

data NewMark is Json { from: AssetPath, to: AssetPath, reason: Reason }

fn add_mark(person: ArtistOrLead, edit tx: Tx, which: WhichBuild, new: NewMark) -> Created<Mark> {
  // A misspelled mark would seem to work, and protect nothing.
  build = which.find(edit tx)
  if not has_reference(edit tx, build, Link { from: new.from, to: new.to }) {
    fail level.no_such_reference()
  }

  mark = tx.execute_one<Mark>("""
    insert into {access.essentials_to_add(person)} (source, target, reason, marked_by)
    values ({new.from}, {new.to}, {new.reason}, {person.id})
    on conflict (source, target) do nothing returning *
    """)
    else fail error.conflict("That reference is already marked.", code: "already_marked")
  Created(mark)
}

fn has_reference(edit tx: Tx, build: Int, link: Link) -> Bool {
  graph = access.graphs().where("build_id = {build}")
  found = tx.one<Int>("""
    select 1 from (select unnest(sources) as source, unnest(targets) as target from {graph}) reference
    where source = (select array_position(paths, {link.from}) - 1 from {graph})
      and target = (select array_position(paths, {link.to}) - 1 from {graph})
    """)
  found is not none
}

fn remove_mark(lead: Lead, edit tx: Tx, id: Int) {
  tx.must_change("delete from {access.essentials_to_remove(lead)} where id = {id}")
}

pub fn marks(edit tx: Tx) -> Marks {
  Set.of(tx.all<Link>("select source, target from {access.essentials()}"))
}
