// The requests that scenes send again and again, written from README.md. One that returns its reply
// leaves that to the test, and the others expect to succeed.
import json { Json }
import server/scenarios { Reply, TestClient }

// A query that picks this build, or the latest if it's none.
pub fn in_build(build: Int?) -> Text {
  if build is some(id) { "?build={id}" } else { "" }
}

// Returns the build's id.
pub fn upload(machine: TestClient, build: Str) -> Int {
  reply = machine.post("/builds", build)
  expect reply.status() == 201
  reply.int_at("id")
}

pub fn mark(client: TestClient, from: Str, to: Str, build: Int? = none) -> Reply {
  body = json.object().put("from", from).put("to", to).put("reason", "It's a clue.").finish()
  client.post("/essentials{in_build(build)}", body)
}

pub fn set_budget(lead: TestClient, level: Str, bytes: Int) {
  body = json.object().put("bytes", bytes).finish()
  expect lead.put("/levels/{level.percent_encode()}/budget", body).status() == 204
}

pub fn remove_budget(client: TestClient, level: Str) -> Reply {
  client.delete("/levels/{level.percent_encode()}/budget")
}

pub fn ask(client: TestClient, level: Str, extra_bytes: Int, expires_at: Moment? = none) -> Reply {
  wish = json.object().put("level", level).put("extra_bytes", extra_bytes).put("reason", "Demo")
  client.post("/exceptions", wish.put("expires_at", expires_at).finish())
}

// `step` is "approve", "reject" or "revoke".
pub fn decide(client: TestClient, id: Int, step: Str) -> Reply {
  client.post("/exceptions/{id}/{step}", "")
}

// Asks for an exception, approves it and returns its id.
pub fn grant(lead: TestClient, level: Str, extra_bytes: Int, expires_at: Moment? = none) -> Int {
  id = ask(lead, level, extra_bytes, expires_at).int_at("id")
  expect decide(lead, id, "approve").status() == 200
  id
}

// The ids of a level's exceptions, newest first. It reads them in pages of two.
pub fn exception_ids(client: TestClient, level: Str, status: Str? = none) -> List<Int> {
  filter: Text = if status is some(wanted) { "&status={wanted}" } else { "" }
  var ids = List<Int>(), after: Text = ""
  loop {
    page = client.get("/exceptions?level={level}&limit=2{filter}{after}")
    for at in 0..page.int_at("items.size") { ids.push(page.int_at("items.{at}.id")) }
    if not page.contains(`"next":"`) { return ids }
    after = "&after={page.text_at("next")}"
  }
}

data SentRename is Json { to: Text, name_reused: Bool? }

// If `name_reused` is none, it's left out of the body.
pub fn rename(
  client: TestClient,
  from: Str,
  to: Str,
  name_reused: Bool? = none,
  build: Int? = none,
) -> Reply {
  body = json.encode(SentRename { to, name_reused })
  client.post("/levels/{from.percent_encode()}/rename{in_build(build)}", body)
}

pub fn expect_conflict(reply: Reply, code: Str) {
  expect reply.status() == 409 and reply.text_at("code") == code
}
