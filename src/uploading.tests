import keys
import tasks
import server/scenarios { TestClient, kill, start, wait }
import server/test_db
import ./delay { hold_up }
import ./requests { expect_conflict, remove_budget, set_budget }
import ./rooms { rooms }
import ./studio { Team, game, hire, hire_team, stored_counts, with_key, with_server, with_token }
import ./writes { Write, prepare_writes }

with scenarios, Keys, keys.KeyChecks = studio.secrets()

fn listed_ids(client: TestClient) -> List<Int> {
  reply = client.get("/builds")
  List.filled_by(reply.int_at("items.size"), at => reply.int_at("items.{at}.id"))
}

fn listed_labels(client: TestClient) -> List<Text> {
  reply = client.get("/builds")
  List.filled_by(reply.int_at("items.size"), at => reply.text_at("items.{at}.label"))
}

fn upload_and_look(machine: TestClient, label: Str) -> List<Int> {
  expect machine.post("/builds", game(label)).status() == 201
  listed_ids(machine)
}

// ## Refusals

test "a bad manifest is refused with the place of its fault, and leaves nothing" {
  with_server(() => {
    machine = hire("machine", :builder)
    dangling = machine.post("/builds", game("1").replace(`"path": "pine"`, `"path": "fir"`))
    expect dangling.status() == 400 and dangling.text_at("field") == "references[4].to"

    negative = machine.post("/builds", game("1").replace("4000", "-4000"))
    expect negative.status() == 400 and negative.text_at("field") == "assets[5].bytes"
    expect machine.post("/builds", game("1").first_bytes(100)).status() == 400
    expect machine.post("/builds", game("1").replace("meadow", `a\u0000`)).status() == 400
    expect machine.post("/builds", game("1").replace("pine", `a\u0000`)).status() == 400
    expect stored_counts() == ["0", "0", "0"]
  })
}

// ## At the same time

test "when two machines upload one label at once, only one is kept" {
  with_server(() => {
    machines = [hire("one", :builder), hire("two", :builder)]
    statuses = tasks.map_index(2, at => machines[at].post("/builds", game("1")).status())
    expect statuses.sorted() == [201, 409]
    expect stored_counts() == ["1", "1", "2"]
  })
}

test "uploads and a deletion at the same time all go through" {
  with_server(() => {
    machine = hire("machine", :builder)
    first = machine.post("/builds", game("first")).int_at("id")
    statuses = simulate(only: [], () => tasks.map_index(4, at => {
      if at == 0 {
        machine.delete("/builds/{first}")
      } else {
        machine.post("/builds", game("{at}"))
      }
    })).map(reply => reply.status())

    expect statuses == [204, 201, 201, 201]
    expect stored_counts() == ["3", "3", "6"]
  })
}

test "an upload that's slow to save is the latest, if it's saved last" {
  with_server(() => {
    (machine, other) = (hire("one", :builder), hire("two", :builder))
    (_, was_slow_saved_first) = hold_up(
      1,
      () => machine.post("/builds", game("slow")),
      () => {
        expect other.post("/builds", game("quick")).status() == 201
        machine.get("/builds").contains("slow")
      },
    )

    expect machine.get("/builds").text_at("items.0.label")
      == if was_slow_saved_first { "quick" } else { "slow" }
  })
}

test "however uploads overlap, each is taken, and joins the list at its top" {
  (writes, others) = (each(1..=3), each(1, 5))
  with_server(() => {
    machines = [hire("one", :builder), hire("two", :builder)]
    (first, rest) = hold_up(
      writes,
      () => upload_and_look(machines[0], "slow"),
      () => tasks.map_index(others, at => upload_and_look(machines[(at + 1) % 2], "{at}")),
    )

    in_the_end = listed_ids(machines[0])
    expect in_the_end.size == 1 + others
    expect machines[0].get("/levels").int_at("build") == in_the_end[0]
    for seen in [first] + rest { expect in_the_end.last_items(seen.size) == seen }
  })
}

// Over a slow link, a try takes so long that the next would meet another write too.
test "no other write makes an upload start again" {
  (write, writes) = (each(Write.all), each(1, 3))
  with_server(() => {
    caller = with_key(prepare_writes(write), "k")
    machine = with_key(hire("slow machine", :builder), "k")
    (upload, other) =
      hold_up(writes, () => machine.post("/builds", game("slow")), () => write.send(caller))
    expect upload.status() == 201 and 200 <= other.status() < 300

    // Each try uses up a build's id.
    expect test_db.rows("select last_value from build_id_seq")
      == [[if write == :upload { "3" } else { "2" }]]
  })
}

// ## Retries

test "a key stands for one request of one account, and a retry with it changes nothing" {
  with_server(() => {
    Team { machine, ann, lea } = hire_team()
    levels: [Str] = ["Maps/Cellar"]
    (one, two, three) = (rooms("one", levels), rooms("two", levels), rooms("three", levels))

    // A retry gets the first reply, but only with the first key.
    first = with_key(machine, "k1").post("/builds", one)
    expect first.status() == 201
    expect first.int_at("asset_count") == 4 and first.int_at("reference_count") == 3
    retry = with_key(machine, "k1").post("/builds", one)
    expect retry.status() == 201 and retry.body == first.body
    expect_conflict(machine.post("/builds", one), "label_taken")
    expect_conflict(with_key(machine, "k2").post("/builds", one), "label_taken")

    // Only another account may use that key for another build.
    expect_conflict(with_key(machine, "k1").post("/builds", two), "key_reused")
    expect listed_labels(ann) == ["one"]
    latest = requests.upload(with_key(hire("second machine", :builder), "k1"), two)

    // The caller is checked first, then the build, and then its label. A refusal leaves the key
    // free.
    faulty = one.replace(`"to": "song"`, `"to": "tune"`)
    for (caller, status) in [(with_token("eve", "a guess"), 401), (ann, 403), (machine, 400)] {
      for client in [caller, with_key(caller, "k3")] {
        refusal = client.post("/builds", faulty)
        expect refusal.status() == status
        if status == 400 { expect refusal.text_at("field") == "references[2].to" }
      }
    }

    deleted = requests.upload(with_key(machine, "k3"), three)

    // A retry doesn't bring back a build that has been deleted.
    expect machine.delete("/builds/{deleted}").status() == 204
    expect_conflict(with_key(machine, "k3").post("/builds", three), "already_done")
    expect listed_labels(ann) == ["two", "one"]

    // So the level is that of the build before. The slash in its name has to be escaped.
    for query in ["", "?build=&colour=red"] {
      level = ann.get("/levels/Maps%2FCellar{query}")
      expect level.int_at("total_bytes") == 6250 and level.int_at("build") == latest
    }

    expect ann.get("/levels/Maps/Cellar").status() == 404

    // Nor does the retry of another write undo what came after it.
    set_budget(lea, "Maps/Cellar", 1000)
    expect remove_budget(with_key(lea, "d1"), "Maps/Cellar").status() == 204
    set_budget(lea, "Maps/Cellar", 2000)
    expect remove_budget(with_key(lea, "d1"), "Maps/Cellar").status() == 204
    cellar = ann.get("/levels/Maps%2FCellar")
    expect cellar.int_at("budget_bytes") == 2000 and cellar.int_at("over_bytes") == 4250
  })
}

test "a build is kept whole or not at all, and once however often it's retried" {
  set_time_limit(5m)
  with_server(() => {
    machine = with_key(hire("machine", :builder), "k")
    _ = simulate(() => machine.post("/builds", game("1")))
    kill()
    start([])
    counts = stored_counts()
    expect counts == ["0", "0", "0"] or counts == ["1", "1", "2"]

    wait(30s)  // The dead server's hold on the key has to lapse.
    expect machine.post("/builds", game("1")).status() == 201
    expect stored_counts() == ["1", "1", "2"]
  })
}

test "a retry is told to wait while a dead server's hold on its key lasts" {
  with_server(() => {
    machine = with_key(hire("machine", :builder), "k")

    // These faults leave the key held. The upload's 16th call to the database commits its hold, and
    // the 17th, where `read_upload` admits the caller, gets no answer. The server gives up on that,
    // and opens its 5th connection in order to free the key, but the database can't be reached.
    // The numbers move if an upload makes more or fewer calls or connections before those.
    _ = simulate(
      replay: "stalled(sql_request, 17), outage(sql, 5)",
      () => machine.post("/builds", game("1")),
    )
    kill()
    start([])
    early = machine.post("/builds", game("1"))
    expect early.status() == 503 and early.header("retry-after") == "1"

    wait(1s)
    expect machine.post("/builds", game("1")).status() == 201
    expect stored_counts() == ["1", "1", "2"]
  })
}
