// Adding, editing, labeling and removing links, and keeping what was acknowledged.
import tasks
import server/scenarios { anonymous, kill, power_loss, start }
import ../main { with_server }
import ../profile { StoredGround }
import ../samples { with_hill }
import ./api {
  add_link, add_ridge, answers_at, is_refused, is_stored, listed_ids, rename, report, resurvey,
}

with scenarios

test "links are numbered in order, even across a crash" {
  with_server(() => {
    first = add_link(with_hill(50))
    expect first.status() == 201
    expect first.body == `{"id":1,"name":"link","revision":1,"flagged":false}`
    kill()
    start([])
    expect add_link(with_hill(20), "valley").int_at("id") == 2
  })
}

test "a name may have 200 characters and not 201, however many bytes they take" {
  with_server(() => {
    for letter in ["a", "é", "📡"] {
      (longest, too_long) = (letter.repeat(200), letter.repeat(201))
      expect is_refused(add_link(with_hill(50), too_long), saying: "1 to 200 characters")
      id = add_link(with_hill(50), longest).int_at("id")

      expect rename(id, letter).text_at("name") == letter
      expect is_refused(rename(id, too_long), saying: "1 to 200 characters")
      expect is_refused(rename(id, ""), saying: "1 to 200 characters")
      expect report(id).text_at("name") == letter
      expect rename(id, longest).text_at("name") == longest
    }
  })
}

test "an edit makes a new revision, which outlasts a crash" {
  with_server(() => {
    _ = add_link(with_hill(50))
    expect is_stored(1, revision: 1, with_hill(50))
    expect resurvey(1, with_hill(63)).int_at("revision") == 2
    kill()
    start([])
    expect is_stored(1, revision: 2, with_hill(63))
  })
}

test "two edits at once get different revisions, and the later one stays" {
  with_server(() => {
    _ = add_link(with_hill(50))
    hills: List<StoredGround> = [20, 63]
    revisions = simulate(
      only: [],
      () => tasks.map(hills, hill => resurvey(1, with_hill(hill)).int_at("revision")),
    )
    expect revisions.sorted() == [2, 3]
    expect is_stored(1, revision: 3, with_hill(if revisions[0] == 3 { 20 } else { 63 }))
  })
}

test "a link is flagged or renamed without a new revision, and a survey keeps its flag" {
  with_server(() => {
    _ = add_link(with_hill(50))
    _ = report(1)
    expect anonymous().patch("/links/1", `{"flagged":true}`).text_at("name") == "link"
    renamed = anonymous().patch("/links/1", `{"name":"crest"}`)
    expect renamed.body == `{"id":1,"name":"crest","revision":1,"flagged":true}`
    expect report(1).text_at("name") == "crest" and report(1).json_at("flagged") == "true"
    expect resurvey(1, with_hill(20)).json_at("flagged") == "true"

    _ = anonymous().patch("/links/1", `{"flagged":false}`)
    expect anonymous().get("/links/1").json_at("flagged") == "false"
    expect anonymous().patch("/links/1", `{"revision":1}`).status() == 400
    expect anonymous().patch("/links/2", `{"flagged":true}`).status() == 404
  })
}

test "a patch that's refused or empty changes nothing, and one may be 65,536 bytes" {
  with_server(() => {
    add_ridge()
    (planner, before) = (anonymous(), anonymous().get("/links/1").body)
    expect is_refused(planner.patch("/links/1", `{"name":"Crest","flagged":"x"}`), field: "flagged")
    expect is_refused(planner.patch("/links/1", `{"name":null}`), field: "name")
    expect planner.patch("/links/1", `{}`).status() == 200
    expect planner.patch("/links/1", `{}`.pad_end(65_536)).status() == 200
    expect planner.patch("/links/1", `{}`.pad_end(65_537)).status() == 413
    expect planner.get("/links/1").body == before and report(1).text_at("name") == "Ridge"
  })
}

test "whatever fails, an acknowledged link is kept, and a retry doesn't add it twice" {
  with_server(() => {
    planner = anonymous().with_header("idempotency-key", "key")
    reply = simulate(() => add_link(with_hill(50), by: planner))
    if reply.end is :status(201) { expect is_stored(1, revision: 1, with_hill(50)) }
    expect add_link(with_hill(50), by: planner).int_at("id") == 1
    expect anonymous().get("/links/2").status() == 404
  })
}

test "whatever fails, an acknowledged flag or removal outlasts a power failure" {
  with_server(() => {
    _ = add_link(with_hill(50))
    _ = add_link(with_hill(60), "crest")
    _ = answers_at("/links")
    (flagged, removed) = simulate(() => {
      (anonymous().patch("/links/1", `{"flagged":true}`), anonymous().delete("/links/2"))
    })

    // A removed link's id is never given again, so neither is its answer.
    expect add_link(with_hill(20), "valley").int_at("id") == 3
    power_loss()
    start([])
    if flagged.end is :status(200) { expect listed_ids("?flagged=true") == [1] }
    is_gone = report(2).status() == 404
    if removed.end is :status(204) { expect is_gone }
    expect answers_at("/links")
      == if is_gone { "1@1=0.86 3@1=0.48" } else { "2@1=1.19 1@1=0.86 3@1=0.48" }
  })
}
