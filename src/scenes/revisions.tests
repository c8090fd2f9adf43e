// Writes that name a revision in If-Match.
import tasks
import server/scenarios { anonymous, kill, start }
import ../main { with_server }
import ../profile { StoredGround }
import ../samples { level, with_hill }
import ./api {
  add_edited_link, add_link, answer_in, if_at, is_outdated, is_refused, is_stored, report, resurvey,
}
import ./drafts { draft }

with scenarios

test "a survey that doesn't name the present revision is refused, and changes nothing" {
  with_server(() => {
    add_edited_link()
    for revisions in [`"1"`, `"3"`, `W/"2"`, "2"] {
      expect is_outdated(resurvey(1, with_hill(55), by: if_at(revisions)), present: 2)
    }

    expect is_stored(1, revision: 2, with_hill(60)) and answer_in(report(1)) == (2, "1.19")
    kill()
    start([])
    expect is_stored(1, revision: 2, with_hill(60)) and answer_in(report(1)) == (2, "1.19")

    expect resurvey(1, with_hill(60), by: if_at("*")).int_at("revision") == 3
    expect resurvey(1, with_hill(50)).int_at("revision") == 4
  })
}

test "a flag, a rename and a removal heed If-Match, and labels don't outdate a survey" {
  with_server(() => {
    add_edited_link()
    before = report(1).body
    for labels in [`{"flagged":true}`, `{"name":"crest"}`, `{}`] {
      expect is_outdated(if_at(`"1"`).patch("/links/1", labels), present: 2)
    }

    expect is_outdated(if_at(`"1"`).delete("/links/1"), present: 2)
    expect report(1).body == before

    flagged = if_at(`"1", "2"`).patch("/links/1", `{"flagged":true}`)
    expect flagged.body == `{"id":1,"name":"link","revision":2,"flagged":true}`
    expect resurvey(1, with_hill(55), by: if_at(`"2"`)).int_at("revision") == 3
    expect if_at(`"3"`).delete("/links/1").status() == 204
    expect if_at(`"3"`).delete("/links/1").status() == 404
  })
}

test "a missing link gets 404 and a bad body 400, whichever revision is named" {
  with_server(() => {
    add_edited_link()
    for revisions in [`"1"`, `"2"`, "*", "2"] {
      planner = if_at(revisions)
      expect resurvey(99, with_hill(55), by: planner).status() == 404
      expect planner.patch("/links/99", `{"flagged":true}`).status() == 404
      expect planner.delete("/links/99").status() == 404

      unordered = draft(level()).at(["600", "500"])
      expect is_refused(resurvey(1, unordered, by: planner), saying: "strictly increase")
      for labels in [`{"name":""}`, `{"flaged":true}`, `{"flagged"`] {
        expect planner.patch("/links/1", labels).status() == 400
      }
    }
  })
}

test "a write that's repeated under its key gets its first reply, though the link has moved on" {
  with_server(() => {
    add_edited_link()
    flagger = if_at(`"2"`).with_header("idempotency-key", "flag")
    surveyor = if_at(`"2"`).with_header("idempotency-key", "survey")
    for _ in 0..2 {
      expect flagger.patch("/links/1", `{"flagged":true}`).int_at("revision") == 2
      expect resurvey(1, with_hill(55), by: surveyor).int_at("revision") == 3
    }

    expect answer_in(report(1)) == (3, "1.00")

    // A refusal doesn't use up its key.
    outdated = if_at(`"2"`).with_header("idempotency-key", "removal")
    expect is_outdated(outdated.delete("/links/1"), present: 3)
    remover = if_at(`"3"`).with_header("idempotency-key", "removal")
    for _ in 0..2 { expect remover.delete("/links/1").status() == 204 }
  })
}

test "of twenty surveys sent at once for one revision, just one is accepted" {
  with_server(() => {
    add_edited_link()
    replies = simulate(
      only: [],
      () => tasks.map(twenty_hills, hill => resurvey(1, with_hill(hill), by: if_at(`"2"`))),
    )
    accepted = replies.find_where(reply => reply.status() == 200) else panic("none was accepted")
    expect replies[accepted].int_at("revision") == 3
    expect replies.count(reply => is_outdated(reply, present: 3)) == 19
    expect is_stored(1, revision: 3, with_hill(twenty_hills[accepted]))
  })
}

test "a flag or a removal that races a survey never reaches the new revision" {
  with_server(() => {
    add_edited_link()
    planner = if_at(`"2"`)
    replies = simulate(only: [], () => tasks.map_index(3, i => match i {
      0 => resurvey(1, with_hill(55), by: planner)
      1 => planner.delete("/links/1")
      else => planner.patch("/links/1", `{"flagged":true}`)
    }))

    (surveyed, removed, flagged) = (replies[0], replies[1], replies[2])
    was_flagged = flagged.status() == 200
    if was_flagged { expect flagged.int_at("revision") == 2 }
    if removed.status() == 204 {
      expect surveyed.status() == 404 and report(1).status() == 404
      expect was_flagged or flagged.status() == 404
    } else {
      expect is_outdated(removed, present: 3) and is_stored(1, revision: 3, with_hill(55))
      expect was_flagged or is_outdated(flagged, present: 3)
      expect report(1).json_at("flagged") == "{was_flagged}"
    }
  })
}

test "whatever fails, one survey never replaces another that was sent for the same revision" {
  with_server(() => {
    add_edited_link()
    hills: List<StoredGround> = [20, 63]
    replies =
      simulate(() => tasks.map(hills, hill => resurvey(1, with_hill(hill), by: if_at(`"2"`))))
    for at, reply in replies {
      if reply.end is :status(200) { expect is_stored(1, revision: 3, with_hill(hills[at])) }
      if reply.end is :status(412) { expect is_stored(1, revision: 3, with_hill(hills[1 - at])) }
    }

    expect answer_in(report(1))
      == if is_stored(1, revision: 2, with_hill(60)) {
        (2, "1.19")
      } else {
        (3, if is_stored(1, revision: 3, with_hill(20)) { "0.48" } else { "1.34" })
      }
  })
}

test "If-Match may be a long list" {
  with_server(() => {
    add_edited_link()
    long_list = List.filled_by(1_000, i => "\"{1_001 - i}\"").join(", ")
    expect resurvey(1, with_hill(55), by: if_at(long_list)).int_at("revision") == 3
  })
}

test "an If-Match that's empty or isn't UTF-8 matches nothing, and several lines are one list" {
  with_server(() => {
    add_edited_link()
    expect status_of_removal("if-match:") == "412"
    expect status_of_removal("if-match: ".bytes + [0xff]) == "412"
    expect status_of_removal("if-match: \"1\"\r\nif-match: \"2\"\r\nif-match: \"3\"") == "204"
  })
}

test "reads and new links ignore If-Match, and edits ignore HTTP's other conditions" {
  with_server(() => {
    expect add_link(with_hill(50), by: if_at(`"9"`)).status() == 201
    for path in ["/links/1", "/links/1/critical-k", "/links", "/links.csv"] {
      expect if_at(`"9"`).get(path).body == anonymous().get(path).body
    }

    if_none = anonymous().with_header("if-none-match", "*")
    if_unmodified = anonymous().with_header("if-unmodified-since", "x")
    expect resurvey(1, with_hill(60), by: if_none).status() == 200
    expect resurvey(1, with_hill(55), by: if_unmodified).status() == 200
  })
}

const twenty_hills: List<StoredGround> = [
  10, 11, 12, 13, 14, 15, 16, 17, 18, 19, 20, 21, 22, 23, 24, 25, 26, 27, 28, 29,
]

// Removes link 1, and returns the reply's status. A TestClient can't send a header that's empty,
// repeated or not UTF-8, so this writes the request itself.
fn status_of_removal(header_lines: [u8]) -> Text {
  scenarios.connect_to("raw", 8090)
  request = concat(["DELETE /links/1 HTTP/1.1\r\nhost: 127.0.0.1\r\n", header_lines, "\r\n\r\n"])
  reply = scenarios.write_bytes("raw", request, 1s)
  scenarios.close("raw")
  reply.body.words().get(1) else panic("there's no reply")
}
