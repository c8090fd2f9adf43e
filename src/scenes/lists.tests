// The list of links, and the order and the filters that the spreadsheet shares with it.
import json
import tasks
import server/scenarios { anonymous }
import ../main { with_server }
import ../profile { StoredGround }
import ../samples { with_hill }
import ./api {
  add_link, answers_at, answers_in, is_refused, is_stored, listed_ids, register_paths, report,
  resurvey,
}

with scenarios

test "the register states its range, and lists the worst links first" {
  with_server(() => {
    expect anonymous().get("/links").body == `{"range":{"lowest":0.01,"highest":10.00},"links":[]}`
    add_five_links()
    expect listed_ids("") == [3, 4, 1, 5, 2]
    _ = resurvey(2, with_hill(70))
    expect listed_ids("") == [3, 2, 4, 1, 5]
    expect anonymous().get("/links").json_at("links.1") == report(2).body
  })
}

test "the list can keep only the links that fade at a factor, or that are flagged" {
  with_server(() => {
    add_five_links()
    expect listed_ids("?fades_at=0.85") == [3, 4, 1, 5]
    expect listed_ids("?fades_at=0.86") == [3, 4]
    expect listed_ids("?fades_at=10") == [3]
    expect anonymous().get("/links?fades_at=10.01").status() == 400

    for id in [2, 4] { _ = anonymous().patch("/links/{id}", `{"flagged":true}`) }
    expect listed_ids("?flagged=true") == [4, 2] and listed_ids("?flagged=false") == [3, 1, 5]
    expect listed_ids("?flagged=true&fades_at=0.67") == [4]
  })
}

test "a filter that isn't known is refused by name" {
  path = each(register_paths)
  with_server(() => {
    _ = add_link(with_hill(50))
    expect is_refused(anonymous().get("{path}?fade_at=0.67"), field: "fade_at")
    expect is_refused(anonymous().get("{path}?flagged=true&Fades_at=1"), field: "Fades_at")
    expect is_refused(anonymous().get("{path}?page&flagged=true"), field: "page")
    expect is_refused(anonymous().get("{path}?flagged%5B%5D=true"), field: "flagged[]")
    expect is_refused(anonymous().get("{path}?flagged+=true"), field: "flagged ")
    expect is_refused(anonymous().get("{path}??flagged=true"), field: "?flagged")
    expect is_refused(anonymous().get("{path}?%zz=1"), field: "%zz")
    expect is_refused(anonymous().get("{path}?%ff=1"), field: "\u{fffd}")
    expect is_refused(anonymous().get("{path}?=0.67"))
  })
}

test "a filter needs exactly one value" {
  path = each(register_paths)
  with_server(() => {
    _ = add_link(with_hill(50))
    for name in ["flagged", "fades_at"] {
      for query in ["{name}", "{name}=", "{name}=+", "{name}=1&{name}=", "{name}=1&{name}=1"] {
        expect is_refused(anonymous().get("{path}?{query}"), field: name)
      }
    }

    expect is_refused(anonymous().get("{path}?flagged=true&fades_at"), field: "fades_at")
  })
}

test "a bare ? is no filter, an escaped name is heeded, and other routes ignore a query" {
  with_server(() => {
    _ = add_link(with_hill(50))
    valley = json.object().put("name", "valley").put("profile", with_hill(10)).finish()
    expect anonymous().post("/links?x=", valley).status() == 201
    for path in register_paths {
      for query in ["", "&"] { expect answers_at("{path}?{query}") == "1@1=0.86 2@1=0.41" }
      for query in ["fades_at=0.67", "&fades%5Fat=0.67&"] {
        expect answers_at("{path}?{query}") == "1@1=0.86"
      }
    }

    for path in ["/links/1", "/links/1/critical-k", "/healthz"] {
      expect anonymous().get("{path}?fade_at=0.67&flagged").status() == 200
    }
  })
}

test "a list or a spreadsheet that races edits shows the register at one moment" {
  path = each(register_paths)
  with_server(() => {
    _ = add_link(with_hill(50))
    _ = add_link(with_hill(60), "crest")
    if each(false, true) { _ = answers_at(path) }  // with and without answers already kept

    moments: List<Text> = [
      "2@1=1.19 1@1=0.86", "1@2=1.34 2@1=1.19", "1@2=1.34 2@2=0.48", "2@2=0.48",
    ]
    seen = simulate(only: [], () => tasks.map_index(3, i => {
      if i > 0 { return List.filled_by(4, _ => answers_at(path)) }
      expect resurvey(1, with_hill(63)).status() == 200 and answers_at(path) == moments[1]
      expect resurvey(2, with_hill(20)).status() == 200 and answers_at(path) == moments[2]
      expect anonymous().delete("/links/1").status() == 204
      [answers_at(path)]
    }))

    // No reader goes back in time.
    expect seen[0] == [moments[3]]
    for answers in seen {
      expect answers.all(answer => moments.has(answer))
      expect answers.filter_map(answer => moments.find(answer)).is_sorted()
    }

    expect register_paths.all(other => answers_at(other) == moments[3])
  })
}

test "whatever fails during an edit, a list or a spreadsheet is for the profiles that are stored" {
  path = each(register_paths)
  with_server(() => {
    _ = add_link(with_hill(50))
    _ = add_link(with_hill(60), "crest")
    (unedited, edited) = ("2@1=1.19 1@1=0.86", "1@2=1.34 2@1=1.19")
    expect answers_at(path) == unedited

    replies = simulate(() => tasks.map_index(2, i => {
      if i == 0 {
        [resurvey(1, with_hill(63))]
      } else {
        List.filled_by(2, _ => anonymous().get(path))
      }
    }))

    stored = if is_stored(1, revision: 2, with_hill(63)) { edited } else { unedited }
    if replies[0][0].end is :status(200) { expect stored == edited }
    for reply in replies[1] {
      if reply.end is :status(200) {
        expect answers_in(reply) == unedited or answers_in(reply) == stored
      }
    }

    expect register_paths.all(other => answers_at(other) == stored)
    revision = resurvey(1, with_hill(20)).int_at("revision")
    expect register_paths.all(other => answers_at(other) == "2@1=1.19 1@{revision}=0.48")
  })
}

// Their factors are 0.86, 0.48, none, 1.34 and 0.86.
fn add_five_links() {
  hills: List<StoredGround> = [50, 20, 120, 63, 50]
  for hill in hills {
    expect add_link(with_hill(hill), "hill of {hill}").status() == 201
  }
}
