// The requests that the scenes in this folder send, and what they look for in the replies.
import csv
import json
import server/scenarios { Reply, TestClient, anonymous }
import ../feet { ProfileInFeet }
import ../profile { Profile }
import ../samples { ridge, with_hill }
import ./drafts { Draft }

// What can be sent as a profile.
pub trait Sendable { body(self) -> Text }

pub Profile is Sendable {
  fn body(self) -> Text { json.encode(self) }
}

pub ProfileInFeet is Sendable {
  fn body(self) -> Text { json.encode(self) }
}

pub Draft is Sendable {
  fn body(self) -> Text { @json() }
}

// This is for JSON that no Draft can write.
pub Str is Sendable {
  fn body(self) -> Text { self }
}

// Writes. `by` is a client that sends headers of its own, such as the one from `if_at`.

pub fn if_at(revisions: Str) -> TestClient { anonymous().with_header("if-match", revisions) }

pub fn add_link(profile: any Sendable, name: Str = "link", by: TestClient = anonymous()) -> Reply {
  by.post("/links", `{"name":` + json.quote(name) + `,"profile":` + profile.body() + "}")
}

// Adds README.md's Ridge.
pub fn add_ridge() { expect add_link(ridge(), "Ridge").status() == 201 }

// Adds link 1 and edits it, so that it's at revision 2 with a factor of 1.19.
pub fn add_edited_link() {
  _ = add_link(with_hill(50))
  expect answer_in(report(1)) == (1, "0.86")
  expect resurvey(1, with_hill(60), by: if_at(`"1"`)).int_at("revision") == 2
  expect answer_in(report(1)) == (2, "1.19")
}

pub fn resurvey(id: Int, profile: any Sendable, by: TestClient = anonymous()) -> Reply {
  by.put("/links/{id}/profile", profile.body())
}

// The JSON of a plan.
pub fn heights(a: Str, b: Str) -> Text { "\{\"antenna_a_m\":{a},\"antenna_b_m\":{b}}" }

pub fn set_antennas(id: Int, a: Str, b: Str, by: TestClient = anonymous()) -> Reply {
  by.put("/links/{id}/antennas", heights(a, b))
}

pub fn rename(id: Int, name: Str) -> Reply {
  anonymous().patch("/links/{id}", json.object().put("name", name).finish())
}

// Refusals.

// Whether the reply is a 400 that names this field and has these words, where they're given.
pub fn is_refused(reply: Reply, field: Str? = none, saying: Str = "") -> Bool {
  reply.status() == 400
    and (field is none or field == reply.text_at("field")[..])
    and reply.contains(saying)
}

pub fn is_outdated(reply: Reply, present: Int) -> Bool {
  reply.status() == 412
    and reply.text_at("error") == "bad_condition"
    and reply.text_at("message").ends_with("at revision {present}")
}

// Expects both routes that take a profile to refuse this one.
pub fn expect_bad_survey(profile: any Sendable, field: Str, saying: Str) {
  expect is_refused(resurvey(1, profile), field, saying)
  expect is_refused(add_link(profile), "profile.{field}", saying)
}

// One link.

pub fn is_stored(id: Int, revision: Int, profile: Profile) -> Bool {
  link = anonymous().get("/links/{id}")
  link.int_at("revision") == revision and link.json_at("profile") == json.encode(profile)
}

pub fn report(id: Int) -> Reply { anonymous().get("/links/{id}/critical-k") }

// A report's revision and factor.
pub fn answer_in(reply: Reply) -> (Int, Text) {
  (reply.int_at("revision"), reply.json_at("critical_k"))
}

// Antenna plans.

pub fn ask(id: Int, query: Str) -> Reply { anonymous().get("/links/{id}/antenna-plans?{query}") }

// A reply's revision, margin, and tightest point as "distance/ground".
pub fn margin_in(reply: Reply) -> (Int, Text, Text) {
  point = reply.json_at("tightest.distance_m") + "/" + reply.json_at("tightest.ground_m")
  (reply.int_at("revision"), reply.json_at("margin_m"), point)
}

// A reply's plans for A, for B and for both, each as "(A, B)" or "null".
pub fn plans_in(reply: Reply) -> Text {
  ["raise_a", "raise_b", "raise_both"]
    .map(plan => {
      if reply.json_at(plan) == "null" { return "null" }
      "(" + reply.json_at("{plan}.antenna_a_m") + ", " + reply.json_at("{plan}.antenna_b_m") + ")"
    })
    .join(" ")
}

// The list and the spreadsheet.

pub const register_paths: List<Text> = ["/links", "/links.csv"]

pub fn listed_ids(query: Str) -> List<Int> {
  register = anonymous().get("/links{query}")
  List.filled_by(register.int_at("links.size"), i => register.int_at("links.{i}.id"))
}

// The spreadsheet's rows, without its headings.
pub fn downloaded(query: Str) -> List<List<Text>> {
  copy csv.rows(anonymous().get("/links.csv{query}").body, ',')[1..]
}

// The id, revision and factor of each link in a list or a spreadsheet, in order, as "1@2=0.86".
pub fn answers_in(reply: Reply) -> Text {
  answers = if reply.header("content-type").starts_with("text/csv") {
    csv.rows(reply.body, ',')[1..].map(row => "{row[0]}@{row[2]}={row[7]}")
  } else {
    List.filled_by(reply.int_at("links.size"), i => {
      (id, revision) = (reply.int_at("links.{i}.id"), reply.int_at("links.{i}.revision"))
      "{id}@{revision}=" + reply.json_at("links.{i}.critical_k")
    })
  }

  answers.join(" ")
}

pub fn answers_at(path: Str) -> Text { answers_in(anonymous().get(path)) }
