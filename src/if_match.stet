// Reads the If-Match header, and refuses a write to a link that isn't at a revision that it names.
//
// This doesn't use `Request.check_preconditions`, which would also heed If-None-Match and
// If-Unmodified-Since, and match nothing in a long list.
import error
import server/http { Request }

// The revisions at which a write may go ahead.
pub type Condition = any_revision | one_of(List<Int>)

pub spec fn Condition.allows(self, revision: Int) -> Bool {
  match self {
    :any_revision => true
    :one_of(named) => any each_named in named { each_named == revision }
  }
}

// The header is read as bytes, so that one that isn't UTF-8 gets 412 and not 400.
pub fn condition_of(request: Request) -> Condition {
  parse(request.header_bytes("if-match") else return :any_revision)
}

fn parse(header: [u8]) -> Condition {
  // Only a lone star allows every revision, and no other is allowed unless an item spells it.
  claim (result is :any_revision) == (header.trim() == "*")
  claim if result is :one_of(named) {
    every revision in named {
      any item in header.split(',').list() { item.trim() == "\"{revision}\"".bytes }
    }
  }

  if header.trim() == "*" { return :any_revision }
  :one_of(header.split(',').filter_map(item => revision_in(item.trim())))
}

// HTTP compares tags as text, so "02" and "+2" aren't revision 2.
fn revision_in(tag: [u8]) -> Int? {
  revision = try tag.trim_chars("\"").to_int()
  if tag == "\"{revision}\"".bytes { revision } else { none }
}

// Call this inside the write, so that no other edit can come between the two.
pub fn Condition.check(self, revision: Int) {
  claim succeeds == @allows(revision)

  if self is :one_of(named) and not named.has(revision) {
    fail error.new(412, "If-Match doesn't match the link, which is at revision {revision}")
  }
}
