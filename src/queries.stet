// Refuses a query that has a parameter which its route doesn't know. The library would ignore it.
import error { Sentence }
import url
import server/http { Request }

pub fn text_of(request: Request) -> Str { request.target().cut('?').1 else "" }

pub fn refuse_unknown(request: Request, known: [Text], take reason: Sentence) {
  claim succeeds == every param in url.params_of(text_of(request)) {
    any name in known { name.bytes == param.name }
  }

  for param in url.parse_query(text_of(request)) {
    if not known.has(param.name) {
      fail error.with_field(error.bad_request(reason, code: "unknown_name"), param.name)
    }
  }
}
