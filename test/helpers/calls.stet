// The calls that the scripts make to the built server.
import json { Json }
import settings
import web

pub fn client() -> web.Client {
  url = settings.url("URL") else panic("URL isn't set")
  web.Client { site: web.site(url) }
}

pub fn status_of(
  api: web.Client,
  method: Str,
  path: Url,
  body: Str,
  headers: [(Str, Str)] = [],
) -> Int {
  api.send(path, json_request(method, body, headers)).status() else panic("a request got no reply")
}

pub data Receipt is Json { id: Int, name: Text, revision: Int }

// Fails unless the write gets a 2xx. `key` is its Idempotency-Key.
pub fn write(api: web.Client, method: Str, path: Url, body: Str, key: Text? = none) -> Receipt {
  var headers = List<(Str, Str)>()
  if key is some(text) { headers.push(("idempotency-key", text)) }
  json.decode<Receipt>(api.request(path, json_request(method, body, headers)).body)
}

fn json_request(method: Str, body: Str, headers: [(Str, Str)]) -> web.Request {
  web.Request { method, headers, body: :bytes("application/json", body.bytes) }
}

pub data Report is Json { id: Int, name: Text, revision: Int, critical_k: F64? }
data Register is Json { links: List<Report> }

pub fn listed(api: web.Client) -> List<Report> { api.get_json<Register>("/links").links }

// Links whose factors are all the same are in order of id.
pub fn listed_ids(api: web.Client) -> List<Int> { listed(api).map(link => link.id) }

// How many rows the spreadsheet has below its headings.
pub fn downloaded_count(api: web.Client) -> Int {
  api.get("/links.csv").body.count(byte => byte == '\n') - 1
}
