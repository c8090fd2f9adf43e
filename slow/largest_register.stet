// Runs the largest register, and then the most keys that an address may use, each in the memory
// that README.md advises. This takes minutes and 8 GB, so the gate leaves it out. After
// `stet build`, run it from an empty folder, with PROGRAM, PORT and URL set as for test/'s scripts.
import exec
import settings
import web
import ../test/memory_advice { Register }

const escaped = "\u{1}".repeat(200)

fn status_of_flag(api: web.Client, headers: [(Str, Str)]) -> Int? {
  body: web.Body = :bytes("application/json", `{"flagged":true}`.bytes)
  api.send("/links/1", web.Request { method: "PATCH", headers, body }).status()
}

fn check_key_limit() {
  url = settings.url("URL") else panic("URL isn't set")
  api = web.Client { site: web.site(url) }
  register = Register { link_count: 1, point_count: 1, name: escaped, flag_count: 100_000 }
  server = register.start()
  register.fill(api, caller_count: 4)
  if status_of_flag(api, [("idempotency-key", "one-more")]) != 429 { panic("no limit on keys") }
  if status_of_flag(api, []) != 200 { panic("a write without a key was refused") }
  _ = exec.stop(server, :kill, 0s)
}

fn main() {
  largest = Register { point_count: 10_000, name: escaped, has_keys: true }
  largest.check(caller_count: 4, round_count: 2)
  check_key_limit()
}
