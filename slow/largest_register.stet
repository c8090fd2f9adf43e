// Runs the largest register, and then the most keys that an address may use, each in the memory
// that README.md advises. This takes minutes and 8 GB, so the gate leaves it out. After
// `stet build`, run it from an empty folder, with PROGRAM, PORT and URL set as for test/'s scripts.
import ../test/helpers/built
import ../test/helpers/calls { status_of }
import ../test/helpers/load { Load, costliest_name }

fn check_key_limit() {
  api = calls.client()
  keys = Load { link_count: 1, point_count: 1, name: costliest_name, flag_count: 100_000 }
  server = built.start(memory_mb: keys.advised_mb())
  keys.fill(api, caller_count: 4)

  flag = `{"flagged":true}`
  if status_of(api, "PATCH", "/links/1", flag, [("idempotency-key", "one-more")]) != 429 {
    panic("no limit on keys")
  }

  if status_of(api, "PATCH", "/links/1", flag) != 200 { panic("a write without a key was refused") }
  built.kill(server)
}

fn main() {
  largest = Load { point_count: 10_000, name: costliest_name, has_keys: true }
  largest.check(caller_count: 4, round_count: 2)
  check_key_limit()
}
