// A link's critical factor, and dropping the kept answer when the link is edited.
import json
import tasks
import server/scenarios { anonymous, becomes_true, kill, set_disk_fault, start }
import ../main { with_server }
import ../profile { StoredGround }
import ../samples { level, with_hill, with_points }
import ./api {
  add_link, answer_in, answers_at, downloaded, is_refused, is_stored, listed_ids, register_paths,
  report, resurvey,
}

with scenarios

test "each link reports its own factor and obstacle, or that it's obstructed" {
  with_server(() => {
    _ = add_link(with_hill(50))
    _ = add_link(with_hill(120), "peak")

    // The second time, the answers are the ones that were kept.
    for _ in 0..2 {
      expect answer_in(report(1)) == (1, "0.86") and report(1).text_at("status") == "clears"
      expect report(1).json_at("obstacle") == `{"distance_m":20000.00,"ground_m":50.00}`
      expect answer_in(report(2)) == (1, "null") and report(2).text_at("status") == "obstructed"
    }

    expect report(3).status() == 404
  })
}

test "with unequal towers, it matters which is tower A" {
  with_server(() => {
    _ = add_link(samples.downhill())
    expect anonymous().get("/links/1").json_at("profile") == json.encode(samples.downhill())
    expect answer_in(report(1)) == (1, "0.77")
    expect report(1).json_at("obstacle") == `{"distance_m":30000.00,"ground_m":40.00}`

    _ = resurvey(1, samples.uphill())
    kill()
    start([])
    expect anonymous().get("/links/1").json_at("profile") == json.encode(samples.uphill())
    expect answer_in(report(1)) == (2, "1.13")
    expect downloaded("")[0][6..] == ["clears", "1.13", "10000.00", "50.00"]
  })
}

test "each end of the range is reported, and listed in its place" {
  with_server(() => {
    _ = add_link(level())
    hills: List<StoredGround> = [86.02, 86.03, 86.04]
    for hill in hills { _ = add_link(with_points([(10_000, hill)])) }

    // The second time, the answers are the ones that were kept.
    for _ in 0..2 {
      expect answer_in(report(1)) == (1, "0.01") and report(1).text_at("status") == "clears"
      expect answer_in(report(3)) == (1, "10.00") and report(3).text_at("status") == "clears"
      expect answer_in(report(4)) == (1, "null") and report(4).text_at("status") == "obstructed"
    }

    expect downloaded("").map(row => (row[0], row[6], row[7])) == [
      ("4", "obstructed", ""),
      ("3", "clears", "10.00"),
      ("2", "clears", "9.96"),
      ("1", "clears", "0.01"),
    ]

    expect listed_ids("?fades_at=10") == [4] and listed_ids("?fades_at=9.99") == [4, 3]
    expect listed_ids("?fades_at=0.01") == [4, 3, 2]
    expect is_refused(anonymous().get("/links?fades_at=0"), field: "fades_at")
    expect is_refused(anonymous().get("/links?fades_at=9.995"), field: "fades_at")
  })
}

test "an edit drops that link's answer" {
  with_server(() => {
    _ = add_link(with_hill(50))
    _ = add_link(with_hill(20), "valley")
    expect answer_in(report(1)) == (1, "0.86") and answer_in(report(2)) == (1, "0.48")
    _ = resurvey(1, with_hill(63))
    expect answer_in(report(1)) == (2, "1.34") and answer_in(report(2)) == (1, "0.48")
    _ = resurvey(1, with_hill(120))
    expect answer_in(report(1)) == (3, "null")
  })
}

test "a removed link's answer is gone, and the next link doesn't inherit it" {
  with_server(() => {
    _ = add_link(with_hill(50))
    _ = report(1)
    expect anonymous().delete("/links/1").status() == 204
    expect anonymous().delete("/links/1").status() == 404
    expect report(1).status() == 404
    expect add_link(with_hill(20)).int_at("id") == 2
    expect answer_in(report(2)) == (1, "0.48")
  })
}

test "readers who race an edit never bring the old answer back" {
  with_server(() => {
    _ = add_link(with_hill(50))
    answers = simulate(only: [], () => tasks.map_index(4, i => {
      if i == 0 { expect resurvey(1, with_hill(63)).status() == 200 }
      answer_in(report(1))
    }))

    expect answers[0] == (2, "1.34")
    expect answers.all(answer => answer == (1, "0.86") or answer == (2, "1.34"))
    expect answer_in(report(1)) == (2, "1.34")
  })
}

// If the reader could see an edit that's then lost, its answer would be kept under a revision that
// the next edit gets too.
test "whatever fails during an edit, the answer is for the profile that's stored" {
  with_server(() => {
    _ = add_link(with_hill(50))
    _ = report(1)
    replies = simulate(() => tasks.map_index(2, i => {
      if i == 0 { resurvey(1, with_hill(63)) } else { report(1) }
    }))

    is_saved = is_stored(1, revision: 2, with_hill(63))
    if replies[0].end is :status(200) { expect is_saved }
    expect answer_in(report(1)) == if is_saved { (2, "1.34") } else { (1, "0.86") }

    revision = resurvey(1, with_hill(20)).int_at("revision")
    expect answer_in(report(1)) == (revision, "0.48")
  })
}

// The edit that's refused and the one that's saved both make revision 2.
test "an edit that can't be saved leaves no answer for the next one to inherit" {
  with_server(() => {
    _ = add_link(with_hill(50))
    set_disk_fault(:full)
    expect resurvey(1, with_hill(63)).status() == 507
    expect register_paths.all(path => answers_at(path) == "1@1=0.86")

    set_disk_fault(:ok)
    expect becomes_true(1m, () => resurvey(1, with_hill(20)).status() == 200)
    expect register_paths.all(path => answers_at(path) == "1@2=0.48")
    expect answer_in(report(1)) == (2, "0.48")
  })
}
