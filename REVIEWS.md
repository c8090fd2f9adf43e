# Reviews

## 2027-01-07, at 68a8fc3
A second look at the same code, where the review below didn't look. One small bug, in README.md's advice on memory. I saw no wrong or stale answer, no panic and no lost write. The bug in the review below is still there.

### Bug: a register of many short profiles doesn't fit in the memory that README.md advises
**Input.** 10,000 links of 50 points. README.md says to allow twice about 20 bytes for each point, which is 20 MB. Start `STET_MEMORY=20M tmp/main` with no data, and then:

    python3 -c 'import json; t = {"ground_m": 70, "antenna_m": 30}; print(json.dumps({"name": "Ridge",
      "profile": {"length_m": 40000, "frequency_mhz": 6000, "tower_a": t, "tower_b": t,
      "points": [{"distance_m": 784 * i, "ground_m": 50} for i in range(1, 51)]}}))' > /tmp/link.json
    curl -s --json @/tmp/link.json -o /dev/null -w '%{http_code}\n' '127.0.0.1:8080/links?[1-10000]' | sort | uniq -c
    curl 127.0.0.1:8080/links

**The right answer** is 201 for every link, and then the list, since the register is within the limits in NOTES.md and has the memory that was advised.

**The program** gives 507 after about 9,200 links. The list and the spreadsheet then get 503, even after a restart. In 24 MB every link is accepted and both still get 503, and in 28 MB all is well.

Long names do it too: 10,000 links of 160 points, each named with 200 of `é`, are accepted in the advised 64 MB, but can't be listed or downloaded. Nothing is lost in either case, and single links can still be read.

### For the owner to decide
I saw each of these. They look deliberate, or are the server library's way, but could hurt a user.
- **A map's code for "no data" is taken as real ground, and gives a reassuring factor.** With -9999 for its hill, README.md's Ridge gets 0.17 in place of 0.86. Mesa gets 0.17 in place of 0.85 with -32768, which is refused in meters but is within the limits in feet.
- **Restoring a copy of the data gives out ids and revisions again,** and `If-Match` can't tell. After a restore a different link became link 2, and a `DELETE` meant for the earlier link 2, with `If-Match: "1"`, removed it. README.md says that an id and revision never stand for another profile, and says nothing of backups.
- **The advised memory leaves little room for several callers.** With 10,000 links of 100 points in 40 MB, two callers who kept asking for the list got 503 for nearly every request. Of twelve of the largest surveys sent at once, three were saved, six got 503, and three got a 500 that says "it may have been done", though it hadn't been.
- **`/healthz` says `ok` while no edit can be saved,** whether the disk is full or failing.
- **A refusal for distances that don't increase doesn't say where.** One repeated point among 10,000 gets only "must have distances that strictly increase".
- **More names that look like a date or a time get no ' in the spreadsheet:** `10:00 a.m.`, `2027-03-12T10:00:00Z`, `Mon 12 Mar 2027`, and `Mar 12` with a no-break space. I had no spreadsheet program to open it in either.

### What I tried
- A limit on the size of files, and system calls that were made to report a full disk, fail or take 3 s, in the built server. Then another edit, a restart and a retry under the same key. No refused edit was ever reported or kept.
- Data from the first release (61cb0e2), opened by this one after a stop or a crash, also with memory full. Links, factors, the next id and a stored repeat all carried over. The first release then refuses that data.
- About 145,000 mixed writes with memory full, in 32 to 256 MB, with 80 kills and stops. Each link's revision and flag were right after every restart. In 16 and 24 MB, I also grew names and profiles once memory was full, and restarted.
- 96 callers at once on lists, plans and edits, in tight memory. Seven connections were closed with no reply, which I couldn't repeat. The log said that the journal would keep growing, but it was rewritten once the load ended.
- The first list after a restart, while up to 200 callers asked for plans. For 3,000 links of 5,000 points it took 12 s at worst, and 1.6 s alone.
- 12,000 bodies with up to three mistakes and their fields in any order, each sent in both units. Both got the same status, and named the same field.
- Pipelined edits and reads, chunked and half-sent bodies, other encodings and content types, 2 MB of nesting or digits, odd paths and `PATCH` bodies, `HEAD`, ranges and conditional reads.
- One key from two addresses, a repeat after its link was removed, a form whose origin is hidden, and a browser's read under another site's host name.

## 2027-01-07, at 0fd2530
One small bug, in what a refusal says. I saw no wrong factor, plan or conversion, no stale answer and no panic, and no acknowledged write was lost from undamaged files.

### Bug: a long profile with a stray length on each point is refused in the wrong unit
**Input.** A complete profile in meters, with 66 points or more, in which each point also has the `ground_ft` that it was converted from. With link 1 in the register:

    python3 -c 'import json; t = {"ground_m": 70, "antenna_m": 30}; print(json.dumps({
      "length_m": 40000, "frequency_mhz": 6000, "tower_a": t, "tower_b": t,
      "points": [{"distance_m": 3 * i, "ground_m": 50, "ground_ft": 164} for i in range(1, 67)]}))' |
      curl -X PUT 127.0.0.1:8080/links/1/profile --json @-

**The right answer** is 400 with the field `points[0].ground_ft`. NOTES.md says that a mixed profile is refused as one in the unit that it seems to use more, and this has 137 lengths in meters and 66 in feet. That's the answer with 65 points, and it was the answer with 66 or 10,000 before feet were added (9ae2d0e).

**The program** gives 400 with `length_m: isn't a known field`, which sends the planner to the half of the profile that's right. One who changes that to `length_ft` is next told that `tower_a.ground_m` isn't known. Nothing is stored.

It also happens the other way round: a profile in feet, with a `ground_m` on each of 65 points or more, is told `length_ft: isn't a known field`. `POST /links` does both too.

### For the owner to decide
I saw each of these. They look deliberate, or are the server library's way, but could hurt a user.
- **Anyone who can reach the server can remove or replace any link,** and earlier revisions aren't kept, so it can't be undone.
- **A survey without `If-Match` silently undoes antennas that were set.** After they were set to 35 and 45 m, sending README.md's Ridge again put tower B's back to 30 m.
- **`If-Match` doesn't protect a name or a flag.** Two renames with the same `If-Match` both got 200, and the later one stayed.
- **Too few points give a reassuring factor, with no warning.** Ridge's towers over flat ground at sea level get 0.01 if the only point is 10 m from tower A, and 0.37 once there's one midway.
- **A register that fills memory can't be listed or downloaded, even after a restart.** In 64 MB, 5,303 links of 513 points were accepted, and both routes then gave 503. Single links could still be read and removed.
- **Writes with an `Idempotency-Key` have limits that README.md and NOTES.md don't give.** I added 10,000 links of 640 points, each with a key, in the 256 MB that README.md advises. The next edit with a key got 507, even after a restart, while one without got 200. With memory to spare, an address gets 429 after 100,000 keys.
- **A data file that's cut short after a crash loses links, and only the log hints at it.** With the journal cut in half, the server started with 3 of its 20 links. After a clean stop, the same damage keeps it from starting.
- **Some names that look like amounts get no ' in the spreadsheet.** `£5` and `€5` have none, though `$5` has. I had no spreadsheet program to open it in.

### What I tried
- 6,000 random profiles in both units, with exact halves, points a centimeter apart and values at the limits. What was accepted and stored, the factors, obstacles, margins, plans, lists and spreadsheets all agreed with a separate 70-digit model. The lists and spreadsheets did so again after a crash.
- Odd numbers (exponents, strings, -0, overflow), repeated and escaped field names, mixed units, and odd queries and link names.
- Repeats under one key, at once and after a crash. Forty of the largest surveys at once for one revision. About 16,000 edits racing 20,000 reads, with six kills and stops among them.
- The largest register, 10,000 links of 10,000 points: after a crash, eight lists and spreadsheets at once took 13 s while other callers hung up. Then 200 requests for plans, 100 at a time.
- Filling 64 MB and 256 MB, then editing and restarting.
- A journal that was cut, altered, emptied or removed, a data folder that was linked or replaced while in use, and a second server on the same data.
- A form's write from another site, and a write under another site's host name. Both were refused.
