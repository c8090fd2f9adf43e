# Reviews

## 2027-01-07, at 0fd2530
One small bug, in what a refusal says. I saw no wrong factor, plan or conversion, no stale answer and no panic, and no acknowledged write was lost from undamaged files.

### Bug: a long profile with a stray length on each point is refused in the wrong unit
**Input.** A complete profile in meters, with 66 points or more, in which each point also has the `ground_ft` that it was converted from. With link 1 in the register:

    python3 -c 'import json; t = {"ground_m": 70, "antenna_m": 30}; print(json.dumps({
      "length_m": 40000, "frequency_mhz": 6000, "tower_a": t, "tower_b": t,
      "points": [{"distance_m": 3 * i, "ground_m": 50, "ground_ft": 164} for i in range(1, 67)]}))' |
      curl -X PUT 127.0.0.1:8080/links/1/profile --json @-

**The right answer** is 400 with the field `points[0].ground_ft`. NOTES.md says that a mixed profile is refused as one in the unit that it seems to use more, and this has 137 lengths in meters and 66 in feet. That's the answer with 65 points, and it was the answer with 66 or 10,000 before feet were added (9ae2d0e).

**The program** gives 400 with `length_m: isn't a known field`, which sends the planner to the half of the profile that's right. One who changes that to `length_ft` is next told that `tower_a.ground_m` isn't known. Nothing is stored.

It also happens the other way round: a profile in feet, with a `ground_m` on each of 65 points or more, is told `length_ft: isn't a known field`. `POST /links` does both too.

### For the owner to decide
I saw each of these. They look deliberate, or are the server library's way, but could hurt a user.
- **Anyone who can reach the server can remove or replace any link,** and earlier revisions aren't kept, so it can't be undone.
- **A survey without `If-Match` silently undoes antennas that were set.** After they were set to 35 and 45 m, sending README.md's Ridge again put tower B's back to 30 m.
- **`If-Match` doesn't protect a name or a flag.** Two renames with the same `If-Match` both got 200, and the later one stayed.
- **Too few points give a reassuring factor, with no warning.** Ridge's towers over flat ground at sea level get 0.01 if the only point is 10 m from tower A, and 0.37 once there's one midway.
- **A register that fills memory can't be listed or downloaded, even after a restart.** In 64 MB, 5,303 links of 513 points were accepted, and both routes then gave 503. Single links could still be read and removed.
- **Writes with an `Idempotency-Key` have limits that README.md and NOTES.md don't give.** I added 10,000 links of 640 points, each with a key, in the 256 MB that README.md advises. The next edit with a key got 507, even after a restart, while one without got 200. With memory to spare, an address gets 429 after 100,000 keys.
- **A data file that's cut short after a crash loses links, and only the log hints at it.** With the journal cut in half, the server started with 3 of its 20 links. After a clean stop, the same damage keeps it from starting.
- **Some names that look like amounts get no ' in the spreadsheet.** `£5` and `€5` have none, though `$5` has. I had no spreadsheet program to open it in.

### What I tried
- 6,000 random profiles in both units, with exact halves, points a centimeter apart and values at the limits. What was accepted and stored, the factors, obstacles, margins, plans, lists and spreadsheets all agreed with a separate 70-digit model. The lists and spreadsheets did so again after a crash.
- Odd numbers (exponents, strings, -0, overflow), repeated and escaped field names, mixed units, and odd queries and link names.
- Repeats under one key, at once and after a crash. Forty of the largest surveys at once for one revision. About 16,000 edits racing 20,000 reads, with six kills and stops among them.
- The largest register, 10,000 links of 10,000 points: after a crash, eight lists and spreadsheets at once took 13 s while other callers hung up. Then 200 requests for plans, 100 at a time.
- Filling 64 MB and 256 MB, then editing and restarting.
- A journal that was cut, altered, emptied or removed, a data folder that was linked or replaced while in use, and a second server on the same data.
- A form's write from another site, and a write under another site's host name. Both were refused.
