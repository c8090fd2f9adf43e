# Critical K-Factor Register

An HTTP service that stores the terrain profiles of point-to-point microwave links, and reports each link's **critical k-factor**: the smallest effective-earth factor, in hundredths, at which every point leaves 60% of the first Fresnel zone clear. Lower is better.

The register's range is **0.01 to 10.00**. A link that fails even at 10.00 is `obstructed`, and has no factor.

## Running it

    stet build
    tmp/main

It listens on 127.0.0.1:8080 and saves its data in data/. Set `HOST`, `PORT` or `DATA` to change that. **There are no accounts,** so anyone who can reach it can read and edit the register.

Add a link, and ask for its factor:

    curl 127.0.0.1:8080/links --json '{"name": "Ridge", "profile": {
      "length_m": 40000, "frequency_mhz": 6000,
      "tower_a": {"ground_m": 70, "antenna_m": 30},
      "tower_b": {"ground_m": 70, "antenna_m": 30},
      "points": [{"distance_m": 5000, "ground_m": 10}, {"distance_m": 20000, "ground_m": 50}]}}'
    curl 127.0.0.1:8080/links/1/critical-k

The answer names the obstacle, which is the point nearest to tower A that fails one hundredth lower, or at 10.00 if the link is obstructed:

    {"id":1,"name":"Ridge","revision":1,"flagged":false,"status":"clears","critical_k":0.86,"obstacle":{"distance_m":20000.00,"ground_m":50.00}}

Find the links that fade when k falls to 0.67, flag one, and download the register:

    curl '127.0.0.1:8080/links?fades_at=0.67'
    curl -X PATCH 127.0.0.1:8080/links/1 --json '{"flagged": true}'
    curl 127.0.0.1:8080/links.csv

Ask how high the antennas must be to clear at 0.67, if tower A can bear 35 m and tower B 60 m. The limits are optional, and asking changes nothing:

    curl '127.0.0.1:8080/links/1/antenna-plans?k=0.67&max_a_m=35&max_b_m=60'

    {"id":1,"name":"Ridge","revision":1,"k":0.67,"margin_m":-10.27,"tightest":{"distance_m":20000.00,"ground_m":50.00},
     "raise_a":null,"raise_b":{"antenna_a_m":30.00,"antenna_b_m":50.54},"raise_both":{"antenna_a_m":35.00,"antenna_b_m":45.54},"k_at_limits":0.59}

- `margin_m` is the least room that any point leaves beyond 60% of the zone with the present antennas, rounded down to the centimeter. `tightest` is the nearest point to tower A that has that margin.
- `raise_a` and `raise_b` raise one antenna by the fewest centimeters that clear the link. `raise_both` raises both alike, except that one stops at its limit while the other goes on. They give heights and not rises, and never lower an antenna. A plan that can't clear the link within the limits is `null`.
- `k_at_limits` is the critical factor with both antennas at their limits, or `null` if the link would still be obstructed.

Set the antennas to one of those plans. That makes revision 2, whose factor is 0.67:

    curl -X PUT 127.0.0.1:8080/links/1/antennas -H 'If-Match: "1"' --json '{"antenna_a_m": 35, "antenna_b_m": 45.54}'

Send a new survey, which replaces the antennas too. `If-Match` names the revision that you read, so if someone else has replaced the profile since, you get 412 and nothing changes:

    curl -X PUT 127.0.0.1:8080/links/1/profile -H 'If-Match: "2"' --json '{
      "length_m": 40000, "frequency_mhz": 6000,
      "tower_a": {"ground_m": 70, "antenna_m": 30},
      "tower_b": {"ground_m": 70, "antenna_m": 30},
      "points": [{"distance_m": 5000, "ground_m": 10}, {"distance_m": 20000, "ground_m": 60}]}'

That makes revision 3, so sending it again gives:

    {"error":"bad_condition","message":"If-Match doesn't match the link, which is at revision 3"}

`PATCH` and `DELETE` heed `If-Match` too. Without it, the later edit wins.

A new link's profile, or a new survey, may be in feet, with `_ft` in place of every `_m`:

    curl 127.0.0.1:8080/links --json '{"name": "Mesa", "profile": {
      "length_ft": 131000, "frequency_mhz": 6000,
      "tower_a": {"ground_ft": 230, "antenna_ft": 100},
      "tower_b": {"ground_ft": 230, "antenna_ft": 100},
      "points": [{"distance_ft": 16400, "ground_ft": 33}, {"distance_ft": 65500, "ground_ft": 164}]}}'
    curl 127.0.0.1:8080/links/2/critical-k

    {"id":2,"name":"Mesa","revision":1,"flagged":false,"status":"clears","critical_k":0.85,"obstacle":{"distance_m":19964.40,"ground_m":49.99}}

A foot is exactly 0.3048 m. Each length is rounded to the nearest centimeter, and an exact half goes away from zero. A profile is read in feet if it has more lengths in feet than in meters, and otherwise in meters. One that mixes the units gets 400, for a length in the other unit. Only the meters are kept, so every reply is in meters, and so are the requests for plans and for setting the antennas.

| Route | What it does |
|-|-|
| `POST /links` | Adds a link, from its `name` and `profile` |
| `GET /links/:id` | Shows a link and its profile |
| `PUT /links/:id/profile` | Replaces the profile with the body, raises the revision and drops the stored answer |
| `PUT /links/:id/antennas` | Does the same for just the two antennas' heights, which may be any from 0 to 10,000 |
| `PATCH /links/:id` | Sets `name` or `flagged` |
| `DELETE /links/:id` | Removes a link |
| `GET /links/:id/critical-k` | Reports the link's factor |
| `GET /links/:id/antenna-plans` | Says how high the antennas must be to clear at `?k=`, within any `max_a_m` and `max_b_m`. A limit runs from its antenna's present height to 10,000, which is the default |
| `GET /links` | States the range, and reports every link, worst first. `?flagged=` and `?fades_at=` filter the list. Any other parameter, or an empty filter, gets 400 |
| `GET /links.csv` | The same list as a spreadsheet, with the same filters |
| `GET /healthz` | Says whether the server is up |

Distances are from tower A, ground heights from sea level, and antenna heights from the tower's ground. Meters and feet may have two decimal places, and megahertz three. NOTES.md has the limits. Distances have to strictly increase, and be short of tower B. If they don't, the 400's `field` names the first that's out of place, counting from 0, as in `points[7000].distance_m`.

A survey with any ground below -500 m gets 400, since no dry land is that low, and it's probably a map's code for "no data", such as -9999 m. **A code above that limit, such as -999 ft, is taken as ground,** and can make a link look safer than it is. Over water, the ground is the water's surface, and not its bed. A link that was stored with lower ground keeps it, and its answers, until its next survey.

## Copying and restoring the data
To take a copy, stop the server with Ctrl-C or SIGTERM, and wait for it to exit. Copy the whole data folder to a new name, and start the server again. Keep the copy on another disk or machine.

    cp -a data data-copy

To restore it, stop the server, put the copy in place of the whole folder, and start the server. Don't mix the two folders' files.

    mv data data-replaced
    cp -a data-copy data

**A restored register gives out ids and revisions again.** It has lost every write since the copy, so link 2 at revision 1 can come to mean another link, or another profile. A `DELETE` or an edit that was meant for the earlier one then goes ahead, even with `If-Match`. The same happens if a data file is cut short after a crash, since the server may then start without its later writes. The server can't tell that either has happened.

**So after either, callers must read their links again** before they write. They should drop every id, revision and answer that they've kept, and find their links in `GET /links`. They shouldn't retry an earlier write either, since the `Idempotency-Key` of a lost write is forgotten too.

## The rule
A point that is d1 and d2 from the towers, on a link of length D, is clear at a factor k if

    beam − ground − d1 × d2 / (2 × k × 6,371 km)  ≥  0.6 × √(wavelength × d1 × d2 / D)

where the beam is the straight line between the antennas. At k = 0 no point is clear. Only the sampled points are judged, and not the ground between them.

## What's proved, and what isn't
### Proved
**The factor,** for every profile, against that rule in exact fractions (src/textbook.stet, src/clearance.stet):
- A factor that's worked out is within the range, and every point is clear at it.
- The obstacle is the nearest point to tower A that fails one hundredth lower, or at 10.00 if the link is obstructed.
- Within the range, a link fades at every factor below its own and at no other. An obstructed link fades at all of them.
- A link never gets a factor if a point's ground reaches the line between its antennas.
- Working out a factor always ends, and never overflows.

**The antenna plans,** for every profile, factor and pair of limits, against the same rule (src/margins.stet, src/plans.stet, src/advice.stet):
- A plan keeps within the limits, lowers no antenna, and clears every point at `k`. No smaller rise does.
- `raise_a` and `raise_b` each move only their own antenna, and `raise_both` raises the two alike, each as far as its limit. A plan is `null` only if no such rise would clear the link.
- A profile that's given a plan's heights gets a factor of `k` or less.
- Every point has `margin_m` to spare, and `tightest` is the nearest to tower A that doesn't have a centimeter more. The margin is negative just when the link fades at `k`.
- With both antennas at their limits, the link clears at `k_at_limits` and fails one hundredth lower. If that's `null`, it fails at 10.00.
- All of a reply is for the link and revision that it names, and for the `k` and limits that were asked. Asking never uses the cache.
- Working out a reply always ends, and never overflows.

**A survey in feet** (src/feet.stet, src/links.stet):
- The profile in meters has every point of the survey, in order, and the same frequency. Each length is the nearest centimeter to its feet, and an exact half goes away from zero.
- The limits in feet allow exactly those lengths whose rounded meters are within the limits in meters.
- Converting never overflows, and never gives an invalid profile.

**A misplaced point,** in meters or in rounded feet (src/placement.stet):
- A survey whose fields are in range becomes a profile just if its distances strictly increase and are short of tower B.
- Otherwise the point that's found is the first that's out of place, and it breaks the rule that's given for it. Putting those in the refusal is only tested.

**Edits** (src/state.stet, src/links.stet):
- No route can change a profile without raising its revision, or give a link an id that was used before. So once an id and revision have stood for a profile, they never stand for another, even after a removal. That doesn't hold once the data is restored from a copy or cut short, as described above.
- Adding a link or replacing its profile stores the profile that was sent, or the one that's made from its feet. No write changes another link, and a rename or a flag keeps the revision.
- No route can store ground below -500 m, except by leaving a link's terrain as it was. A survey that has any is never accepted, even if it's the link's own.
- Setting the antennas stores the heights that were sent, and raises the revision. It leaves the rest of the profile, the name and the flag alone.
- A survey, new antennas, a rename, a flag or a removal goes ahead only if its `If-Match` allows the revision that the link is at when it's saved. Otherwise the link stays as it was. So two surveys can't both replace the same revision.
- An `If-Match` allows a revision only if it's `*`, or lists that revision in quotes (src/if_match.stet). That a listed revision is always allowed is only tested.

**What goes into the cache,** which keeps each factor once it's worked out (src/rows.stet, src/factors.stet):
- An answer is kept and looked up under its link's id and revision, and what's kept is right for that revision's profile. Nothing else puts an answer there.

**A link's report, the list and the spreadsheet,** provided that the cache gives back what was kept (src/reports.stet):
- A report, as `GET /links/:id/critical-k` gives it, has the link's id, name, revision and flag. Its `status`, `critical_k` and `obstacle` are right for that revision's profile.
- The list has one such report for each link that its filters ask for, and no other. Obstructed links come first, then higher factors, and ties are in order of id.
- After its headings, the spreadsheet has one row for each link of that list, in the same order. What its cells say is only tested.
- No list or spreadsheet is given if the query has a parameter other than `flagged` and `fades_at`.

### Where the proofs stop
- **At the cache.** Its library makes no claim about what it returns. So "after an edit, no answer from an earlier revision is returned" is proved only if the cache keeps its keys apart and gives an answer back unchanged.
- **At the store.** The proofs take its word for what it saves and reads, and that a read sees every edit that was acknowledged before it began. They don't cover data that's put back to an earlier state.
- **At the request.** Reading its body, query and headers is only tested. That includes telling feet from meters, which values are refused with 400, and what a refusal says.
- **At the reply.** Writing it as JSON is only tested. So is all that `GET /links/:id` shows, and the id and revision that a write replies with.
- **At time and memory.** The proofs say that a reply is right if there is one, and not that the server has the time or the memory to give it.

### Checked at run time
- Whenever a profile is loaded or made: its distances strictly increase and lie between the towers, and it's within the limits in NOTES.md, except that a stored one's ground may go down to -10,000 m. A name's length is checked too. Feet are checked as they'll be once they're rounded.
- At every write: the register has at most 10,000 links.

### Only tested
- The cache and the store do what the proofs suppose. A report, the plans, the list and the spreadsheet are each read during edits, with races, crashes and disk faults.
- What was acknowledged outlasts a crash, and a refused edit changes nothing.
- Of twenty surveys sent at once for one revision, exactly one is accepted. A survey isn't undone by antennas that race it. A 404 or a 400 comes before a 412, and a repeated write gets its first reply.
- Valid requests are accepted, a rename or a flag sets what was sent, and the JSON and the spreadsheet's cells show the right values. Generated runs of edits and power failures compare those replies with a plain list of links.
- A link gets the same replies whichever unit it came in. A profile that mixes the units is refused in the one that it uses more, and a refusal names a field as it was sent.
- A link that an earlier release stored with ground below -500 m still loads, and keeps its answers.
- The limits in NOTES.md, at their edges. The scripts in test/ send the built server the largest profiles and bodies, and fill its register.
- A copy that's taken and restored as described above has the register as it was.
- The advice on memory below, for ordinary registers and for those with the longest names, large profiles or many keys. slow/ tries the largest register, and the limit on an address's keys.
- A register that fills the server's memory is loaded again after a restart, and one of large profiles is still listed and downloaded in full.

## Time and memory
Answers are kept in memory, so the first list after a restart works them all out again. For the largest register, 10,000 links of 10,000 points, starting took 7 s, that list took 12 s, later lists took 0.05 s, and the server used 1.8 GB.

Plans aren't kept. The slowest profile of 10,000 points that was tried took 0.15 s, and twenty such requests at once took 0.75 s on four cores.

The server's memory limit is `STET_MEMORY`, or else the container's or the machine's. Give it this many megabytes, rounded up:

    100 + links / 25 + points / 15,000 + keys / 125

- `links` is the most links that the register will hold, and `points` is the most points that they'll have in all.
- `keys` is the most writes with an `Idempotency-Key` in any 24 hours, from all callers.

So 10,000 links of 640 points, all added in one day with a key each, need 100 + 400 + 427 + 80, which is `STET_MEMORY=1007M`. In a container, set `STET_MEMORY` too, and make the container's limit half as much again.

**The sum allows for four callers at once,** each with one request at a time, whatever the links are named. With it, they can fill, edit, list and download the register, also after a restart. With more callers or less memory, a request may get 503 or 507.

However much memory there is, an address gets 429 for a new key after 100,000 keys in a day. Its writes without a key still go ahead.
