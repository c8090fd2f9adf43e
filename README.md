# Critical K-Factor Register

An HTTP service that stores the terrain profiles of point-to-point microwave links, and reports each link's **critical k-factor**: the smallest effective-earth factor, in hundredths, at which every point leaves 60% of the first Fresnel zone clear. Lower is better.

The register's range is **0.01 to 10.00**. A link that fails even at 10.00 is `obstructed`, and has no factor.

## Running it

    stet build
    tmp/main

It listens on 127.0.0.1:8080 and saves its data in data/. Set `HOST`, `PORT` or `DATA` to change that. **There are no accounts,** so anyone who can reach it can read and edit the register.

Add a link, and ask for its factor:

    curl 127.0.0.1:8080/links --json '{"name": "Ridge", "profile": {
      "length_m": 40000, "frequency_mhz": 6000,
      "tower_a": {"ground_m": 70, "antenna_m": 30},
      "tower_b": {"ground_m": 70, "antenna_m": 30},
      "points": [{"distance_m": 5000, "ground_m": 10}, {"distance_m": 20000, "ground_m": 50}]}}'
    curl 127.0.0.1:8080/links/1/critical-k

The answer names the obstacle, which is the point nearest to tower A that fails one hundredth lower, or at 10.00 if the link is obstructed:

    {"id":1,"name":"Ridge","revision":1,"flagged":false,"status":"clears","critical_k":0.86,"obstacle":{"distance_m":20000.00,"ground_m":50.00}}

Find the links that fade when k falls to 0.67, flag one, and download the register:

    curl '127.0.0.1:8080/links?fades_at=0.67'
    curl -X PATCH 127.0.0.1:8080/links/1 --json '{"flagged": true}'
    curl 127.0.0.1:8080/links.csv

Send a new survey. `If-Match` names the revision that you read, so if someone else has replaced the profile since, you get 412 and nothing changes:

    curl -X PUT 127.0.0.1:8080/links/1/profile -H 'If-Match: "1"' --json '{
      "length_m": 40000, "frequency_mhz": 6000,
      "tower_a": {"ground_m": 70, "antenna_m": 30},
      "tower_b": {"ground_m": 70, "antenna_m": 30},
      "points": [{"distance_m": 5000, "ground_m": 10}, {"distance_m": 20000, "ground_m": 60}]}'

That makes revision 2, so sending it again gives:

    {"error":"bad_condition","message":"If-Match doesn't match the link, which is at revision 2"}

`PATCH` and `DELETE` heed `If-Match` too. Without it, the later edit wins.

| Route | What it does |
|-|-|
| `POST /links` | Adds a link, from its `name` and `profile` |
| `GET /links/:id` | Shows a link and its profile |
| `PUT /links/:id/profile` | Replaces the profile with the body, raises the revision and drops the stored answer |
| `PATCH /links/:id` | Sets `name` or `flagged` |
| `DELETE /links/:id` | Removes a link |
| `GET /links/:id/critical-k` | Reports the link's factor |
| `GET /links` | States the range, and reports every link, worst first. `?flagged=` and `?fades_at=` filter the list. Any other parameter, or an empty filter, gets 400 |
| `GET /links.csv` | The same list as a spreadsheet, with the same filters |
| `GET /healthz` | Says whether the server is up |

Distances are from tower A, ground heights from sea level, and antenna heights from the tower's ground. Meters may have two decimal places, and megahertz three. NOTES.md has the limits.

## The rule
A point that is d1 and d2 from the towers, on a link of length D, is clear at a factor k if

    beam − ground − d1 × d2 / (2 × k × 6,371 km)  ≥  0.6 × √(wavelength × d1 × d2 / D)

where the beam is the straight line between the antennas. At k = 0 no point is clear. Only the sampled points are judged, and not the ground between them.

## What's proved, and what isn't
### Proved
**The factor,** for every profile, against that rule in exact fractions (src/textbook.stet, src/clearance.stet):
- A factor that's worked out is within the range. Every point is clear at it, and the obstacle fails one hundredth lower. An obstructed link's obstacle fails at 10.00.
- Of the points that fail there, the obstacle is the nearest to tower A.
- Within the range, a link fades at every factor below its own and at no other. An obstructed link fades at all of them.
- A link never gets a factor if a point's ground reaches the line between its antennas.
- Working out a factor always ends, and never overflows.

**Edits** (src/state.stet, src/links.stet):
- No route can change a profile without raising its revision, or give a link an id that was used before. So once an id and revision have stood for a profile, they never stand for another, even after a removal.
- Adding a link or replacing its profile stores the profile that was sent. No write changes another link, and a rename or a flag keeps the revision.
- A survey, a rename, a flag or a removal goes ahead only if its `If-Match` allows the revision that the link is at in that same write. One that's refused for its revision leaves the link as it was. Once a survey that names one revision is accepted, the link is no longer at it.
- An `If-Match` allows a revision only if it's `*`, or has that revision in quotes as one of its items (src/if_match.stet). Fetching the header, and that such an item is always accepted, are only tested.

**What goes into the cache** (src/rows.stet, src/factors.stet):
- An answer is asked for and kept under the id and revision of a link that was read from the store, and what's kept is right for that link's profile. Nothing else puts an answer there.

**The replies, provided that the cache gives back what was kept under a key** (src/reports.stet):
- A report has the id, name, revision and flag of the link that was read, and its `status`, `critical_k` and `obstacle` are right for that link's profile.
- The list has one such report for each link that its filters ask for, and no other. Obstructed links come first, then higher factors, and ties are in order of id.
- After its headings, the spreadsheet has one row for each link of that list, in the same order.
- Neither is given if the query has a parameter other than `flagged` and `fades_at`. Finding the query in the request, reading the two values and refusing an empty one are only tested.

### Where the proofs stop
- **At the cache.** Its library makes no claim about what it returns. So "after an edit, no answer from an earlier revision is returned" is proved only if the cache keeps its keys apart and gives an answer back unchanged.
- **At the store.** They take its word for what it saves and reads, and that a read sees every edit that was acknowledged before it began.
- **At the handlers.** They begin with a request that has been parsed, and end with a reply's fields, before those are written as JSON or as cells.
- **At time and memory.** They say that a reply is right if there is one, and not that the server has the time or the memory to give it.

### Checked at run time
- Whenever a profile is read or made: its distances strictly increase and lie between the towers, and it's within the limits in NOTES.md. So is a name's length.
- At every write: the register has at most 10,000 links.

### Only tested
- The cache and the store do what the proofs suppose. A report, the list and the spreadsheet are each read during edits, with races, crashes and disk faults.
- What was acknowledged outlasts a crash, and a refused edit changes nothing.
- Of twenty surveys sent at once for one revision, exactly one is accepted. A 404 or a 400 comes before a 412, and a repeated write gets its first reply.
- Valid requests are accepted, a rename or a flag sets what was sent, and the JSON and the spreadsheet's cells show the right values. Generated runs of edits and power failures compare those replies with a plain list of links.
- The limits in NOTES.md, at their edges. The scripts in test/ send the built server the largest profiles and bodies, and fill its register.
- A register that fills the server's memory is loaded again after a restart, and one of large profiles is still listed and downloaded in full.

## Time and memory
Answers are kept in memory, so the first list after a restart works them all out again. For the largest register, 10,000 links of 10,000 points, starting took 7 s, that list took 12 s, later lists took 0.05 s, and the server used 1.8 GB.

The server's memory limit is the machine's, the container's or `STET_MEMORY`. Allow twice what the register uses, which is about 20 bytes for each point. At three quarters of the limit, new links are refused, and a long list may be too.
