# Critical K-Factor Register

This is an HTTP service for people who plan point-to-point microwave links. It keeps each link's terrain profile, and tells them which links will fade in bad weather, and how high the antennas must be to prevent that.

Air bends a radio beam, and planners allow for that by pretending that the earth's radius is k times its real one. That number is the **k-factor**. It's about 1.33 in ordinary air. In unusual air it falls, so the earth seems to bulge up into the beam. A beam also needs room around it, and the usual rule is to keep 60% of its first Fresnel zone clear of the ground.

A link's **critical k-factor** is the smallest factor, in hundredths, at which every point of its profile leaves that much room. Lower is better, since a link fades whenever k falls below it. The register's range is 0.01 to 10.00. A link that fails even at 10.00 is reported as `obstructed`, and has no factor.

## Running it

    stet build
    tmp/main

The server listens on 127.0.0.1:8080 and saves its data in data/. Set `HOST`, `PORT` or `DATA` to change that. **There are no accounts,** so anyone who can reach it can read, edit and remove any link.

The examples below run in order, in another terminal, on a server that has no data yet.

### Find a link's critical factor
Add a link, and ask for its factor. Distances are from tower A, ground heights are from sea level, and an antenna's height is from its tower's ground.

    curl 127.0.0.1:8080/links --json '{"name": "Ridge", "profile": {
      "length_m": 40000, "frequency_mhz": 6000,
      "tower_a": {"ground_m": 70, "antenna_m": 30},
      "tower_b": {"ground_m": 70, "antenna_m": 30},
      "points": [{"distance_m": 5000, "ground_m": 10}, {"distance_m": 20000, "ground_m": 50}]}}'
    curl 127.0.0.1:8080/links/1/critical-k

The second reply says that Ridge is clear down to 0.86:

    {"id":1,"name":"Ridge","revision":1,"flagged":false,"status":"clears","critical_k":0.86,"obstacle":{"distance_m":20000.00,"ground_m":50.00}}

The obstacle is the point nearest to tower A that fails one hundredth lower, or at 10.00 if the link is obstructed.

You can then list the links that fade when k falls to 0.67, flag one by hand, and download the register as a spreadsheet:

    curl '127.0.0.1:8080/links?fades_at=0.67'
    curl -X PATCH 127.0.0.1:8080/links/1 --json '{"flagged": true}'
    curl 127.0.0.1:8080/links.csv

### Raise the antennas
Ask how high the antennas must be to clear at 0.67, if tower A can bear 35 m and tower B 60 m. Asking changes nothing.

    curl '127.0.0.1:8080/links/1/antenna-plans?k=0.67&max_a_m=35&max_b_m=60'

The reply has three plans:

    {"id":1,"name":"Ridge","revision":1,"k":0.67,"margin_m":-10.27,"tightest":{"distance_m":20000.00,"ground_m":50.00},
     "raise_a":null,"raise_b":{"antenna_a_m":30.00,"antenna_b_m":50.54},"raise_both":{"antenna_a_m":35.00,"antenna_b_m":45.54},"k_at_limits":0.59}

- `margin_m` is the least room that any point leaves beyond 60% of the zone with the present antennas, rounded down to the centimeter. `tightest` is the nearest point to tower A that has that margin.
- `raise_a` and `raise_b` raise one antenna by the fewest centimeters that clear the link. `raise_both` raises both alike, except that one stops at its limit while the other goes on. They give heights and not rises, and a plan that can't clear the link within the limits is `null`.
- `k_at_limits` is the critical factor with both antennas at their limits, or `null` if the link would still be obstructed.

Set the antennas to one of those plans. That makes revision 2, whose factor is 0.67:

    curl -X PUT 127.0.0.1:8080/links/1/antennas -H 'If-Match: "1"' --json '{"antenna_a_m": 35, "antenna_b_m": 45.54}'

`If-Match` names the revision that you read. If the link has moved on since, you get 412 with its present revision, and nothing changes. Every `PUT`, `PATCH` and `DELETE` heeds it. Without it, the later edit wins.

### Send a new survey
A survey replaces the whole profile, including any antennas that were set, and drops the link's stored answer. This makes revision 3:

    curl -X PUT 127.0.0.1:8080/links/1/profile -H 'If-Match: "2"' --json '{
      "length_m": 40000, "frequency_mhz": 6000,
      "tower_a": {"ground_m": 70, "antenna_m": 30},
      "tower_b": {"ground_m": 70, "antenna_m": 30},
      "points": [{"distance_m": 5000, "ground_m": 10}, {"distance_m": 20000, "ground_m": 60}]}'

Its distances have to strictly increase, and lie between the towers. NOTES.md has the other limits, and says what a refusal tells you.

A survey, or a new link's profile, may be in feet, with `_ft` in place of every `_m`. This link's factor is 0.85:

    curl 127.0.0.1:8080/links --json '{"name": "Mesa", "profile": {
      "length_ft": 131000, "frequency_mhz": 6000,
      "tower_a": {"ground_ft": 230, "antenna_ft": 100},
      "tower_b": {"ground_ft": 230, "antenna_ft": 100},
      "points": [{"distance_ft": 16400, "ground_ft": 33}, {"distance_ft": 65500, "ground_ft": 164}]}}'
    curl 127.0.0.1:8080/links/2/critical-k

A foot is exactly 0.3048 m. Each length is rounded to the nearest centimeter, and an exact half goes away from zero. Only the meters are kept, so every reply is in meters, and so are the requests for plans and for setting the antennas.

### Beware of "no data" heights
Maps mark missing ground with a code such as -9999. A survey with any ground below -500 m gets 400, since no dry land is that low. **A code above that limit, such as -999 ft, is taken as ground,** and can make a link look safer than it is. Over water, give the height of the water's surface, and not of its bed.

**Survey again any link that an earlier release stored with ground below -500 m.** It keeps that ground, and a factor that may be too good, until its next survey. Nothing points such links out, so look at their ground in `GET /links/:id`.

## Routes
| Route | What it does |
|-|-|
| `POST /links` | Adds a link, from its `name` and `profile`. |
| `GET /links/:id` | Shows a link and its profile. |
| `PUT /links/:id/profile` | Replaces the profile with the body. |
| `PUT /links/:id/antennas` | Sets the two antennas' heights, which may be lower than they were. |
| `PATCH /links/:id` | Sets `name` or `flagged`. |
| `DELETE /links/:id` | Removes a link. |
| `GET /links/:id/critical-k` | Reports the link's factor. |
| `GET /links/:id/antenna-plans` | Says how high the antennas must be to clear at `?k=`. Each of the limits `max_a_m` and `max_b_m` runs from its antenna's present height to 10,000, which is the default. |
| `GET /links` | States the range, and reports every link, worst first. `?flagged=` and `?fades_at=` filter the list. |
| `GET /links.csv` | Gives the same list as a spreadsheet, with the same filters. |
| `GET /healthz` | Says whether the server is up. |

## The rule
A point that is d1 and d2 from the towers, on a link of length D, is clear at a factor k if

    beam − ground − d1 × d2 / (2 × k × 6,371 km)  ≥  0.6 × √(wavelength × d1 × d2 / D)

where the beam is the straight line between the antennas. At k = 0 no point is clear, which is why the range starts at 0.01. Only the sampled points are judged, and not the ground between them.

## What's proved, and what's only tested
These are proved for every input. The first two are proved against the rule above, in exact fractions.

- **Factors.** A factor that's worked out is within the range, and every point is clear at it. The obstacle is the nearest point to tower A that fails one hundredth lower. A link is obstructed only if no factor in the range clears it.
- **Plans.** A plan keeps within the limits, lowers no antenna and clears every point at `k`, and no smaller rise does. It's `null` only if no rise of its kind would do. The margin, the tightest point and `k_at_limits` are as described above.
- **Surveys.** A survey whose fields are in range becomes a profile just if its distances strictly increase and are short of tower B. The profile has every point that was sent, and feet become their nearest centimeters. No route stores ground below -500 m, except by leaving a link's terrain as it was.
- **Edits.** No route changes a profile without raising its revision, or uses an id again. An edit or a removal changes no other link, and goes ahead only if its `If-Match` allows the link's revision. Setting the antennas leaves the terrain alone.
- **Reports.** Provided that the cache gives back what it was given, a report is right for the revision that it names. The list then has just the links that its filters ask for, worst first, and the spreadsheet has a row for each.

The proofs stop at the following, which are only tested.

- **The cache and the store.** The proofs take their word for what they keep. Tests with races, crashes and disk faults check that an acknowledged edit is never lost, and that no answer from an earlier revision is returned after it. The proofs don't cover data that's put back to an earlier state.
- **Requests and replies.** Tests check how a request is read, including its unit and its limits, that valid ones are accepted, and what a refusal says. They also check the JSON that's sent back, the spreadsheet's cells, and that a repeated write gets its first reply.
- **Running the server.** Tests check that an earlier release's data loads, and the advice below on copies and memory. No proof says that the server has the time or the memory to reply.

The limits on a profile, a name and the number of links are checked as the server runs.

`stet prove` runs the proofs, and `stet test --scripts` runs the tests. Those of the whole server are in src/scenes/, with a file for each subject. The scripts in test/ send the built server the largest inputs, and slow/ has one that takes minutes.

## Copying and restoring the data
To take a copy, stop the server with Ctrl-C or SIGTERM, and wait for it to exit. Copy the whole data folder to a new name, and start the server again. Keep the copy on another disk or machine.

    cp -a data data-copy

To restore it, stop the server, put the copy in place of the whole folder, and start the server. Don't mix the two folders' files.

    mv data data-replaced
    cp -a data-copy data

**A restored register gives out ids and revisions again.** It has lost every write since the copy, so link 2 at revision 1 can come to mean another link, or another profile. A `DELETE` or an edit that was meant for the earlier one then goes ahead, even with `If-Match`. The same happens if a data file is cut short after a crash, since the server may then start without its later writes. The server can't tell that either has happened.

**So after either, callers must read their links again** before they write. They should drop every id, revision and answer that they've kept, and find their links in `GET /links`. They shouldn't retry an earlier write either, since the `Idempotency-Key` of a lost write is forgotten too.

## Time and memory
Answers are kept in memory, so the first list after a restart works them all out again. For the largest register, 10,000 links of 10,000 points, starting took 7 s, that list took 12 s, later lists took 0.05 s, and the server used 1.8 GB.

Plans aren't kept. The slowest profile of 10,000 points that was tried took 0.15 s, and twenty such requests at once took 0.75 s on four cores.

The server's memory limit is `STET_MEMORY`, or else the container's or the machine's. Give it this many megabytes, rounded up:

    100 + links / 25 + points / 15,000 + keys / 125

- `links` is the most links that the register will hold, and `points` is the most points that they'll have in all.
- `keys` is the most writes with an `Idempotency-Key` in any 24 hours, from all callers.

So 10,000 links of 640 points, all added in one day with a key each, need 100 + 400 + 427 + 80, which is `STET_MEMORY=1007M`. In a container, set `STET_MEMORY` too, and make the container's limit half as much again.

**The sum allows for four callers at once,** each with one request at a time, whatever the links are named. With it, they can fill, edit, list and download the register, also after a restart. With more callers or less memory, a request may get 503 or 507.

However much memory there is, an address gets 429 for a new key after 100,000 keys in a day. Its writes without a key still go ahead.
