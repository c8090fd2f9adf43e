# Critical K-Factor Register

An HTTP service that stores the terrain profiles of point-to-point microwave links, and reports each link's **critical k-factor**: the smallest effective-earth factor, in hundredths, at which every point leaves 60% of the first Fresnel zone clear. Lower is better.

The register's range is **0.01 to 10.00**. A link that fails even at 10.00 is `obstructed`, and has no factor.

## Running it

    stet build
    tmp/main

It listens on 127.0.0.1:8080 and saves its data in data/. Set `HOST`, `PORT` or `DATA` to change that. **There are no accounts,** so anyone who can reach it can read and edit the register.

Add a link, and ask for its factor:

    curl 127.0.0.1:8080/links --json '{"name": "Ridge", "profile": {
      "length_m": 40000, "frequency_mhz": 6000,
      "tower_a": {"ground_m": 70, "antenna_m": 30},
      "tower_b": {"ground_m": 70, "antenna_m": 30},
      "points": [{"distance_m": 5000, "ground_m": 10}, {"distance_m": 20000, "ground_m": 50}]}}'
    curl 127.0.0.1:8080/links/1/critical-k

The answer names the obstacle, which is a point that fails one hundredth lower, or at 10.00 if the link is obstructed:

    {"id":1,"name":"Ridge","revision":1,"flagged":false,"status":"clears","critical_k":0.86,"obstacle":{"distance_m":20000.00,"ground_m":50.00}}

Find the links that fade when k falls to 0.67, flag one, and download the register:

    curl '127.0.0.1:8080/links?fades_at=0.67'
    curl -X PATCH 127.0.0.1:8080/links/1 --json '{"flagged": true}'
    curl 127.0.0.1:8080/links.csv

| Route | What it does |
|-|-|
| `POST /links` | Adds a link, from its `name` and `profile` |
| `GET /links/:id` | Shows a link and its profile |
| `PUT /links/:id/profile` | Replaces the profile with the body, raises the revision and drops the stored answer |
| `PATCH /links/:id` | Sets `name` or `flagged` |
| `DELETE /links/:id` | Removes a link |
| `GET /links/:id/critical-k` | Reports the link's factor |
| `GET /links` | States the range, and reports every link, worst first. `?flagged=` and `?fades_at=` filter the list |
| `GET /links.csv` | The same list as a spreadsheet, with the same filters |
| `GET /healthz` | Says whether the server is up |

Distances are from tower A, ground heights from sea level, and antenna heights from the tower's ground. Meters may have two decimal places, and megahertz three. NOTES.md has the limits.

## The rule
A point that is d1 and d2 from the towers, on a link of length D, is clear at a factor k if

    beam − ground − d1 × d2 / (2 × k × 6,371 km)  ≥  0.6 × √(wavelength × d1 × d2 / D)

where the beam is the straight line between the antennas. At k = 0 no point is clear. Only the sampled points are judged, and not the ground between them.

## What's proved, and what isn't
**Proved,** for every profile, against that rule in exact fractions (src/textbook.stet):
- A factor that's worked out is within the range. Every point is clear at it, and the obstacle fails one hundredth lower.
- Within the range, a link fades at every factor below its own and at no other. An obstructed link fades at all of them.
- A link never gets a factor if a point's ground reaches the line between its antennas.
- Working out a factor always ends, and never overflows.

It's also proved that no route can change a profile without raising its revision, or give a link an id that was used before. Those proofs take the store's word for what it saves.

**Checked at run time,** whenever a profile is read or made: its distances strictly increase, and lie between the towers.

**Only tested:**
- No answer from an earlier revision is returned after an edit. Answers are kept by id and revision, so this rests on the proofs about those, but the cache itself is only tested, with races, crashes and disk faults.
- The replies and the spreadsheet show the factor that was worked out, in the right order and under the right filters.
- What was acknowledged outlasts a crash, and a refused edit changes nothing.

Answers are kept in memory, so the first list after a restart works them all out again. For the largest register, 10,000 links of 10,000 points, that took 12 s, later lists took 0.05 s, and the server used 2 GB.
