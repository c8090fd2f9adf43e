# Notes

## Open questions about the spec
None.

## Rules that must always hold
1. A survey is accepted only if its distances strictly increase, all of them lie between the two towers, and no point or tower has ground below -500 m.
2. A survey that's accepted in feet is stored with every point, and each length is the nearest centimeter to the feet. A link's answers depend only on what's stored, and not on the unit that it came in.
3. A reported factor is within the register's range. At it, every point leaves 60% of the first Fresnel zone clear, and one hundredth lower some point doesn't. A link is called obstructed only if no factor in the range clears it. Of several points that could be named as the obstacle, the one nearest to tower A is.
4. A plan keeps within the limits, lowers no antenna, and clears every point at `k` by that same rule. With a centimeter less of rise, if it has any, some point fails. It's `null` only if no rise of its kind would do. Asking for plans changes nothing that anyone is told later.
5. What's said of a link is wholly for the link and revision that it names, and for what was asked. That revision is never one that was replaced before the request began.
6. A list or a spreadsheet is never given with a filter that was sent and ignored.
7. A change that was acknowledged is never lost, and one that was refused changes nothing.
8. A write that names a revision never changes or removes a link that's at another revision. Of several surveys or antenna heights sent at once for the same revision, at most one is accepted.
9. Setting the antennas never changes the terrain, or undoes a survey that arrives at the same time.
10. After a restart, the server can load whatever register it accepted, in the same memory. That includes links with ground below -500 m, which keep their answers and can be edited and removed.
11. A register with the memory that README.md advises can be filled, edited, listed and downloaded, also after a restart.

Rules 5, 7 and 8 suppose that the data isn't put back to an earlier state. README.md says what happens if it is.

## Other rules
### Limits
- The register holds 10,000 links, and one more gets 409.
- A name has 1 to 200 characters, counted as Unicode code points, and two links may share one.
- A profile has 1 to 10,000 points. A link is up to 1,000 km long, its ground is up to 10,000 m high, its antennas are 0 to 10,000 m high, and its frequency is 1 to 1,000,000 MHz. A point at a tower isn't between the towers.
- Meters, feet and factors may have two decimal places, and megahertz three. A number with more is refused, and never rounded.
- The limits and rule 1 apply to feet once they're rounded to the centimeter. So an antenna of -0.01 ft is accepted as 0.00 m, and a survey is refused if two points round to the same distance, or one rounds onto a tower.
- A body that has a profile or sets the antennas may be 2,000,000 bytes, and any other 65,536. A larger one gets 413.

### Refusals
- A profile is read in feet if it has more lengths in feet than in meters, and otherwise in meters. A length in the other unit is an unknown field. A refusal names fields, and gives their ranges, in the unit that the profile is read in.
- A refusal for a misplaced point has, in `field`, the distance of the first point that isn't beyond the one before it or isn't short of tower B. Points are counted from 0, as in `points[7000].distance_m`, with `profile.` in front on `POST /links`. The message says which rule was broken. A field that's missing, unknown or out of range is reported first.
- Only the list, the spreadsheet and the plans read a query. A parameter that's unknown, empty, repeated or out of range gets 400, with its name in `field`, and so does a missing `k`. Case matters in a name, and a bare `?` is no filter.
- A bad survey, bad heights or a bad query gets its 400 before a missing link's 404, except for a limit that's below the present antenna. Any 400 or 404 comes before a 412.

### Edits
- Every `PUT` makes a new revision, even if nothing differs, and keeps the link's name and flag. Earlier revisions aren't kept. A rename or a flag keeps the revision and its answer.
- `If-Match` is `*`, which matches any revision, or a list of one or more revisions in double quotes, spelled as replies give them. Any other item, such as `W/"2"`, `2`, `"02"` or a `*` in a list, matches nothing, though the rest of its list still can. An empty `If-Match` matches nothing.
- A write that's repeated within a day, with the same `Idempotency-Key` header and from the same address, gets the first reply again, and makes no new link or revision. That holds though the revision has moved on, and whatever `If-Match` the repeat has. A different method, path or body under that key gets 409, even if it's the same survey in the other unit.

### The list and the spreadsheet
- Obstructed links come first, then higher factors, and ties are in order of id.
- A list that overlaps an edit shows the register as it stood at one moment during that request.
- The list is sent whole. So a server that's short of memory may answer 503 for a long list or spreadsheet, while single links can still be read and removed.
- In the spreadsheet, an obstructed link's factor is blank, and a name that could run as a formula has a ' before it.
- So does a name that looks like a number, a date or a time, but that's a guess, and it misses some. `$5`, `3-12`, `MAR12`, `Sept 3` and `1 PM` are marked, and `Site 4` and a plain `12` aren't. It misses other currency signs, weekdays, times with periods in them and months that aren't in English, so a spreadsheet may convert `£5`, `Mon 12 Mar 2027`, `10:00 a.m.` or `MAI12`.
