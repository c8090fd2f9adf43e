# Notes

## Open questions about the spec
None.

## Rules that must always hold
1. A profile is accepted only if its distances strictly increase, and all of them lie between the two towers.
2. A reported factor is within the register's range.
3. At the reported factor, every point leaves 60% of the first Fresnel zone clear. One hundredth lower, some point doesn't.
4. A link is called obstructed only if no factor in the range clears it.
5. After a profile is edited, nobody is given an answer that was worked out from an earlier revision, or from another link.
6. A change that was acknowledged is never lost, and one that was refused changes nothing: not the profile, the revision, the labels or the reported factor.
7. Of several points that could be named as the obstacle, the one nearest to tower A is.
8. After a restart, the server can load whatever register it accepted, in the same memory.
9. A write that names a revision never changes or removes a link that's at another revision. Of several profiles or antenna heights sent at once for the same revision, at most one is accepted.
10. A list or a spreadsheet is never given with a filter that was sent and ignored.
11. A plan keeps within the limits, lowers no antenna, and clears every point at `k` by the same rule as the critical factor. With a centimeter less of rise, if it has any, some point fails. It's `null` only if no rise of its kind would do.
12. Asking for plans changes nothing that anyone is told later. Each reply is wholly for the revision that it names, and for the `k` and limits that were sent, and never for a revision that was replaced before the request began.
13. Setting the antennas never changes the terrain, or undoes a survey that arrives at the same time.
14. Of a profile that's accepted in feet, every point that was sent is stored, and each stored length is the nearest centimeter to the feet that were sent.
15. A link's answers depend only on what's stored, and not on the unit that it came in.
16. No survey with ground below -500 m is accepted, at a point or a tower. A link that's already stored with lower ground still loads and keeps its answers, and can be renamed, flagged, removed and given new antennas.
17. A register with the memory that README.md advises can be filled, edited, listed and downloaded, also after a restart.

Rules 5, 6 and 9 suppose that the data isn't put back to an earlier state. A restored copy, or a data file that was cut short after a crash, loses the later writes, and their ids and revisions are given out again. The server can't tell, so callers must then read their links again.

## Other rules
- The register's range is 0.01 to 10.00. It starts at 0.01 because at 0 the bulge has no bound, so "one hundredth lower it fails" is true even of the best link.
- A profile that fails even at 10.00 is accepted, and its link is reported as `obstructed`, with no factor.
- A point at a tower isn't between the towers, and is refused. The ground under a tower is given with that tower.
- There are no accounts, so anyone who can reach the server may read and edit the whole register.
- Only a planner flags a link, by hand.
- A read that overlaps an edit answers for the register as it stood at one moment during that read, and names the revision. A read that starts after an edit was acknowledged always sees that edit.
- A profile has 1 to 10,000 points, and a request that carries one, or that sets its antennas, may be 2 MB.
- A link is up to 1,000 km long, a survey's ground is from -500 to 10,000 m, its antennas are 0 to 10,000 m high, and its frequency is 1 to 1,000,000 MHz.
- A number with too many decimal places is refused, and never rounded. Feet may have two.
- Those limits, and rule 1, apply to feet once they're rounded to the centimeter. So an antenna of -0.01 ft is accepted as 0.00 m. If two points round to the same distance, or one rounds onto a tower, the profile is refused, since no point may be dropped or moved.
- A profile is read in feet if it has more lengths in feet than in meters, and otherwise in meters. A length in the other unit is an unknown field. A refusal of a profile in feet names its fields, and gives their ranges, in feet.
- A refusal for a misplaced point has, in `field`, the distance of the first point, in the order sent, that isn't beyond the one before it or isn't short of tower B. It's named in the unit that was sent, counted from 0, and begins with `profile.` on `POST /links`. The message says which rule was broken. A field that's missing, unknown or out of range is reported first.
- A name has 1 to 200 characters, counted as Unicode code points, and two links may share one.
- The register holds 10,000 links, and one more gets 409.
- In a list, obstructed links come first, then higher factors, and ties are in order of id.
- The list is sent whole. So a server with less memory than README.md advises may answer 503 for a long list or spreadsheet, while single links can still be read and removed.
- On the list and the spreadsheet, a query parameter other than `flagged` and `fades_at` gets 400, with its name in `field`, and case matters. So does a filter that has an empty value, or none. A bare `?` is no filter.
- On the antenna plans, a parameter that's unknown, empty, repeated or out of range gets 400, with its name in `field`, and so does a missing `k`. Those come before a missing link's 404, except for a limit that's below the present antenna, which can't be known without the link. The other routes ignore a query.
- Every `PUT` of a profile or of the antennas makes a new revision, even if nothing differs, and earlier revisions aren't kept. Without `If-Match`, the later of two edits wins. A profile includes its antennas, so a later survey replaces heights that were set.
- A `PUT`, `PATCH` or `DELETE` with `If-Match` goes ahead only if the link is at a revision that it names when the write is made. Otherwise it gets 412, with a message that gives the present revision. A missing link's 404 and a bad body's 400 come first.
- `If-Match` is `*`, which matches any revision, or a list of one or more revisions in double quotes, spelled as replies give them. Any other item, such as `W/"2"`, `2`, `"02"` or a `*` in a list, matches nothing, though the rest of its list still can. An empty `If-Match` matches nothing.
- A write that's repeated within a day, with the same `Idempotency-Key` header and from the same address, gets the first reply again, and makes no new link or revision. That holds though the revision has moved on, and whatever `If-Match` the repeat has. A different method, path or body under that key gets 409, even if it's the same survey in the other unit.
- Renaming or flagging a link keeps its revision and its answer. A new profile or new antennas keep its name and its flag.
- In the spreadsheet, an obstructed link's factor is blank, and a name that could be taken for a formula, a number, a date or a time has a ' before it, as MAR12 does and Site 4 doesn't. Only English month names count, so MAI12 has none.
