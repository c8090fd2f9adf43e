# Notes

## Open questions about the spec
- **What is the register's range?** The spec speaks of one and doesn't give it. It's 0.01 to 10.00. It starts at 0.01 because at 0 the bulge has no bound, so "one hundredth lower it fails" is true even of the best link.
- **What does a link report if it fails even at 10.00?** No number would be true of it, so its profile is accepted, and it's reported as `obstructed`, with no factor.
- **Is a point at a tower "between the two towers"?** It isn't. The ground under a tower is given with that tower.
- **Who may use the register?** The spec names no accounts, so anyone who can reach the server may read and edit all of it.
- **Who flags a link?** A planner does, by hand. The register helps by listing the links that fade at a given factor.
- **What about a read that overlaps an edit?** It answers for the register as it stood at one moment during that read, and names the revision. A read that starts after an edit was acknowledged always sees that edit.
- **Should an edit be refused if someone else has edited the link since it was read?** It isn't, and `If-Match` is ignored. So the later of two surveys replaces the earlier without warning, and the earlier can't be recovered.
- **Should a misspelled filter be refused?** It's ignored, so `?fade_at=0.67` lists every link.
- **Should the list come in pages?** It's sent whole. So a server whose memory is nearly full of links may answer 503 for a long list or spreadsheet, while single links can still be read and removed.
- **Do planners use spreadsheets in other languages?** Only English month names are known, so a name such as MAI12 has no '. Marking every name that has a digit would cover them all, but Excel shows the mark.

## Rules that must always hold
1. A profile is accepted only if its distances strictly increase, and all of them lie between the two towers.
2. A reported factor is within the register's range.
3. At the reported factor, every point leaves 60% of the first Fresnel zone clear. One hundredth lower, some point doesn't.
4. A link is called obstructed only if no factor in the range clears it.
5. After a profile is edited, nobody is given an answer that was worked out from an earlier revision, or from another link.
6. A change that was acknowledged is never lost, and one that was refused changes nothing.
7. Of several points that could be named as the obstacle, the one nearest to tower A is.
8. After a restart, the server can load whatever register it accepted, in the same memory.

## Other rules
- A profile has 1 to 10,000 points, and a request that carries one may be 2 MB.
- A link is up to 1,000 km long, its ground is within 10,000 m of sea level, its antennas are 0 to 10,000 m high, and its frequency is 1 to 1,000,000 MHz.
- A number with too many decimal places is refused, and never rounded.
- A name has 1 to 200 characters, counted as Unicode code points, and two links may share one.
- The register holds 10,000 links, and one more gets 409.
- In a list, obstructed links come first, then higher factors, and ties are in order of id.
- Every `PUT` of a profile makes a new revision, even if nothing differs. Of two edits, the later one wins, and earlier revisions aren't kept.
- A write that's repeated within a day, with the same `Idempotency-Key` header and from the same address, gets the first reply again, and makes no new link or revision. A different request under that key gets 409.
- Renaming or flagging a link keeps its revision and its answer. A new profile keeps its flag.
- In the spreadsheet, an obstructed link's factor is blank, and a name that could be taken for a formula, a number, a date or a time has a ' before it, as MAR12 does and Site 4 doesn't.
