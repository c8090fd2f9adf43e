# Notes

## Open questions about the spec
- **What is the register's range?** The spec speaks of one and doesn't give it. It's 0.01 to 10.00. It starts at 0.01 because at 0 the bulge has no bound, so "one hundredth lower it fails" is true even of the best link.
- **What does a link report if it fails even at 10.00?** No number would be true of it, so its profile is accepted, and it's reported as `obstructed`, with no factor.
- **Is a point at a tower "between the two towers"?** It isn't. The ground under a tower is given with that tower.
- **Who may use the register?** The spec names no accounts, so anyone who can reach the server may read and edit all of it.
- **Who flags a link?** A planner does, by hand. The register helps by listing the links that fade at a given factor.
- **What about a read that overlaps an edit?** It answers for the register as it stood at one moment during that read, and names the revision. A read that starts after an edit was acknowledged always sees that edit.

## Rules that must always hold
1. A profile is accepted only if its distances strictly increase, and all of them lie between the two towers.
2. A reported factor is within the register's range.
3. At the reported factor, every point leaves 60% of the first Fresnel zone clear. One hundredth lower, some point doesn't.
4. A link is called obstructed only if no factor in the range clears it.
5. After a profile is edited, nobody is given an answer that was worked out from an earlier revision, or from another link.
6. A change that was acknowledged is never lost, and one that was refused changes nothing.
