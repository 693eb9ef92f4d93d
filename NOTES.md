# Notes

## Open questions about the spec
- **Does the threshold bar a party from district seats too?** Countries differ, so commissioners have to say which when they set it. Either way it's a share of the nation's valid votes.
- **How many balancing seats are there?** Commissioners set a fixed number. Parliament doesn't grow to make up for a party that won more than its share in the districts.
- **When is a result final?** The spec has no declaration, so nothing freezes one. Sheets can be corrected and the rules changed at any time, and observers can see each such change.
- **May lots be drawn before every station has reported?** They may, since a station might never report. The drawing only holds for that exact tie.
- **Are observers the public?** Here they're accredited, and need a token like everyone else.
- **Is there more than one election?** One database holds one election.

## Rules that must always hold
1. A sheet counts only when a supervisor has verified it, and its votes and spoiled papers equal the ballots cast.
2. No station is counted twice, and every total is the sum of the stations shown under it.
3. Each seat goes to the highest votes-per-divisor figure, compared exactly, and no more seats are given than there are.
4. No party loses a seat to an equal figure, except by a recorded drawing of lots. A tie is drawn only once.
5. Balancing never removes a district seat.
6. A party under the threshold gets none of the seats that the threshold guards.
7. Nobody does another role's job, and nobody rewrites a sheet, a version of the rules or a drawing.

## Other rules
