# Notes

## Open questions about the spec
- **Does the threshold bar a party from district seats too?** Countries differ, so commissioners have to say which when they set it. Either way it's a share of the nation's valid votes.
- **How many balancing seats are there?** Commissioners set a fixed number. Parliament doesn't grow to make up for a party that won more than its share in the districts.
- **When is a result final?** The spec has no declaration, so nothing freezes one. Sheets can be corrected and the rules changed at any time, and observers can see each such change.
- **May lots be drawn before every station has reported?** They may, since a station might never report. The drawing only holds for that exact tie.
- **Is a party with no votes in a district a rival for its last seat?** Here it isn't, so the closest margin can look wider than it is. With 500, 400 and 0 votes for two Sainte-Laguë seats, the closest is shown as 701 votes short, though the third party needed 401.
- **Should a tie be drawn again if it's now for more seats, or fewer?** Here the first order stands, so commissioners who change the number of balancing seats already know who gains. They can also get a second drawing, by a threshold that bars one of the tied parties.
- **May the register change once sheets are coming in?** Here it may, and keeps no history. A commissioner can change a district's seats after reading its pending sheets, or delete a station that hasn't reported, which can make a result `complete`. The alternative is to freeze the register, or to keep its versions as for the rules.
- **How is a station that was registered by mistake closed, once it has a sheet?** It can't be deleted, even if that sheet was rejected. The result stays provisional until a sheet of zeros is verified for it.
- **Is a result complete while a correction waits for review?** Here it is, since every station has a verified sheet.
- **Are observers the public?** Here they're accredited, and need a token like everyone else.
- **Is there more than one election?** One database holds one election.

## Rules that must always hold
1. A sheet counts only when a supervisor has verified it, and its votes and spoiled papers equal the ballots cast.
2. No station is counted twice, and every total is the sum of the stations shown under it.
3. Each seat goes to the highest votes-per-divisor figure, compared exactly, and no more seats are given than there are.
4. No party loses a seat to an equal figure, except by a recorded drawing of lots. A tie is drawn only once.
5. Balancing never removes a district seat.
6. A party under the threshold gets none of the seats that the threshold guards.
7. Nobody does another role's job, and nobody rewrites a sheet, a version of the rules or a drawing.
8. Nothing is saved by a token once the admin has been told that it's revoked or replaced.

## Other rules
- An account has one role for good. The admin can change nothing but accounts, and still has to be trusted, since they can issue a token for any of the others.
- An account's writes take turns. Revoking or replacing its token waits for those that are under way, and the rest get 401.
- An id is 1 to 40 lower-case letters, digits or hyphens. A station's is unique across the nation.
- There can be 200 parties and 1,000 districts. A district has 1 to 1,000 seats, all of them together 5,000, and there can be 1,000 balancing seats. A number on a sheet is at most 10,000,000.
- Every party stands in every district. One that's left off a sheet has no votes there, and one with no votes in a contest takes no seat in it.
- A district can't be corrected while it has a verified sheet.
- A sheet that doesn't add up is saved, and shows its discrepancy, but it can only be rejected.
- A station has one pending sheet at a time. A correction is a new sheet, and the last one counts until that's verified.
- A verified sheet can still be rejected. Its station is then uncounted, and no earlier sheet comes back.
- There are no results until the rules are set. The same divisors serve the districts and balancing. They have to rise, and those in `first`, like the step, are at most 1,000,000.
- Exactly the threshold is enough. Spoiled papers aren't part of the vote that it's a share of.
- Every balancing seat is given out, even if the districts were already proportional.
- Equal figures need no lots if there's a seat for each. They're then listed in the order of the parties' ids.
- No balancing seat is awarded while any district waits for lots.
- A tie is the same one if it's in the same contest, among the same parties, each with the same votes and the same seats so far. Its drawing lapses if a correction or new rules change that, and applies again if the tie comes back.
- `votes_to_overtake` supposes that nothing else changes, including who meets the threshold and, for balancing, who won the districts.
- A result is provisional while a district that could change it has no stations.
- Requests for the nation's or districts' totals, or for results, take turns, and one that has waited 20 seconds gets 429.
