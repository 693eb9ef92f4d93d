# Notes

## Open questions about the spec
None.

## Rules that must always hold
1. A sheet counts only when a supervisor has verified it, and its votes and spoiled papers equal the ballots cast.
2. No station is counted twice, and every total is the sum of the stations shown under it.
3. Each seat goes to the highest votes-per-divisor figure, compared exactly, and no more seats are given than there are.
4. No party loses a seat to an equal figure, except by a recorded drawing of lots. A tie is drawn only once.
5. Balancing never removes a district seat.
6. A party under the threshold gets none of the seats that the threshold guards.
7. Nobody does another role's job, and nobody rewrites a sheet, a version of the rules or a drawing.
8. Nothing is saved by a token once the admin has been told that it's revoked or replaced.
9. Once the count has begun, the register never changes without a record, and nobody rewrites or removes one.
10. An annulled station never has a pending or verified sheet, even when requests race.
11. A result is `complete` only if every station that could change it is counted or annulled, has no pending sheet, and awaits no recount.
12. While a declaration stands, the live result, its totals and its counted sheets are exactly those declared, even when requests race.
13. Only a recorded recount sets a declaration aside, and nobody rewrites or removes either.
14. The nation's declaration stands only while every district's does.
15. Rejecting a sheet and then reinstating it, with nothing done in between, leaves every total and result as it was.
16. No rejection or reinstatement is ever lost from a sheet's history, or changed there.
17. A district's seats never change while it has a verified sheet, even when requests overlap.
18. Annulling and restoring a station never gets it out of its recount.
19. No declaration still stands after a later recount that covers it, even when requests overlap.

## Other rules
- One database holds one election.
- Observers are accredited, and need a token like everyone else.
- An account has one role for good. The admin can change nothing but accounts, and still has to be trusted, since they can issue a token for any of the others.
- An account's writes take turns. Revoking or replacing its token waits for those that are under way, and the rest get 401.
- An id is 1 to 40 lower-case letters, digits or hyphens. A station's is unique across the nation.
- There can be 200 parties and 1,000 districts. A district has 1 to 1,000 seats, all of them together 5,000, and there can be 1,000 balancing seats. A number on a sheet is at most 10,000,000.
- Every party stands in every district. One that's left off a sheet has no votes there, and one with no votes in a contest takes no seat in it, and joins no tie.
- A district can't be corrected while it has a verified sheet. A correction that's accepted during the count is recorded, even if it leaves the district as it was.
- A change to the register that races the first sheet is either saved before that sheet, or recorded.
- If the count began under a release that kept no record, the record starts at the upgrade.
- Deleting, annulling or restoring a station that doesn't exist gets 404, whether or not the count has begun.
- A restored station is uncounted until a sheet is verified there, or one that was verified is reinstated. Restoring it brings no sheet back.
- A sheet that doesn't add up is saved, and shows its discrepancy, but it can only be rejected.
- A station has one pending sheet at a time. A correction is a new sheet, and the last one counts until that's verified.
- A verified sheet can still be rejected. Its station is then uncounted, and no earlier sheet comes back.
- A sheet can't be reinstated at an annulled station, or in a district that a declaration closes, by rules 10 and 12. It gets `station_annulled` or `declared`, in that order, if nothing else refuses it.
- For `replaced`, a later sheet is one that was entered later. So a pending sheet can be reinstated beside an earlier one, even if that was verified after the rejection.
- A reinstated sheet isn't a new one. If it was entered before a recount, it doesn't end the wait for that recount.
- There are no results until the rules are set. The same divisors serve the districts and balancing. They have to rise, and those in `first`, like the step, are at most 1,000,000.
- Commissioners have to say whether the threshold bars a party from district seats too. Either way it's a share of the nation's valid votes.
- Exactly the threshold is enough. Spoiled papers aren't part of the vote that it's a share of.
- The number of balancing seats is fixed by the commissioners. Parliament doesn't grow to make up for a party that won more than its share in the districts.
- Every balancing seat is given out, even if the districts were already proportional.
- Equal figures need no lots if there's a seat for each. They're then listed in the order of the parties' ids.
- No balancing seat is awarded while any district waits for lots.
- Lots may be drawn before every station has reported.
- A tie is the same one if it's in the same contest, among the same parties, each with the same votes and the same seats so far. Its drawing lapses if a correction or new rules change that, and applies again if the tie comes back. So a threshold that bars one of three tied parties calls for a new drawing.
- A drawing stands when only the number of seats at stake changes.
- `votes_to_overtake` supposes that nothing else changes, including who meets the threshold and, for balancing, who won the districts.
- A result is provisional while a district that could change it has no stations.
- Requests for the nation's or districts' totals, or for results, take turns, and one that has waited 20 seconds gets 429.
- Declarations, drawings and recounts are saved one at a time, and one that has waited 20 seconds gets 429 too. One commissioner's backlog doesn't all go ahead of another's request.
- Declaring a district that doesn't exist gets 404, but `no_rules` comes first, as it does for its result.
- A recount can be ordered at any time, even before the rules are set or the count begins. Its district can't be deleted afterwards.
- A recount has to have `stations`, even if that's empty. Its body may be up to 1 MB, where others' may be 64 KiB.
- A station that has been recounted doesn't await that recount again if the new sheet is rejected. It's then just uncounted.
- A station that was restored under a release in which annulling ended the wait awaits nothing. But if it's annulled and restored again, it awaits its recount like any other.
- A sheet that races a recount was entered after it only if its `entered_at` isn't before the recount's `at`.
- Other writes may be paused, for up to 10 seconds, so that a declaration gets through among busy clerks.
