# Notes
README.md explains the terms that are used here.

## Rules that must always hold
1. A sheet counts only when a supervisor has verified it, and its votes and spoiled papers equal the ballots cast.
2. No station is counted twice, and every total is the sum of the stations shown under it.
3. Each seat goes to the highest votes-per-divisor figure, compared exactly, and no more seats are given than there are.
4. No party loses a seat to an equal figure, except by a recorded drawing of lots. A tie is drawn only once.
5. Balancing never removes a district seat.
6. A party under the threshold gets none of the seats that the threshold guards.
7. Nobody does another role's job, and nobody rewrites a sheet, a version of the rules or a drawing.
8. Nothing is saved by a token once the admin has been told that it's revoked or replaced. The admin waits for its writes that are under way, and the rest get 401.
9. Once the count has begun, the register never changes without a record, and nobody rewrites or removes one. A change that races the first sheet is either saved before that sheet, or recorded.
10. An annulled station never has a pending or verified sheet, even when requests race.
11. A result is `complete` only if every station that could change it is counted or annulled, has no pending sheet, and awaits no recount.
12. While a declaration stands, the live result, its totals and its counted sheets are exactly those declared, even when requests race.
13. A declaration stands until a later, recorded recount covers it, and never after that, even when requests race. Nobody rewrites or removes either.
14. The nation's declaration stands only while every district's does.
15. Rejecting a sheet and then reinstating it, with nothing done in between, leaves every total and result as it was.
16. No rejection or reinstatement is ever lost from a sheet's history, or changed there.
17. A district's name and seats never change while it has a verified sheet, even when requests race.
18. Annulling and restoring a station never gets it out of its recount.

## Other rules
### Accounts
- The admin can change nothing but accounts.
- One account's writes are saved one at a time.

### The register
- An id is 1 to 40 lower-case letters, digits or hyphens. A station's is unique across the nation.
- There can be 200 parties and 1,000 districts. A district has 1 to 1,000 seats, all of them together 5,000, and there can be 1,000 balancing seats.
- A district's correction that's accepted during the count is recorded, even if it leaves the district as it was.
- If the count began under a release that kept no record, the record starts at the upgrade.
- Deleting, annulling or restoring a station that doesn't exist gets 404, whether or not the count has begun.
- Restoring a station brings no sheet back. It's uncounted until a sheet is verified there, or one that was verified is reinstated.

### Sheets
- A number on a sheet is at most 10,000,000.
- A sheet that doesn't add up is saved, and shows its discrepancy, but it can only be rejected.
- A station has one pending sheet at a time. While a correction is pending, the last verified sheet still counts.
- Rejecting a verified sheet leaves its station uncounted.
- A pending sheet can be reinstated beside one that was entered earlier, even if that was verified after the rejection.

### Seats
- There are no results until the rules are set.
- The same divisors serve the districts and balancing. They have to rise, and those in `first`, like the step, are at most 1,000,000.
- `threshold_applies_to` has no default. Exactly the threshold is enough, and spoiled papers aren't part of the vote that it's a share of.
- Every party stands in every district. One that's left off a sheet has no votes there, and one with no votes in a contest takes no seat in it, and joins no tie.
- Every balancing seat is given out, even if the districts were already proportional. Parliament doesn't grow to make up for a party that won more than its share in the districts.
- Equal figures that each get a seat are listed in the order of the parties' ids.
- Lots may be drawn before every station has reported.
- A drawing lapses if a correction or new rules change who is tied, or their votes or seats so far, and applies again if that tie comes back. So a threshold that bars one of three tied parties calls for a new drawing.

### Declarations and recounts
- Declaring a district that doesn't exist, or asking for its result, gets 404, but `no_rules` comes first.
- A recount can be ordered at any time, even before the rules are set or the count begins. Its district can't be deleted afterwards.
- A recount has to have `stations`, even if that's empty. Its body may be up to 1,000,000 bytes, where others' may be 64 KiB.
- A sheet was entered after a recount only if its `entered_at` isn't before the recount's `at`, even if the two raced. Reinstating an earlier sheet doesn't end a station's wait.
- A station that has been recounted doesn't await that recount again if the new sheet is rejected. It's then just uncounted.
- A station that was restored under a release in which annulling ended the wait awaits nothing. But if it's annulled and restored again, it awaits its recount like any other.

### Queues
- Requests for the nation's or districts' totals, or for results, wait in one queue. Declarations, drawings and recounts wait in another, and are saved one at a time. A request that has waited 20 seconds gets 429.
- One commissioner's backlog doesn't all go ahead of another's request.
- Other writes may be paused, for up to 10 seconds, so that a declaration gets through among busy clerks.
