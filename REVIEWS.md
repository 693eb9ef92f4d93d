# Reviews
Bugs 1 to 4 have since been fixed, and point 1 is settled: a restored station awaits its recount again.

## 2027-01-08, at 02afa55
Three bugs were found, all in requests that overlap. They were seen through HTTP, on the built server and Postgres 15, with four cores. Unless a case says otherwise, the parties are red and blue, and north has two seats and the station n1. The rules are a threshold of 0 on `balancing_seats`, divisors `[1]` with a step of 2, and no balancing seats. A is n1's sheet, with red 500 and blue 400.

### Bugs, worst first
**1. A district can lose a seat after its sheet is verified and its result is shown as `complete`.**
- **Input:** Enter A. One commissioner sends 12 `POST /results/declarations` at once, which are refused, but keep that account busy. After 3 ms the same commissioner sends `PUT /districts/north` with `{"name": "North", "seats": 1}`. After 2 ms more a supervisor verifies A, and an observer then reads north's result.
- **Right answer:** NOTES.md says that a district can't be corrected while it has a verified sheet. Once the verification has been answered, and its two seats shown, the correction gets 409 `count_begun`.
- **What it did:** The verification got 200, and the observer saw `complete`, with seats for red and blue. The correction got 200 too. North was then `complete` with red's seat alone. That happened in 5 runs of 5.
- With 24,000 sheets counted elsewhere, one refused declaration and gaps of 50 ms were enough, in 3 runs of 3. The correction's record was dated 0.2 s after A's `verified_at`.

**2. A recount can be accepted, and leave its district's earlier declaration standing.**
- **Input:** Enter and verify A. A commissioner sends `POST /results/districts/north/declarations`, and 2 ms later, without waiting, `POST /districts/north/recounts` with `{"reason": "r", "stations": []}`.
- **Right answer:** README.md says that a recount sets aside its district's declaration. The declaration was saved first, so it's in `set_aside`, and north is open again.
- **What it did:** Both got 201. The recount had the later `at`, but its `set_aside` was `[]`. The declaration stood, and a new sheet for n1 got 409 `declared`. That happened in 5 runs of 5.
- It also happens with two commissioners. With 24,000 sheets counted, one recorded a drawing elsewhere and ordered the recount 50 ms later, and the other declared north 50 ms after that. The declaration was answered 0.2 s before the recount, and still stood, in 3 runs of 3. A recount that named n1 did set it aside.

**3. Declaring the districts together on `all_seats` mostly fails, and takes minutes with retries.**
- **Input:** 25 parties, and 100 districts, each with five seats and 100 counted stations. The threshold is 100 on `all_seats`, and there are 50 balancing seats. One commissioner sends all 100 districts' declarations at once. Nobody else is writing.
- **Right answer:** An account's writes take turns, by NOTES.md, so this should take about as long as sending them one by one. That took 18 s, and none failed.
- **What it did:** After 30 s, 12 had got 201 and 88 had got 503. With keys and retries, as README.md advises, it took 248 s and 386 503s. Even eight at a time took 73 s, and six got 503. On `balancing_seats`, all 100 at once took 7 s.
- With the largest register, 50 at once also held up a supervisor's request for 6 s, and `GET /sheets/1` for 5 s.

### For the owner to decide
Each of these was seen, and follows the rules as they're written.
1. **A recount can end without a new sheet.** Order a recount of n1, reject A, annul n1, restore it, and reinstate A. North is `complete`, and can be declared on the very sheet that was disputed. Should a restored station await its recount again?
2. **Verifying the wrong id can't be taken back.** Verify a correction by mistake, and reject it. A stays `superseded`, and reinstating it gets `not_rejected`, so a clerk has to type it again.
3. **A counted district's seats can be changed in three requests.** Reject A, correct north to one seat, and reinstate A. Each step is recorded.
4. **The closest rival may not be the party that's closest to a seat.** With three seats, 20% on `all_seats`, and red 450, blue 350 and green 199, the only rival is blue, 101 short. One more vote gives green a seat.
5. **A drawing lapses if the same parties tie again on other numbers.** Blue won a drawing at 5 votes each. Another station made that 6 each, and the seat waited for lots again, which gives red a second chance.
6. **The admin can act as any official.** A sheet that was rejected with a token that the admin issued and kept shows only the supervisor's name.
7. **A sheet's history can be dated out of order.** In a race, a rejection's `rejected_at` was some milliseconds before the `at` of the reinstatement that it followed. The list's own order was right.

### Tried, with nothing else found
- 400 small elections with 272 deciding ties, under varied thresholds and divisors, against a count in fractions.
- 8,750 rounds in which up to three callers entered, verified, rejected, reinstated, annulled, restored, declared and recounted at once, on two servers that shared large tables. Each round's answers and sheets fitted some order of its requests.
- Killing the server five times while 600 sheets were entered, verified, rejected and reinstated, with keys and retries. Nothing was lost or done twice.
- Strangers, wrong roles, reused keys, repeated JSON fields, numbers past their limits, odd Unicode and NULs in reasons, bad ids and cursors, and a database in other time zones.
- The largest register, with long ids and votes for all 200 parties in all 1,000 districts, where a result took 0.8 s. Also 24,000 stations, a recount of 20,000 of them, and a sheet with 300 reinstatements of the longest reasons.

## 2027-01-08, a second review, at 4581195
One more bug was found, and it needs a very large election. The code hasn't changed since the review above, so its three bugs and seven points are still open. This was all seen through HTTP, on the built server and Postgres 15 with its default memory settings, with four cores.

### Bug
**4. With 140,000 stations awaiting a recount or a review, the nation's totals and all results stop answering.**
- **Input:** 30 parties, and 300 districts of two seats, among which are 140,000 counted stations, with UUIDs for ids. 30 more districts have one station each, which is tied. A commissioner orders a recount of every station in the 300, a district at a time. Wait a minute or so, and read `GET /totals`.
- **Right answer:** The totals, in about the 2.7 s that they took before the recounts. Nothing limits the number of stations, and README.md says that a named station's last sheet counts meanwhile.
- **What it did:** After 250 recounts, with 116,650 stations waiting, it took 2.6 s. After all 300, `GET /totals`, `GET /results` and the result of a district that wasn't being recounted each got 504 after 30 s. A drawing for such a district got 503 after 30 s. Nothing else was running, and the totals still got 504 two minutes later.
- Pending sheets do the same. With 120,000 entered and none reviewed, the totals took 0.2 s. With 140,000, those three reads and `GET /districts?limit=50` got 504, on a restarted server too. `GET /results` still failed once 20,000 had been verified, and took 1.2 s after 40,000.
- The spec speaks of thousands of sheets, and nothing like this was seen with 20,000 pending. So a stated limit on stations may be answer enough.

### For the owner to decide
Each of these was seen, and follows the rules as they're written.

8. **A commissioner can declare a result that they haven't seen.** They read that red has north's one seat, by 500 to 400. A correction that reverses those is then verified. Their declaration, with the minutes "Red is elected", gets 201 and declares blue. Should it have to name the result that it means?
9. **A drawing can be recorded for a tie that it wasn't held for.** Red and blue tie at 5, and a correction makes that 6 before the drawing is sent. It's accepted for the tie at 6. Sent a moment sooner, it would have lapsed (point 5).
10. **A district that's added by mistake during the count is there for good, once it has a station.** The station can only be annulled, so the district can't be deleted, and it has to keep a seat. The nation then ends as `seats_unfilled`, and its `seats` includes that district's. The station's id can't be used in the right district either.
11. **A party's misspelled name can't be put right once any sheet names it.** No route corrects a party, and even a rejected sheet that gave it 0 votes stops it from being deleted.
12. **A busy commissioner's token takes nearly half a minute to revoke.** The token kept 16 `POST /results/declarations` going, which were refused. Revoking it took 25 s with 200 parties and 6,000 sheets, and 28 s with 30 parties and 140,000, where a request has 30 s. It never failed, but about 15 of the token's requests were handled first, and a thief's could be writes.
13. **A drawing in a large election can make other districts' clerks fail.** With 200 parties, 1,000 districts, 3,000 sheets and 16 busy pairs of clerks and supervisors, 12 drawings in a row went with 237 503s in 2,920 other writes, and one drawing got 503. Postgres logged that it was out of memory for predicate locks (53200), a need that README.md doesn't mention. Other large runs had at most 9 503s, and there were none with 25 parties and 24,000 sheets.

### Tried, with nothing else found
- 2,098 rounds on two servers, in which a declaration raced up to three of: adding a station or a district, adding or deleting a party, correcting a district, restoring a station, setting the rules, a recount and another declaration. Every standing declaration equaled the live result, on both kinds of threshold.
- Upgrading a count in progress from the builds at 3665e32, a60fa09 and 3eb55e6, with the old server still running, and reinstating the sheets that they'd rejected. Then `pg_dump` and `pg_restore`, after which the replies were the same, and a declared district was closed. The first of those builds gets 500 if it adds a party after the upgrade.
- Ending all the database's sessions 12 times during 1,200 writes of eight kinds, each sent to two servers at once under one key, with retries. Each was done once, and both got the same reply.
- Twelve commissioners racing past the quotas on parties and seats, and one account sending the whole register, or 3,000 sheets or verifications, 64 at a time.
- Ids such as `null`, `true`, `00`, `-` and `balancing`, each shared by a party, a district and a station, through drawings, declarations and recounts. Eight of the lists, paged one item at a time.
- A party with 4,990,000,000 votes, the largest divisors, 1,000 seats and a threshold of 100%.
- Reading results while 20,000 sheets were counted, both as they came and after all had been entered. Forty observers asking for results without a pause didn't hold up a clerk.
