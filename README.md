# From Tally Sheets to Seats

This is the results center for a parliamentary election. It turns polling stations' tally sheets into seats, and shows the comparison behind every seat, so that anyone who doubts a result can check it. It's an HTTP service, which keeps its data in Postgres. One database holds one election.

## How a count goes
Each person has an account with one role, and signs in with its token. The *admin* makes the accounts, and the *officials* (commissioners, clerks and supervisors) do the work. *Observers* only read.

1. Commissioners fill in the *register*, which is the list of parties, districts and polling stations. Each district has a number of seats, and each station is in one district.
2. They set the *rules*. These give the *divisors* by which seats are shared out, the *threshold*, which is the share of the nation's vote that a party needs, and the number of balancing seats.
3. A clerk enters each station's *sheet*, which has its ballots cast, its spoiled papers and each party's votes. The count begins with the first sheet. A sheet is *pending* until a supervisor verifies or rejects it, and only a verified one counts. A sheet is never edited, so a *correction* is a new sheet, which supersedes the last once it's verified. A station that can't report is *annulled* by a commissioner, and no result then waits for it.
4. The service works out the seats whenever it's asked. A party's *figure* is its votes over the divisor for its next seat, and each of a district's seats in turn goes to the highest figure. The *balancing seats* then go to the parties that are underrepresented in the nation as a whole. Sharing out one district's seats, or the balancing seats, is called a *contest*.
5. If equal figures would decide a seat, the tied parties draw lots, and a commissioner records that *drawing*.
6. A commissioner *declares* each district's result, and then the nation's. A declaration *stands* until a commissioner orders a *recount*. Until then it *closes* its district, which means that anything that could change its result is refused.

## Running it
It's written in Stet, so you need `stet`, and Postgres 14 or later has to be installed. Run this in the project's folder:

    stet build
    export ADMIN_TOKEN=$(openssl rand -hex 16)
    kit/bin/with-database tmp/main &

That serves http://127.0.0.1:8080, on a development database that's kept in data/. Set DATABASE_URL to use your own, HOST and PORT to listen elsewhere, and HOSTS to the names that it's called by. Any number of copies can share one database.

Stop any older build when you upgrade, since it may show an annulled station as awaiting its recount.

## A small election
This runs a whole count, from the first party to the nation's declaration. Paste it into the same shell, while the database is still empty. It needs bash or sh, and curl 7.82 or later.
```sh
SERVER=127.0.0.1:${PORT:-8080}
api() { curl -s -H "Authorization: Bearer $1" -X "$2" "$SERVER$3" ${4:+--json} ${4:+"$4"}; echo; }
hire() {
  api $ADMIN_TOKEN POST /accounts "{\"id\": \"$1\", \"name\": \"$1\", \"role\": \"$2\"}" > /dev/null
  api $ADMIN_TOKEN POST /accounts/$1/token | cut -d '"' -f 4
}

# Wait for the server to start. The admin then makes an account for each role, and gets its token.
curl -s --retry 30 --retry-delay 1 --retry-connrefused $SERVER/healthz > /dev/null
CORA=$(hire cora commissioner) KIM=$(hire kim clerk) SAM=$(hire sam supervisor) OTTO=$(hire otto observer)

# The commissioner fills in the register, and sets the rules.
api $CORA POST /parties '{"id": "red", "name": "Red Party"}'
api $CORA POST /parties '{"id": "blue", "name": "Blue Party"}'
api $CORA POST /districts '{"id": "north", "name": "North", "seats": 2}'
api $CORA POST /districts/north/stations '{"id": "n1", "name": "Harbor School"}'
api $CORA PUT /rules '{"threshold_basis_points": 500, "threshold_applies_to": "balancing_seats",
  "divisors": {"first": [1], "step": 1}, "balancing_seats": 1}'

# The clerk enters the station's sheet, which gets the id 1, and the supervisor verifies it.
api $KIM POST /stations/n1/sheets '{"ballots_cast": 1004, "spoiled": 4, "votes": {"red": 700, "blue": 300}}'
api $SAM POST /sheets/1/verify

# The observer reads the district's result.
api $OTTO GET /results/districts/north

# The commissioner declares the district, and then the nation.
api $CORA POST /results/districts/north/declarations '{"minutes": "Read out at the town hall"}'
api $CORA POST /results/declarations '{"minutes": "Read out in parliament"}'
api $OTTO GET /results
```
Red takes both of North's seats, and blue the balancing seat. The last reply shows that, with the status `complete` and the id of the nation's declaration.

North's result shows that red's 700/2 beat blue's 300/1 to the last seat, because 700 × 1 is more than 300 × 2, and that blue lacked 51 votes:
```json
"last_seat": {"party": "red", "figure": {"votes": 700, "divisor": 2}, "rivals": [
  {"party": "blue", "figure": {"votes": 300, "divisor": 1},
   "winner_product": "700", "rival_product": "600", "votes_to_overtake": "51"}]}
```
Those last three numbers can be very large, and are in quotes so that no JSON reader rounds them.

The `rivals` are all the other parties that the threshold doesn't bar from the contest, even those with no votes there. The closest comes first, and equal margins go by id. A seat's `runner_up` and `reason` only go by the parties that have votes.

## Limits
- The closest rival ignores a party that's just under the threshold. Take three seats, the divisors 1, 3, 5, and a threshold of 20% that applies to every seat. With red 450, blue 350 and green 199, the only rival is blue, which lacks 101 votes. Yet one more vote would give green the last seat.
- A correction that's verified by mistake has to be replaced by a new sheet. Rejecting it doesn't bring back the sheet that it superseded.
- During the count, a station can't be moved, and a district that has one can't be deleted. No party can be renamed, and no recount withdrawn.
- A declaration or a drawing applies to the result as it stands when it's saved, which may not be what its sender last read.
- The admin can issue any official's token, and so has to be trusted. What's done with that token shows only the official's name.
- When reviews of a sheet race, its history is in order, but its times may not be.
- A clerk's or supervisor's body of over 64 KiB is refused with 500, where a commissioner's gets 413.

## The API
Send a token in the header `Authorization: Bearer …`, and a body as JSON.

| Who | Route | What it takes or does |
|-|-|-|
| Admin | `POST /accounts`, `GET /accounts` | `{id, name, role}` |
| | `POST` or `DELETE /accounts/:id/token` | Replaces or revokes the account's token |
| Commissioner | `POST /parties` | `{id, name}` |
| | `POST /districts`, `PUT /districts/:id` | `{id, name, seats}`, or `{name, seats}` to correct one |
| | `POST /districts/:id/stations` | `{id, name}` |
| | `DELETE /parties/:id`, `/districts/:id` or `/stations/:id` | Removes one that nothing refers to. Once the count has begun, a station gets 409 `count_begun` |
| | `POST /stations/:id/annul`, `/stations/:id/restore` | `{reason}`. Annuls a station during the count, or undoes that |
| | `PUT /rules` | Adds a version of the rules |
| | `POST /results/districts/:id/drawings`, `POST /results/balancing/drawings` | `{order, minutes}`: all the tied parties' ids as they were drawn, and an account of the drawing |
| | `POST /results/districts/:id/declarations`, `POST /results/declarations` | `{minutes}`. Declares a district's result, or the nation's |
| | `POST /districts/:id/recounts` | `{reason, stations}`. Reopens the district, and has those stations counted again |
| Clerk | `POST /stations/:id/sheets` | `{ballots_cast, spoiled, votes}` |
| Supervisor | `POST /sheets/:id/verify` | Makes the sheet count, if it adds up |
| | `POST /sheets/:id/reject`, `/sheets/:id/reinstate` | `{reason}`. Rejects a pending or verified sheet, or takes that back |
| Any role | `GET /totals`, `/districts`, `/districts/:id`, `/districts/:id/stations`, `/stations/:id` | Totals, from the nation's down to a station's sheet |
| | `GET /sheets?station=&status=`, `/sheets/:id` | Every sheet: `pending`, `verified`, `rejected`, or `superseded` by a verified correction |
| | `GET /results` | Each party's seats, and each district's winners |
| | `GET /results/districts/:id`, `/results/balancing` | Each seat against its runner-up, any deciding tie, and how close each rival came to the last seat |
| | `GET /register/changes` | Every change to a party, district or station since the count began, oldest first |
| | `GET /declarations`, `/declarations/:id`, `/recounts` | Oldest first. The list of declarations leaves out `result`, `balancing`, `totals` and `sheets` |
| | `GET /parties`, `/rules`, `/rules/versions`, `/drawings`, `/drawings/:id` | The parties, the rules in force, their earlier versions and the drawings |
| Anyone | `GET /healthz` | Says that the server is up. It doesn't look at the database |

A list is `{items, next}`. It takes a `limit` of 1 to 200, and passing its `next` as `after` gives the next page. A refusal is `{error}`, often with a `code`. A write that's repeated within a day, with the same `Idempotency-Key` header, isn't done twice, except that each request for a token makes a new one. A busy server may answer 429 or 503, so send a key and try again.

### Changing the register
The count begins, for good, when the first sheet is entered. From then on each change to the register is recorded, as `{id, by, at, kind, subject, action}`. The `kind` is `party`, `district` or `station`, and the `subject` is its id. An `add` has the subject's fields in `after`, a `delete` in `before`, and a `correct` in both. An `annul` or a `restore` has its `reason`. Correcting a district that has a verified sheet gets 409 `count_begun`.

An annulled station stays listed under its district, with `annulled: {reason, by, at}`. Totals have it in both `stations` and `stations_annulled`, and no result waits for it. So a district whose stations are all annulled has reported, with no votes. Annulling and restoring answer with the station. These are refused with 409:
- Annulling before the count gets `count_not_begun`.
- Annulling a station that has a pending or verified sheet gets `has_sheet`. A supervisor has to reject that first.
- Annulling it again, or entering a sheet for it, gets `station_annulled`.
- Restoring one that isn't annulled gets `not_annulled`.

### The rules
- `threshold_basis_points` is the share of the nation's valid votes that a party needs, where 500 is 5%.
- `threshold_applies_to` says which seats a party under the threshold is barred from. It's `balancing_seats` or `all_seats`.
- The `divisors` are those in `first`, and then each is `step` more than the last. D'Hondt's method is `[1]` with a step of 1, and Sainte-Laguë's is `[1]` with 2. Scale fractions up, so that 1.4, 3, 5, … is `[14, 30]` with 20.
- `balancing_seats` says how many there are. They go to the highest national figures, with each party's divisors going on from the district seats that it won.

### Results
A result's `status` is the first of these that fits:
- It's `waiting_for_lots` if a tie would decide a seat, and has no drawing. Balancing and the nation also wait for any district's drawing.
- It's `provisional` if a station that could change it has a pending sheet, awaits a recount, or is neither counted nor annulled. It's also provisional if a district that could change it has no stations, or there are no districts.
- It's `seats_unfilled` if no party that may take some seat has a vote.
- Otherwise it's `complete`.

Totals have `sheets_pending`, which includes sheets that don't add up.

### Reinstatements
A supervisor takes back a rejection by *reinstating* the sheet. It gets back the status that it had before its rejection, and keeps who entered and verified it. Its `rejected_by`, `rejected_at` and `rejection_reason` move to an entry in its `reinstatements`, beside the request's `reason`, `by` and `at`. Every sheet shows that list, oldest first.

Reinstating is refused with the first of these 409s that fits:
- It gets `not_rejected` if the sheet isn't rejected.
- It gets `replaced` if a sheet that was entered later has been verified at its station, whatever has become of that since.
- It gets `already_pending` if the sheet would be pending, and another is pending there.
- It gets `station_annulled` if the station has to be restored first.
- It gets `declared` if a declaration closes the district, which then needs a recount first.

### Declarations
A declaration is `{id, district, minutes, by, at, result}`, where `result` is that result's whole reply. A district's also has its `totals`, and its counted sheets' ids in `sheets`. The nation's has `balancing`, and no `district`. One that follows another has `replaces`, and each party's gain or loss in `seat_changes`. While it stands, its result shows `declaration_id`.

Declaring is refused with the first of these 409s that fits:
- It gets `no_rules` until the rules are set.
- It gets `already_declared` if a declaration of that result stands.
- It gets `not_ready` unless the result is `complete` or `seats_unfilled`.
- The nation gets `districts_undeclared` unless every district's declaration stands.

Some writes then get 409 `declared`, if nothing else refuses them:
- In a declared district, no sheet can be entered, rejected or reinstated, no station can be added or restored, and the district can't be corrected.
- While any declaration stands, the rules can't be set, and no party can be added or deleted.
- While the nation's stands, no district can be added.

With the threshold on `all_seats`, any standing declaration closes every district, and none can be added. A declaration never stops lots from being drawn.

### Recounts
A recount is `{id, district, reason, stations, by, at, set_aside}`. It sets aside its district's declaration and the nation's, and on `all_seats` every other too. Each keeps all that it said, and gains `set_aside_by`.

`stations` may be empty. Each is named once, and has to be in that district and have a verified sheet, or the answer is 409 `not_counted`. It then shows `recount_id`, and is in the totals' `stations_recounting`, until a sheet that was entered after that recount is verified there. Its last sheet counts meanwhile. Annulling it only suspends that wait: once it's restored, it awaits the latest recount that named it.

## What's proved, and what isn't
A rule is *proved* if the compiler has checked it for every input, and most of those are about how totals become seats. The rules about what may be saved are checked by the database on every write. The rest, such as which sheets go into the totals, are only tested. `stet prove --thorough` checks the proofs, and `stet test --thorough --scripts` runs the tests.

### Proved
These hold for any votes, rules and drawings.

**The seats**
- A district's contest is for that district's seats, by the commissioners' divisors, among just the parties that have votes there and that the threshold doesn't bar.
- Each party that has votes and meets the threshold competes for the balancing seats, with its national vote, and divisors that go on from its district seats. Balancing is put off just while a district waits for lots.
- Figures are compared exactly. Each seat in turn goes to a figure that no other beats, and no figure that missed a seat is higher than one that took a seat in the same contest.
- A contest never awards more seats than it has. It awards them all, unless it waits for lots or no party that may take them has a vote. The parties together never hold more seats than the house has.
- A party's seats are those that it won in the districts plus those that it won in balancing, so balancing takes none away.
- A party's national vote is the sum of its votes in the districts. If that's under the threshold, it gets none of the seats that the threshold guards.

**Lots**
- Nobody loses a seat to an equal figure except by a drawing. Seats wait for one only if more parties share the highest figure than there are seats left.
- A drawing settles only a tie in its own contest, among just its parties, while each has the same votes and the same seats so far. It still holds if the number of seats at stake changes. The tied seats go to the first who were drawn, and the seats won outright stay as they were.
- A drawing's `order` is accepted just if it names each tied party once, and it then ends the wait. If a tie had two drawings, the first would stand.

**What observers are shown**
- Each seat has its real winner and figure, the strongest rival that has votes there, both sides of their comparison, and the true reason. A deciding tie has its parties, its seats and its drawing.
- Once a contest has awarded all its seats, its last seat lists every other party that the threshold doesn't bar, with the fewest votes that would lift its figure over the winner's. One with no votes there is shown at the first divisor. The closest comes first, and equal margins go by id.
- Once a contest has been worked out, explaining it can't crash.
- A result's `status` is as described under Results, given how many stations each district has, how many are counted, annulled or awaiting a recount, and how many sheets are pending.
- Given each party's seats at two declarations, `seat_changes` leads from the first to the second, and has no zeros. Finding those seats is only tested.

**Crowds**
- The function that sums sheets is only called through a queue, even to record a drawing or declare a result. That the queues leave room for everyone else is only tested.

**Where the proofs stop.** They start from the list of parties, each district's seats and totals, the rules and the stored drawings. So they don't cover which sheets count, or what rejecting, reinstating, annulling, declaring or recounting does. They end at each party's seats, each contest's explanation and the statuses. They don't see the SQL, the JSON, or how a handler puts a reply together, such as the seat totals and the lists of winners in `GET /results`. Some suppose that no two parties share an id, which the database checks. It isn't proved that working out the seats always gives an answer: a number that's too large, for example, would fail the request.

### Checked by the database on every write
src/database/ has these rules, table by table.
- A sheet starts as pending. A verified one adds up, and a station has at most one.
- A sheet is entered in a clerk's name, and verified, rejected or reinstated in a supervisor's. Rules, drawings, declarations and recounts are in a commissioner's. No account is deleted, or changes its role.
- No sheet's numbers, version of the rules or drawing is changed or deleted. A sheet keeps who entered and verified it, and when, and one that's superseded never changes again.
- A rejected sheet changes only by a reinstatement, which keeps the rejection as it was, and gives the sheet back its status. No reinstatement is changed or deleted.
- A tie is drawn only once.
- Once the count has begun, each change to a party, district or station is recorded in a commissioner's name, and no station is deleted. No record is changed or deleted, and the count can't be undone. A station is annulled or restored only by such a record.
- An annulled station has no pending or verified sheet.
- A district that has a verified sheet isn't changed, and a station that has any sheet keeps its id, name and district.
- While a declaration stands, the rules and the parties don't change, and nor does a district that it closes, its stations or which sheets count there.
- A district or the nation has one standing declaration at most, and the nation is declared only while every district's stands.
- A recount sets aside each standing declaration that closes its district, and a declaration changes in no other way. No recount is changed, and neither is deleted.

Against a write at the same moment, those last five rely on serializable transactions, which the server uses. Racing writes then act as if they came one at a time, but not always in the order that they were saved. A correction does see every sheet that was verified or reinstated before it's saved, and a recount every declaration.

The database can't tell who really sent a request, or whether a drawing's tie existed. It also trusts the server that a declared result was ready and true, and that the declaration closes the right districts. Its owner can still drop a rule or a table.

### Only tested
- Sheets are added up into each district's totals, with its annulled stations, pending sheets and awaited recounts. Generated runs of entering, verifying, rejecting, reinstating, annulling, restoring and recounting are compared with a plain list of sheets, at every level and after every step.
- A sheet is reinstated just when it may be, and shows its whole history. Rejecting and then reinstating it leaves every total and result as it was. Those runs check these too.
- The latest rules and the right rows are read, a drawing is saved as it was accepted, and each reply has the right contest.
- A standing declaration equals the live result, totals and counted sheets. That's compared after every step of generated runs, and when a write races a declaration.
- A result is declared just when it may be, a recount sets the right declarations aside, and busy clerks elsewhere don't make a declaration fail.
- The register's record names the commissioner who made each change, and leads from the register at the first sheet to today's.
- Balancing gives each party its national share, as far as the district seats allow.
- A rival with `votes_to_overtake` more votes would gain a seat, and with one fewer wouldn't. That supposes that nothing else changes, including which parties meet the threshold and, for balancing, who won the districts.
- Each role can do only its own job, and nothing is saved by a token once it's been revoked or replaced.
- A token isn't stored, logged or given away by a later reply.
- Declarations, drawings and recounts take about as long when they're sent together as one by one.
- The limits on sizes and numbers hold, and requests that race get the right answers.

test/readme.py runs the small election above, just as it's written here.

test/election_night.py counts 3,000 sheets for 200 parties and 6,000 seats through the built server, and compares the result with a plain count. It then rejects and reinstates 1,000 sheets, races reinstatements against corrections, races a sheet against an annulment at 1,000 more stations, declares every district and the nation, and orders a recount.

test/large_count.py reads the totals and results of 140,000 stations, while they're pending, counted, awaiting a recount and annulled. slow/declare_together.py times 100 declarations, sent one by one and together, to one server and to two.
