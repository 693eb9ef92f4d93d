# From Tally Sheets to Seats

A results center, as an HTTP service on Postgres. Clerks enter polling stations' tally sheets, supervisors verify them, and commissioners set the threshold and the divisors. The service awards each district's seats by the highest votes-per-divisor figure, and then gives balancing seats to the parties that are underrepresented nationally. Observers can follow any total down to its stations, and see the comparison behind every seat. A result that commissioners have declared stays as it is, until they order a recount.

## Running it
It's written in Stet, and needs Postgres 14 or later to be installed.

    stet build
    export ADMIN_TOKEN=$(openssl rand -hex 16)
    kit/bin/with-database tmp/main &

That serves http://127.0.0.1:8080, on a development database. Set DATABASE_URL to use your own, HOST and PORT to listen elsewhere, and HOSTS to the names that it's called by.

Stop any older build when you upgrade, since it may show an annulled station as awaiting its recount.

## A small election
```sh
api() { curl -s -H "Authorization: Bearer $1" -X "$2" "127.0.0.1:8080$3" ${4:+--json "$4"}; echo; }
hire() {
  api $ADMIN_TOKEN POST /accounts "{\"id\": \"$1\", \"name\": \"$1\", \"role\": \"$2\"}" > /dev/null
  api $ADMIN_TOKEN POST /accounts/$1/token | cut -d '"' -f 4
}
CORA=$(hire cora commissioner) KIM=$(hire kim clerk) SAM=$(hire sam supervisor) OTTO=$(hire otto observer)

api $CORA POST /parties '{"id": "red", "name": "Red Party"}'
api $CORA POST /parties '{"id": "blue", "name": "Blue Party"}'
api $CORA POST /districts '{"id": "north", "name": "North", "seats": 2}'
api $CORA POST /districts/north/stations '{"id": "n1", "name": "Harbor School"}'
api $CORA PUT /rules '{"threshold_basis_points": 500, "threshold_applies_to": "balancing_seats",
  "divisors": {"first": [1], "step": 1}, "balancing_seats": 1}'

api $KIM POST /stations/n1/sheets '{"ballots_cast": 1004, "spoiled": 4, "votes": {"red": 700, "blue": 300}}'
api $SAM POST /sheets/1/verify

api $OTTO GET /results
api $OTTO GET /results/districts/north
```
Red takes both of North's seats, and blue the balancing seat. The last reply shows that red's 700/2 beat blue's 300/1, because 700 × 1 is more than 300 × 2, and that blue lacked 51 votes:
```json
"last_seat": {"party": "red", "figure": {"votes": 700, "divisor": 2}, "rivals": [
  {"party": "blue", "figure": {"votes": 300, "divisor": 1},
   "winner_product": "700", "rival_product": "600", "votes_to_overtake": "51"}]}
```
Those last three can be very large, and are in quotes so that no JSON reader rounds them.

The `rivals` are all the other parties that the threshold doesn't bar from the contest, even those with no votes there. The closest comes first, and equal margins go by id. A seat's `runner_up` and `reason` only go by the parties that have votes.

## The API
| Who | Route | What it takes or does |
|-|-|-|
| Admin | `POST /accounts`, `GET /accounts` | `{id, name, role}` |
| | `POST` or `DELETE /accounts/:id/token` | Replaces or revokes the account's token |
| Commissioner | `POST /parties` | `{id, name}` |
| | `POST /districts`, `PUT /districts/:id` | `{id, name, seats}`, or `{name, seats}` to correct one |
| | `POST /districts/:id/stations` | `{id, name}` |
| | `DELETE /parties/:id`, `/districts/:id` or `/stations/:id` | Removes one that nothing refers to. Once the count has begun, a station gets 409 `count_begun` |
| | `POST /stations/:id/annul`, `/stations/:id/restore` | `{reason}`. Closes a station during the count, or undoes that |
| | `PUT /rules` | Adds a version of the rules |
| | `POST /results/districts/:id/drawings`, `POST /results/balancing/drawings` | `{order, minutes}`: all the tied parties' ids as they were drawn, and an account of the drawing |
| | `POST /results/districts/:id/declarations`, `POST /results/declarations` | `{minutes}`. Declares a district's result, or the nation's |
| | `POST /districts/:id/recounts` | `{reason, stations}`. Reopens the district, and has those stations counted again |
| Clerk | `POST /stations/:id/sheets` | `{ballots_cast, spoiled, votes}` |
| Supervisor | `POST /sheets/:id/verify` | Makes the sheet count, if it adds up |
| | `POST /sheets/:id/reject`, `/sheets/:id/reinstate` | `{reason}`. Rejects a pending or verified sheet, or takes that back |
| Any role | `GET /totals`, `/districts`, `/districts/:id`, `/districts/:id/stations`, `/stations/:id` | Totals, from the nation's down to a station's sheet |
| | `GET /sheets?station=&status=`, `/sheets/:id` | Every sheet: `pending`, `verified`, `superseded` or `rejected` |
| | `GET /results` | Each party's seats, and each district's winners |
| | `GET /results/districts/:id`, `/results/balancing` | Each seat against its runner-up, any deciding tie, and how close each rival came to the last seat |
| | `GET /register/changes` | Every change to a party, district or station since the count began, oldest first |
| | `GET /declarations`, `/declarations/:id`, `/recounts` | Oldest first. The list of declarations leaves out `result`, `balancing`, `totals` and `sheets` |
| | `GET /parties`, `/rules`, `/rules/versions`, `/drawings`, `/drawings/:id` | |
| Anyone | `GET /healthz` | Says that the server is up. It doesn't look at the database |

A list is `{items, next}`, and takes `limit` and `after`. A refusal is `{error}`, often with a `code`. A write that's repeated within a day, with the same `Idempotency-Key` header, isn't done twice, except that each request for a token makes a new one. A busy server may answer 429 or 503, so send a key and try again.

The count begins, for good, when the first sheet is entered. From then on each change to the register is recorded, as `{id, by, at, kind, subject, action}`. The `kind` is `party`, `district` or `station`, and the `subject` is its id. An `add` has the subject's fields in `after`, a `delete` in `before`, and a `correct` in both. An `annul` or a `restore` has its `reason`.

An annulled station stays listed under its district, with `annulled: {reason, by, at}`. Totals have it in both `stations` and `stations_annulled`, and no result waits for it. So a district whose stations are all annulled has reported, with no votes. Annulling and restoring answer with the station. These are refused with 409:
- `count_not_begun`: annulling before the count.
- `has_sheet`: annulling a station with a pending or verified sheet. A supervisor has to reject that first.
- `station_annulled`: annulling it again, or entering a sheet for it.
- `not_annulled`: restoring one that isn't annulled.

The rules are:
- `threshold_basis_points`: the share of the nation's valid votes that a party needs, where 500 is 5%.
- `threshold_applies_to`: `balancing_seats` or `all_seats`.
- `divisors`: those in `first`, and then each `step` more than the last. D'Hondt is `[1]` with a step of 1, and Sainte-Laguë is `[1]` with 2. Scale fractions up, so that 1.4, 3, 5, … is `[14, 30]` with 20.
- `balancing_seats`: how many there are. They go to the highest national votes-per-divisor figures, with each party's divisors going on from the district seats that it won.

A result's `status` is the first of these that fits:
- `waiting_for_lots`: a deciding tie has no drawing. Balancing and the nation also wait for any district's.
- `provisional`: a station that could change it has a pending sheet, awaits a recount, or is neither counted nor annulled. It's also provisional if a district that could change it has no stations, or there are no districts.
- `seats_unfilled`: no party that may take some seat has a vote.
- `complete`.

Totals have `sheets_pending`, which includes sheets that don't add up.

### Reinstatements
A reinstated sheet gets back the status that it had before its rejection, and keeps who entered and verified it. Its `rejected_by`, `rejected_at` and `rejection_reason` move to an entry in its `reinstatements`, beside the request's `reason`, `by` and `at`. Every sheet shows that list, oldest first.

Reinstating is refused with the first of these 409s that fits:
- `not_rejected`: the sheet isn't rejected.
- `replaced`: a sheet that was entered later has been verified at its station, whatever has become of it since.
- `already_pending`: it would be pending, and another sheet is pending there.
- `station_annulled`: its station has to be restored first.
- `declared`: a declaration closes its district, so it needs a recount first.

### Declarations
A declaration is `{id, district, minutes, by, at, result}`, where `result` is that result's whole reply. A district's also has its `totals`, and its counted sheets' ids in `sheets`. The nation's has `balancing`, and no `district`. One that follows another has `replaces`, and each party's gain or loss in `seat_changes`. While it stands, its result shows `declaration_id`.

Declaring is refused with the first of these 409s that fits: `no_rules`; `already_declared`; `not_ready`, unless the result is `complete` or `seats_unfilled`; and, for the nation, `districts_undeclared`.

These then get 409 `declared`, if nothing else refuses them:
- In a declared district: entering, rejecting or reinstating a sheet, adding or restoring a station, and correcting the district.
- While any declaration stands: setting the rules, and adding or deleting a party.
- While the nation's stands: adding a district.

With the threshold on `all_seats`, any standing declaration closes every district, and none can be added. Lots are drawn as before.

### Recounts
A recount is `{id, district, reason, stations, by, at, set_aside}`. It sets aside its district's declaration and the nation's, and on `all_seats` every other too. Each keeps all that it said, and gains `set_aside_by`.

`stations` may be empty. Each is named once, and has to be in that district and have a verified sheet, or the answer is 409 `not_counted`. It then shows `recount_id`, and is in the totals' `stations_recounting`, until a sheet that was entered after that recount is verified there. Its last sheet counts meanwhile. Annulling it only suspends that wait: once it's restored, it awaits the latest recount that named it.

## What's proved, and what isn't
### Proved
These hold for any votes, rules and drawings. A *contest* shares out one district's seats, or the balancing seats. A party's *figure* is its votes over the divisor for its next seat.

**The seats**
- A district's contest is for that district's seats, by the commissioners' divisors, among just the parties that have votes there and that the threshold doesn't bar.
- Each party that has votes and meets the threshold competes for the balancing seats, with its national vote, and divisors that go on from its district seats. Balancing is put off just while a district waits for lots.
- Figures are compared exactly. Each seat in turn goes to a figure that no other beats, and no figure that missed a seat is higher than one that took a seat in the same contest.
- A contest never awards more seats than it has. It awards them all, unless it waits for lots or no party that may take them has a vote. The parties together never hold more seats than the house has.
- A party's seats are those that it won in the districts plus those that it won in balancing, so balancing takes none away.
- A party's national vote is the sum of its votes in the districts. If that's under the threshold, it gets none of the seats that the threshold guards.

**Lots**
- Nobody loses a seat to an equal figure except by a drawing. Seats wait for one only if more parties share the highest figure than there are seats left.
- A drawing settles only a tie in its own contest, among just its parties, while each has the same votes and the same seats so far. It still holds if the number of seats at stake changes. The tied seats go to the first who were drawn, and the seats won outright stay as they were.
- A drawing's `order` is accepted just if it names each tied party once, and it then ends the wait. If a tie had two drawings, the first would stand.

**What observers are shown**
- Each seat has its real winner and figure, the strongest rival that has votes there, both sides of their comparison, and the true reason. A deciding tie has its parties, its seats and its drawing.
- Once a contest has awarded all its seats, its last seat lists every other party that the threshold doesn't bar, with the fewest votes that would lift its figure over the winner's. One with no votes there is shown at the first divisor. The closest comes first, and equal margins go by id.
- Once a contest has been worked out, explaining it can't crash.
- A result's `status` is as described under The API, given how many stations each district has, how many are counted, annulled or awaiting a recount, and how many sheets are pending.
- Given each party's seats at two declarations, `seat_changes` leads from the first to the second, and has no zeros. Finding those seats is only tested.

**Crowds**
- The function that sums sheets is only called through a queue, even to record a drawing or declare a result. That the queues leave room for everyone else is only tested.

**Where the proofs stop.** They start from the list of parties, each district's seats and totals, the rules and the stored drawings. So they don't cover which sheets count, or what rejecting, reinstating, annulling, declaring or recounting does. They end at each party's seats, each contest's explanation and the statuses. They don't see the SQL, the JSON, or how a handler puts a reply together, such as the seat totals and the lists of winners in `GET /results`. Some suppose that no two parties share an id, which the database checks. It isn't proved that working out the seats always gives an answer: a number that's too large, for example, would fail the request.

### Checked by the database on every write
- A sheet starts as pending. A verified one adds up, and a station has at most one.
- A sheet is entered in a clerk's name, and verified, rejected or reinstated in a supervisor's. Rules, drawings, declarations and recounts are in a commissioner's. No account is deleted, or changes its role.
- No sheet's numbers, version of the rules or drawing is changed or deleted. A sheet keeps who entered and verified it, and when, and one that's superseded never changes again.
- A rejected sheet changes only by a reinstatement, which keeps the rejection as it was, and gives the sheet back its status. No reinstatement is changed or deleted.
- A tie is drawn only once.
- Once the count has begun, each change to a party, district or station is recorded in a commissioner's name, and no station is deleted. No record is changed or deleted, and the count can't be undone. A station is annulled or restored only by such a record.
- An annulled station has no pending or verified sheet.
- A district that has a verified sheet isn't changed, and a station that has any sheet keeps its id, name and district.
- While a declaration stands, the rules and the parties don't change, and nor does a district that it closes, its stations or which sheets count there.
- A district or the nation has one standing declaration at most, and the nation is declared only while every district's stands.
- A recount sets aside each standing declaration that closes its district, and a declaration changes in no other way. No recount is changed, and neither is deleted.

Against a write at the same moment, those last five rely on serializable transactions, which the server uses. Racing writes then act as if they came one at a time, but not always in the order that they were saved. A correction does see every sheet that was verified or reinstated before it's saved, and a recount every declaration.

The database can't tell who really sent a request, or whether a drawing's tie existed. It also trusts the server that a declared result was ready and true, and that the declaration closes the right districts. Its owner can still drop a rule or a table.

### Only tested
- Adding sheets up into each district's totals, and counting its annulled stations, pending sheets and awaited recounts. Generated runs of entering, verifying, rejecting, reinstating, annulling, restoring and recounting are compared with a plain list of sheets, at every level and after every step.
- When a sheet may be reinstated, that its whole history is shown, and that rejecting and then reinstating it leaves every total and result as it was. Those runs check these too.
- That the latest rules and the right rows are read, that a drawing is saved as it was accepted, and that each reply has the right contest.
- That a standing declaration equals the live result, totals and counted sheets. That's compared after every step of generated runs, and when a write races a declaration.
- When a result may be declared, which declarations a recount sets aside, and that busy clerks elsewhere don't make a declaration fail.
- That the record names the commissioner who made each change, and leads from the register at the first sheet to today's.
- That balancing gives each party its national share, as far as the district seats allow.
- That a rival with `votes_to_overtake` more votes would gain a seat in a recount, and with one fewer wouldn't. That supposes that the same parties meet the threshold and, for balancing, that the districts have the same winners.
- Who may call what, and that nothing is saved by a token once it's been revoked or replaced.
- That a token isn't stored, logged or given away by a later reply.
- That declarations, drawings and recounts take about as long when they're sent together as one by one.
- The quotas and other limits, and requests that race.

test/election_night.py counts 3,000 sheets for 200 parties and 6,000 seats through the built server, and compares the result with a plain count. It then rejects and reinstates 1,000 sheets, races reinstatements against corrections, races a sheet against an annulment at 1,000 more stations, declares every district and the nation, and orders a recount.

test/large_count.py reads the totals and results of 140,000 stations, while they're pending, counted, awaiting a recount and annulled. slow/declare_together.py times 100 declarations, sent one by one and together, to one server and to two.
