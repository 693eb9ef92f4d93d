# From Tally Sheets to Seats

A results center, as an HTTP service on Postgres. Clerks enter polling stations' tally sheets, supervisors verify them, and commissioners set the threshold and the divisors. The service awards each district's seats by the highest votes-per-divisor figure, and then gives balancing seats to the parties that are underrepresented nationally. Observers can follow any total down to its stations, and see the comparison behind every seat.

## Running it
It's written in Stet, and needs Postgres 14 or later to be installed.

    stet build
    export ADMIN_TOKEN=$(openssl rand -hex 16)
    kit/bin/with-database tmp/main &

That serves http://127.0.0.1:8080, on a development database. Set DATABASE_URL to use your own, HOST and PORT to listen elsewhere, and HOSTS to the names that it's called by.

## A small election
```sh
api() { curl -s -H "Authorization: Bearer $1" -X "$2" "127.0.0.1:8080$3" ${4:+--json "$4"}; echo; }
hire() {
  api $ADMIN_TOKEN POST /accounts "{\"id\": \"$1\", \"name\": \"$1\", \"role\": \"$2\"}" > /dev/null
  api $ADMIN_TOKEN POST /accounts/$1/token | cut -d '"' -f 4
}
CORA=$(hire cora commissioner) KIM=$(hire kim clerk) SAM=$(hire sam supervisor) OTTO=$(hire otto observer)

api $CORA POST /parties '{"id": "red", "name": "Red Party"}'
api $CORA POST /parties '{"id": "blue", "name": "Blue Party"}'
api $CORA POST /districts '{"id": "north", "name": "North", "seats": 2}'
api $CORA POST /districts/north/stations '{"id": "n1", "name": "Harbor School"}'
api $CORA PUT /rules '{"threshold_basis_points": 500, "threshold_applies_to": "balancing_seats",
  "divisors": {"first": [1], "step": 1}, "balancing_seats": 1}'

api $KIM POST /stations/n1/sheets '{"ballots_cast": 1004, "spoiled": 4, "votes": {"red": 700, "blue": 300}}'
api $SAM POST /sheets/1/verify

api $OTTO GET /results
api $OTTO GET /results/districts/north
```
Red takes both of North's seats, and blue the balancing seat. The last reply shows that red's 700/2 beat blue's 300/1, because 700 × 1 is more than 300 × 2, and that blue lacked 51 votes:
```json
"last_seat": {"party": "red", "figure": {"votes": 700, "divisor": 2}, "rivals": [
  {"party": "blue", "figure": {"votes": 300, "divisor": 1},
   "winner_product": "700", "rival_product": "600", "votes_to_overtake": "51"}]}
```
Those last three can be very large, and are in quotes so that no JSON reader rounds them.

## The API
| Who | Route | What it takes or does |
|-|-|-|
| Admin | `POST /accounts`, `GET /accounts` | `{id, name, role}` |
| | `POST` or `DELETE /accounts/:id/token` | Replaces or revokes the account's token |
| Commissioner | `POST /parties` | `{id, name}` |
| | `POST /districts`, `PUT /districts/:id` | `{id, name, seats}`, or `{name, seats}` to correct one |
| | `POST /districts/:id/stations` | `{id, name}` |
| | `DELETE /parties/:id`, `/districts/:id` or `/stations/:id` | Removes one that nothing refers to |
| | `PUT /rules` | Adds a version of the rules |
| | `POST /results/districts/:id/drawings`, `POST /results/balancing/drawings` | `{order, minutes}`: all the tied parties' ids as they were drawn, and an account of the drawing |
| Clerk | `POST /stations/:id/sheets` | `{ballots_cast, spoiled, votes}` |
| Supervisor | `POST /sheets/:id/verify` | Makes the sheet count, if it adds up |
| | `POST /sheets/:id/reject` | `{reason}` |
| Any role | `GET /totals`, `/districts`, `/districts/:id`, `/districts/:id/stations`, `/stations/:id` | Totals, from the nation's down to a station's sheet |
| | `GET /sheets?station=&status=`, `/sheets/:id` | Every sheet: `pending`, `verified`, `superseded` or `rejected` |
| | `GET /results` | Each party's seats, and each district's winners |
| | `GET /results/districts/:id`, `/results/balancing` | Each seat against its runner-up, any deciding tie, and how close each rival came to the last seat |
| | `GET /parties`, `/rules`, `/rules/versions`, `/drawings`, `/drawings/:id` | |
| Anyone | `GET /healthz` | |

A list is `{items, next}`, and takes `limit` and `after`. A refusal is `{error}`, often with a `code`. A write that's repeated with the same `Idempotency-Key` header isn't done twice, except that each request for a token makes a new one.

The rules are:
- `threshold_basis_points`: the share of the nation's valid votes that a party needs, where 500 is 5%.
- `threshold_applies_to`: `balancing_seats` or `all_seats`.
- `divisors`: those in `first`, and then each `step` more than the last. D'Hondt is `[1]` with a step of 1, and Sainte-Laguë is `[1]` with 2. Scale fractions up, so that 1.4, 3, 5, … is `[14, 30]` with 20.
- `balancing_seats`: how many there are. They go to the highest national votes-per-divisor figures, with each party's divisors going on from the district seats that it won.

A result's `status` is `waiting_for_lots`, `provisional` while a station that could change it has no verified sheet, `seats_unfilled` if no party that may take some seat has a vote, or `complete`.

## What's proved, and what isn't
**Proved,** for any votes and rules that the seat arithmetic is given:
- Figures are compared exactly, and no figure that missed a seat is higher than one that took a seat in the same contest.
- Unless a drawing of lots was applied, none is equal to one that took a seat either. Seats wait for lots only if more parties share the highest figure than there are seats left.
- A contest never awards more seats than it has. It awards them all, unless it waits for lots or has no contenders.
- A party's seats are its district seats plus its balancing seats, which are never negative.
- A party under the threshold gets none of the seats that the threshold guards. Adding up the votes that it's judged by is only tested.
- The votes that one figure needs to beat another are the fewest that would do.

**Checked by the database on every write:** a verified sheet adds up, and wasn't verified by whoever entered it. A station has at most one. No sheet's numbers, version of the rules or drawing is changed or deleted.

**Only tested:** the totals, and that the right parties and votes reach each contest; that balancing gives each party its national share as far as it can; that a drawing is applied to its own tie, in the order drawn, and can't be repeated; the explanations and statuses in replies; and who may do what. test/election_night.py counts 3,000 sheets for 200 parties and 6,000 seats through the built server, and compares the result with a plain count.
