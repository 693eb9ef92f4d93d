// The parliament, and the comparison behind each of its seats.
import json { Json }
import server/http
import server/verbs { Verbs }
import ./access { Bearer, Reader }
import ./count { Count, Status }
import ./inputs { Code }
import ./seats/explanation { Explanation }
import ./seats/parliament { PartyResult }
import ./totals { Totals }

pub fn add_routes(edit router: http.Router<Bearer>) {
  router.read("GET /results", show_parliament)
  router.read("GET /results/districts/:id", show_district)
  router.read("GET /results/balancing", show_balancing)
}

pub data NationalResult is Json {
  status: Status,
  declaration_id: Int?,
  rules_version: Int,
  seats: Int,
  seats_awarded: Int,
  totals: Totals,
  parties: List<PartyResult>,
  districts: List<DistrictSummary>,
  balancing_status: Status,
}

pub data DistrictSummary {
  id: Text,
  name: Text,
  status: Status,
  declaration_id: Int?,
  seats: Int,
  winners: List<Text>,
}

fn show_parliament(_: Reader) -> NationalResult { of_nation(count.latest()) }

pub fn of_nation(now: Count) -> NationalResult {
  NationalResult {
    status: now.status(),
    declaration_id: now.declaration_of(none),
    rules_version: now.in_force.version.value,
    seats: now.districts.sum(district => district.seats) + now.in_force.rules.value.balancing_seats,
    seats_awarded: now.parliament.parties.sum(party => party.seats),
    totals: totals.of_nation(now.districts),
    parties: now.parliament.parties.sorted_by(party => (-party.seats, -party.votes)),
    districts: List.filled_by(now.districts.size, at => summarize_district(now, at)),
    balancing_status: now.balancing_status(),
  }
}

fn summarize_district(now: Count, at: Size) -> DistrictSummary {
  district = now.districts[at]
  decision = now.parliament.districts[at]
  DistrictSummary {
    id: district.id,
    name: district.name,
    status: now.district_status(at),
    declaration_id: now.declaration_of(district.id),
    seats: district.seats,
    winners: decision.outcome.winners.map(winner => copy decision.contest.contenders[winner].party),
  }
}

// Balancing has no allocation while a district waits for lots.
pub data ContestResult is Json {
  status: Status,
  declaration_id: Int?,
  rules_version: Int,
  allocation: Explanation?,
}

fn show_district(_: Reader, id: Code) -> ContestResult {
  now = count.latest()
  of_district(now, now.find_district(id))
}

pub fn of_district(now: Count, at: Size) -> ContestResult {
  ContestResult {
    status: now.district_status(at),
    declaration_id: now.declaration_of(now.districts[at].id),
    rules_version: now.in_force.version.value,
    allocation: explanation.explain(now.parliament.districts[at]),
  }
}

fn show_balancing(_: Reader) -> ContestResult { of_balancing(count.latest()) }

pub fn of_balancing(now: Count) -> ContestResult {
  ContestResult {
    status: now.balancing_status(),
    declaration_id: now.declaration_of(none),
    rules_version: now.in_force.version.value,
    allocation: now.parliament.balancing.map(explanation.explain),
  }
}
