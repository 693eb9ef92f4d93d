// The count as it stands in one transaction. Seats aren't stored, but worked out from the verified
// sheets each time, so a correction or a change of rules can't leave one out of date.
import error
import json
import sql { Row }
import server/db { Tx }
import ./access
import ./queues { Queue }
import ./register
import ./rules
import ./seats/contest { Contender }
import ./seats/lots { Decision, Drawing }
import ./seats/parliament { District, Election, Parliament, Rules }
import ./totals { CountedDistrict, Totals }

// `parliament.districts` is in the same order as `districts`.
pub data Count {
  in_force: rules.Version,
  districts: List<CountedDistrict>,
  parliament: Parliament,
  // Each standing declaration's id, by district, or none for the nation.
  declared: Map<Text?, Int>,
}

pub fn latest() -> Count { Queue.sums.run(() => db.snapshot(tx => load(edit tx))) }

pub fn load(edit tx: Tx) -> Count {
  in_force = rules_in_force(edit tx)
  districts = totals.of_districts(edit tx)
  work_out(edit tx, in_force, districts)
}

// It leaves out the districts that can't change this one's result, so use it for no other result.
pub fn load_for_district(edit tx: Tx, id: Str) -> Count {
  in_force = rules_in_force(edit tx)
  if in_force.guards_district_seats() { return load(edit tx) }

  district = totals.of_district(edit tx, id)
  work_out(edit tx, in_force, [district])
}

fn rules_in_force(edit tx: Tx) -> rules.Version {
  rules.current(edit tx)
    else fail error.conflict("The commissioners haven't set the rules yet.", code: "no_rules")
}

fn work_out(
  edit tx: Tx,
  take in_force: rules.Version,
  take districts: List<CountedDistrict>,
) -> Count {
  stored = tx.all<StoredDrawing>("select * from {access.drawings()} order by id")
  election = election_of(in_force.rules.value, register.party_ids(edit tx), districts, stored)
  standing = tx.all<Standing>("select id, district from {access.standing_declarations()}")
  declared = Map.of(standing, each => (copy each.district, each.id))
  Count { in_force, districts, parliament: election.parliament(), declared }
}

data Standing is Row { id: Int, district: Text? }
data StoredDrawing is Row { id: Int, district: Text?, drawn: json.AsText<List<Contender>> }

fn election_of(
  in_force: Rules,
  parties: [Text],
  districts: [CountedDistrict],
  stored: [StoredDrawing],
) -> Election {
  claim result.rules == in_force and result.parties == parties
  claim are_drawings_of(none, stored, result.balancing_drawings)
  claim result.districts.size == districts.size and every at, district in districts {
    result.districts[at].seats == district.seats
      and result.districts[at].votes == district.totals.votes
      and are_drawings_of(district.id, stored, result.districts[at].drawings)
  }

  Election {
    rules: in_force,
    parties,
    districts: districts.map(district => District {
      seats: district.seats,
      votes: district.totals.votes,
      drawings: drawings_for(stored, district.id),
    }),
    balancing_drawings: drawings_for(stored, none),
  }
}

// A contest gets every drawing of its own, and no other's. The district is none for balancing.
spec fn are_drawings_of(district: Str?, stored: [StoredDrawing], drawings: [Drawing]) -> Bool {
  own = stored.filter(row => row.district == district)
  drawings.size == own.size and every at, row in own {
    drawings[at].id == row.id and drawings[at].order == row.drawn.value
  }
}

fn drawings_for(stored: [StoredDrawing], district: Str?) -> List<Drawing> {
  stored
    .filter(drawing => drawing.district == district)
    .map(drawing => Drawing { id: drawing.id, order: drawing.drawn.value })
}

pub fn Count.find_district(self, id: Str) -> Size {
  error.found(@districts.find_where(district => district.id == id))
}

pub fn Count.declaration_of(self, district: Text?) -> Int? { @declared.get(district) }

// Seats are unfilled if no party that may take them has a vote.
pub type Status = waiting_for_lots | provisional | seats_unfilled | complete

pub spec fn Status.is_true(self, waits: Bool, has_every_sheet: Bool, has_every_seat: Bool) -> Bool {
  match self {
    :waiting_for_lots => waits
    :provisional => not waits and not has_every_sheet
    :seats_unfilled => not waits and has_every_sheet and not has_every_seat
    :complete => not waits and has_every_sheet and has_every_seat
  }
}

pub spec fn have_reported(districts: [CountedDistrict]) -> Bool {
  districts.size >= 1 and every district in districts {
    district.totals.stations >= 1
      and district.totals.stations
        == district.totals.stations_counted + district.totals.stations_annulled
      and district.totals.sheets_pending == 0
      and district.totals.stations_recounting == 0
  }
}

pub spec fn is_full(decision: Decision) -> Bool {
  decision.outcome.winners.size >= decision.contest.seats
}

fn status_of(decisions: [Decision], has_every_sheet: Bool) -> Status {
  if decisions.any(decision => decision.waits_for_lots()) { return :waiting_for_lots }
  if not has_every_sheet { return :provisional }
  if decisions.any(decision => decision.seats_left() > 0) { :seats_unfilled } else { :complete }
}

// A district whose stations are all annulled awaits none. But one with no stations is still being
// set up, and so is a nation with no districts. No station is both counted and annulled, which the
// database sees to.
fn awaits_no_sheet(district: CountedDistrict) -> Bool {
  Totals { stations, stations_counted, stations_annulled, sheets_pending, .. } = district.totals
  stations > 0
    and stations_counted + stations_annulled == stations
    and sheets_pending == 0
    and district.totals.stations_recounting == 0
}

fn Count.nation_awaits_no_sheet(self) -> Bool {
  not @districts.is_empty() and @districts.all(awaits_no_sheet)
}

// Where the threshold guards district seats, a sheet from anywhere could still change them.
pub fn Count.district_status(self, at: Size) -> Status {
  require at < @districts.size, at < @parliament.districts.size
  claim result.is_true(
    waits: @parliament.districts[at].waits_for_lots(),
    has_every_sheet: have_reported([@districts[at]])
      and (@in_force.rules.value.threshold_applies_to is :balancing_seats
        or have_reported(@districts)),
    has_every_seat: is_full(@parliament.districts[at]),
  )

  has_every_sheet = if @in_force.guards_district_seats() {
    @nation_awaits_no_sheet()
  } else {
    awaits_no_sheet(@districts[at])
  }

  status_of([@parliament.districts[at]], has_every_sheet)
}

pub fn Count.balancing_status(self) -> Status {
  claim if @parliament.balancing is some(decision) {
    result.is_true(decision.waits_for_lots(), have_reported(@districts), is_full(decision))
  } else {
    result is :waiting_for_lots
  }

  balancing = @parliament.balancing else return :waiting_for_lots
  status_of([balancing], @nation_awaits_no_sheet())
}

pub fn Count.status(self) -> Status {
  claim if @parliament.balancing is some(decision) {
    result.is_true(
      waits: decision.waits_for_lots()
        or any district in @parliament.districts { district.waits_for_lots() },
      has_every_sheet: have_reported(@districts),
      has_every_seat: is_full(decision)
        and every district in @parliament.districts { is_full(district) },
    )
  } else {
    result is :waiting_for_lots
  }

  balancing = @parliament.balancing else return :waiting_for_lots
  status_of(@parliament.districts + [balancing], @nation_awaits_no_sheet())
}
