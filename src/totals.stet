// Totals for the nation and each district, down to the stations' sheets. None is stored, so a total
// can't fall out of step with the sheets under it.
import error
import json { Json }
import sql { Row }
import server/db { Page, Tx }
import server/http
import server/row_ids { Id }
import server/verbs { Verbs }
import ./access { Bearer, Districts, Reader, Stations }
import ./inputs { Code, Paging }
import ./queues { Queue }
import ./register { AnnulledStation, Annulment, District, Station }
import ./sheets { Sheet }

pub fn add_routes(edit router: http.Router<Bearer>) {
  router.read("GET /totals", show_nation)
  router.read("GET /districts", list_districts)
  router.read("GET /districts/:id", show_district)
  router.query("GET /districts/:id/stations", list_stations)
  router.query("GET /stations/:id", show_station)
}

pub data Totals is Json {
  stations: Int,
  stations_counted: Int,
  stations_annulled: Int,
  stations_recounting: Int,
  sheets_pending: Int,
  ballots_cast: Int,
  spoiled: Int,
  valid_votes: Int,
  votes: Map<Text, Size>,
}

pub spec fn Totals.votes_of(self, party: Str) -> Int { @votes.get(party) else 0 }

// ## The nation

fn show_nation(_: Reader) -> Totals {
  of_nation(Queue.sums.run(() => db.snapshot(tx => of_districts(edit tx))))
}

pub fn of_nation(districts: [CountedDistrict]) -> Totals {
  claim every party: Text {
    result.votes_of(party) == districts.sum(district => district.totals.votes_of(party))
  }

  var votes = Map<Text, Size>()
  for district in districts {
    for party, polled in district.totals.votes { votes.get_or_insert(party, 0) += polled }
  }

  Totals {
    stations: districts.sum(district => district.totals.stations),
    stations_counted: districts.sum(district => district.totals.stations_counted),
    stations_annulled: districts.sum(district => district.totals.stations_annulled),
    stations_recounting: districts.sum(district => district.totals.stations_recounting),
    sheets_pending: districts.sum(district => district.totals.sheets_pending),
    ballots_cast: districts.sum(district => district.totals.ballots_cast),
    spoiled: districts.sum(district => district.totals.spoiled),
    valid_votes: districts.sum(district => district.totals.valid_votes),
    votes,
  }
}

// ## Districts

pub data CountedDistrict is Json { id: Text, name: Text, seats: Size, totals: Totals }

// A district with all its totals but the parties' votes, which take a statement of their own.
data DistrictSums is Row {
  id: Text,
  name: Text,
  seats: Size,
  stations: Int,
  stations_counted: Int,
  stations_annulled: Int,
  stations_recounting: Int,
  sheets_pending: Int,
  ballots_cast: Int,
  spoiled: Int,
  valid_votes: Int,
}

fn DistrictSums.with_votes(self, take votes: Map<Text, Size>) -> CountedDistrict {
  totals = Totals {
    stations: @stations,
    stations_counted: @stations_counted,
    stations_annulled: @stations_annulled,
    stations_recounting: @stations_recounting,
    sheets_pending: @sheets_pending,
    ballots_cast: @ballots_cast,
    spoiled: @spoiled,
    valid_votes: @valid_votes,
    votes,
  }

  CountedDistrict { id: @id, name: @name, seats: @seats, totals }
}

data DistrictVotes is Row { district: Text, votes: json.AsText<Map<Text, Size>> }

// A station has one row at most in each left join. Each of these simpler forms had Postgres compare
// every pair of rows, in a large count or while its statistics lagged behind:
// - a subquery for each district's votes, in place of the second statement;
// - `station.id in (select …)`, in place of a left join;
// - a left join to the stations, in place of the union with the districts that have none.
fn add_up(edit tx: Tx, districts: sql.Rows<Districts>) -> List<CountedDistrict> {
  sums = tx.all<DistrictSums>("""
    select district.id, district.name, district.seats,
      count(station.id) as stations, count(sheet.id) as stations_counted,
      count(annulled.station) as stations_annulled, count(awaited.station) as stations_recounting,
      count(pending.station) as sheets_pending,
      coalesce(sum(sheet.ballots_cast), 0)::bigint as ballots_cast,
      coalesce(sum(sheet.spoiled), 0)::bigint as spoiled,
      coalesce(sum(sheet.valid_votes), 0)::bigint as valid_votes
    from {districts}
      join {access.stations()} on station.district = district.id
      left join {access.counted_sheets()} on sheet.station = station.id
      left join {access.pending_sheets()} pending on pending.station = station.id
      left join {access.awaited_recounts()} awaited on awaited.station = station.id
      left join {register.annulled_stations()} annulled on annulled.station = station.id
    group by district.id, district.name, district.seats
    union all
    select id, name, seats,
      0 as stations, 0 as stations_counted, 0 as stations_annulled, 0 as stations_recounting,
      0 as sheets_pending, 0 as ballots_cast, 0 as spoiled, 0 as valid_votes
    from {districts}
    where not exists (select 1 from {access.stations()} where station.district = district.id)
    order by id
    """)

  polled = tx.all<DistrictVotes>("""
    select district, coalesce(json_object_agg(party, votes), '\{}') as votes
    from (
      select station.district, sheet_vote.party, sum(sheet_vote.votes) as votes
      from {districts}
        join {access.stations()} on station.district = district.id
        join {access.counted_sheets()} on sheet.station = station.id
        join {access.sheet_votes()} on sheet_vote.sheet_id = sheet.id
      group by station.district, sheet_vote.party) by_party
    group by district
    """)

  var votes = Map<Text, Map<Text, Size>>()
  for row in take polled { votes.put(take row.district, take row.votes.value) }

  // A district has no votes until a sheet that names a party counts there.
  sums.map(district => district.with_votes(votes.swap_remove(district.id) else Map()))
}

pub fn of_districts(edit tx: Tx) -> List<CountedDistrict> { add_up(edit tx, access.districts()) }

pub fn of_district(edit tx: Tx, id: Str) -> CountedDistrict {
  [district] = add_up(edit tx, access.districts().where("id = {id}")) else fail error.not_found()
  district
}

fn list_districts(_: Reader, paging: Paging) -> Page<CountedDistrict> {
  Queue.sums.run(() => db.snapshot(tx => {
    page = tx.page<District>(access.districts(), "id", paging.page())
    ids = page.items.map(district => copy district.id.value)
    Page { items: add_up(edit tx, access.districts().where("id = any({ids})")), next: page.next }
  }))
}

fn show_district(_: Reader, id: Code) -> CountedDistrict {
  Queue.sums.run(() => db.snapshot(tx => of_district(edit tx, id)))
}

// ## Stations

pub data CountedStation is Json {
  id: Id<Stations>,
  name: Text,
  district: Text,
  counted_sheet: Sheet?,
  annulled: Annulment?,
  recount_id: Int?,  // The recount that it awaits.
}

// An annulment's record is never deleted.
pub CountedStation is row_ids.Searchable { skip annulled }

data AwaitedRecount is Row { station: Text, recount_id: Int }

fn of_stations(edit tx: Tx, stations: [Station]) -> List<CountedStation> {
  ids = stations.map(station => copy station.id.value)
  counted = sheets.counted_at(edit tx, ids)
  annulled = tx.all<AnnulledStation>(
    "select * from {register.annulled_stations()} where station = any({ids})"
  )
  awaited =
    tx.all<AwaitedRecount>("select * from {access.awaited_recounts()} where station = any({ids})")

  stations.map(station => CountedStation {
    id: station.id,
    name: station.name,
    district: station.district,
    counted_sheet: counted.first_where(sheet => sheet.station == station.id.value),
    annulled: annulled.first_where(row => row.station == station.id.value)?.annulment,
    recount_id: awaited.first_where(row => row.station == station.id.value)?.recount_id,
  })
}

pub fn of_station(edit tx: Tx, id: Str) -> CountedStation {
  station = register.station(edit tx, id)
  of_stations(edit tx, [station])[0]
}

fn list_stations(_: Reader, edit tx: Tx, id: Code, paging: Paging) -> Page<CountedStation> {
  _ = register.district(edit tx, id)
  page = tx.page<Station>(access.stations().where("district = {id}"), "id", paging.page())
  Page { items: of_stations(edit tx, page.items), next: page.next }
}

fn show_station(_: Reader, edit tx: Tx, id: Code) -> CountedStation { of_station(edit tx, id) }
