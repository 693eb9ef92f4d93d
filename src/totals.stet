// Totals for the nation and each district, down to the stations' sheets. None is stored, so a total
// can't fall out of step with the sheets under it.
import error
import json { Json }
import sql { Row }
import server/db { Page, Tx }
import server/http
import server/verbs { Verbs }
import ./access { Reader }
import ./inputs { Code, Paging }
import ./register { Station }
import ./sheets { Sheet }

pub fn add_routes(edit router: http.Router<Text>) {
  router.query("GET /totals", show_nation)
  router.read("GET /districts", list_districts)
  router.query("GET /districts/:id", show_district)
  router.query("GET /districts/:id/stations", list_stations)
  router.query("GET /stations/:id", show_station)
}

pub data Totals is Json, Row {
  stations: Int,
  stations_counted: Int,
  ballots_cast: Int,
  spoiled: Int,
  valid_votes: Int,
  votes: json.AsText<Map<Text, Size>>,
}

// ## The nation

fn show_nation(_: Reader, edit tx: Tx) -> Totals { of_nation(of_districts(edit tx)) }

pub fn of_nation(districts: [CountedDistrict]) -> Totals {
  var votes = Map<Text, Size>()
  for district in districts {
    for party, polled in district.totals.votes.value { votes.get_or_insert(party, 0) += polled }
  }

  Totals {
    stations: districts.sum(district => district.totals.stations),
    stations_counted: districts.sum(district => district.totals.stations_counted),
    ballots_cast: districts.sum(district => district.totals.ballots_cast),
    spoiled: districts.sum(district => district.totals.spoiled),
    valid_votes: districts.sum(district => district.totals.valid_votes),
    votes: json.AsText(votes),
  }
}

// ## Districts

pub data CountedDistrict is Json, Row { id: Text, name: Text, seats: Size, totals: Totals }

fn counted_districts() -> sql.Rows<CountedDistrict> {
  """
    select district.id, district.name, district.seats, papers.*, polled.votes
    from {access.districts()},
      lateral (
        select count(*) as stations, count(sheet.id) as stations_counted,
          coalesce(sum(sheet.ballots_cast), 0)::bigint as ballots_cast,
          coalesce(sum(sheet.spoiled), 0)::bigint as spoiled,
          coalesce(sum(sheet.valid_votes), 0)::bigint as valid_votes
        from {access.stations()} left join {access.counted_sheets()} on sheet.station = station.id
        where station.district = district.id) papers,
      lateral (
        select coalesce(jsonb_object_agg(party, votes), '\{}') as votes
        from (
          select sheet_vote.party, sum(sheet_vote.votes) as votes
          from {access.stations()}
            join {access.counted_sheets()} on sheet.station = station.id
            join {access.sheet_votes()} on sheet_vote.sheet_id = sheet.id
          where station.district = district.id
          group by sheet_vote.party) by_party) polled
    """
}

pub fn of_districts(edit tx: Tx) -> List<CountedDistrict> {
  tx.all<CountedDistrict>("select * from {counted_districts()} order by id")
}

fn list_districts(_: Reader, paging: Paging) -> Page<CountedDistrict> {
  db.page<CountedDistrict>(counted_districts(), "id", paging.page())
}

fn show_district(_: Reader, edit tx: Tx, id: Code) -> CountedDistrict {
  error.found(tx.find<CountedDistrict>(counted_districts(), id))
}

// ## Stations

data CountedStation is Json { id: Text, name: Text, district: Text, counted_sheet: Sheet? }

fn with_sheets(edit tx: Tx, stations: [Station]) -> List<CountedStation> {
  counted = sheets.counted_at(edit tx, stations.map(station => copy station.id.value))
  stations.map(station => CountedStation {
    id: station.id.value,
    name: station.name,
    district: station.district,
    counted_sheet: counted.first_where(sheet => sheet.station == station.id.value),
  })
}

fn list_stations(_: Reader, edit tx: Tx, id: Code, paging: Paging) -> Page<CountedStation> {
  _ = register.district(edit tx, id)
  page = tx.page<Station>(access.stations().where("district = {id}"), "id", paging.page())
  Page { items: with_sheets(edit tx, page.items), next: page.next }
}

fn show_station(_: Reader, edit tx: Tx, id: Code) -> CountedStation {
  station = register.station(edit tx, id)
  with_sheets(edit tx, [station])[0]
}
