// Commissioners register the parties, the districts and their polling stations. They can remove one
// that was a mistake, but the foreign keys refuse that with a 409 once anything refers to it.
// During the count the database records each change, and a station can only be annulled.
import error
import json { Json }
import sql { Row }
import server/db { Page, Tx }
import server/http { Created }
import server/row
import server/row_ids { Id }
import server/verbs { Verbs }
import ./access { Bearer, Commissioner, Districts, Parties, Reader, Stations }
import ./inputs { Code, Name, Paging }

pub fn add_routes(edit router: http.Router<Bearer>) {
  router.change("POST /parties", add_party)
  router.read("GET /parties", list_parties)
  router.change("DELETE /parties/:id", remove_party)
  router.change("POST /districts", add_district)
  router.change("PUT /districts/:id", correct_district)
  router.change("DELETE /districts/:id", remove_district)
  router.change("POST /districts/:id/stations", add_station)
  router.change("DELETE /stations/:id", remove_station)
}

// Every result is worked out when it's asked for, and these quotas bound that work.
const max_parties = 200
const max_districts = 1000
const max_district_seats = 5000  // In all the districts together.

fn id_taken() -> error.Error { error.conflict("That id is taken.", code: "id_taken") }

// It begins, for good, when the first sheet is entered anywhere.
pub fn has_count_begun(edit tx: Tx) -> Bool {
  row.required(tx.one<Bool>("select count_has_begun from {access.election()}"))
}

// ## Parties

data NewParty is Json { id: Code, name: Name }
data Party is Json, Row { id: Id<Parties>, name: Text }

fn add_party(commissioner: Commissioner, edit tx: Tx, new: NewParty) -> Created<Party> {
  party = tx.execute_one<Party>("""
    insert into {commissioner.parties()} (id, name) values ({new.id}, {new.name})
    on conflict (id) do nothing returning *
    """)
    else fail id_taken()

  if party_ids(edit tx).size > max_parties {
    fail error.conflict("There can be at most {max_parties} parties.", code: "over_quota")
  }

  Created(party)
}

fn remove_party(commissioner: Commissioner, edit tx: Tx, id: Code) {
  tx.must_change("delete from {commissioner.parties()} where id = {id}")
}

fn list_parties(_: Reader, paging: Paging) -> Page<Party> {
  db.page<Party>(access.parties(), "id", paging.page())
}

pub fn party_ids(edit tx: Tx) -> List<Text> {
  tx.all<Text>("select id from {access.parties()} order by id")
}

// ## Districts

type DistrictSeats = Int where 1 <= it <= 1000

data NewDistrict is Json { id: Code, name: Name, seats: DistrictSeats }
pub data District is Json, Row { id: Id<Districts>, name: Text, seats: Size }

fn add_district(commissioner: Commissioner, edit tx: Tx, new: NewDistrict) -> Created<District> {
  district = tx.execute_one<District>("""
    insert into {commissioner.districts()} (id, name, seats)
    values ({new.id}, {new.name}, {new.seats})
    on conflict (id) do nothing returning *
    """)
    else fail id_taken()

  check_district_quotas(edit tx)
  Created(district)
}

data Correction is Json { name: Name, seats: DistrictSeats }

// This mustn't be a way to change seats that have been awarded.
fn correct_district(
  commissioner: Commissioner,
  edit tx: Tx,
  id: Code,
  correction: Correction,
) -> District {
  if tx.one<Int>("select id from {access.counted_sheets_in(id)} limit 1") is not none {
    fail error.conflict("This district has verified sheets.", code: "count_begun")
  }

  tx.must_change("""
    update {commissioner.districts()} set name = {correction.name}, seats = {correction.seats}
    where id = {id}
    """)

  check_district_quotas(edit tx)
  district(edit tx, id)
}

fn remove_district(commissioner: Commissioner, edit tx: Tx, id: Code) {
  tx.must_change("delete from {commissioner.districts()} where id = {id}")
}

fn check_district_quotas(edit tx: Tx) {
  seats = tx.all<Int>("select seats from {access.districts()}")
  if seats.size > max_districts or seats.sum() > max_district_seats {
    fail error.conflict(
      "There can be at most {max_districts} districts, with {max_district_seats} seats in all.",
      code: "over_quota",
    )
  }
}

pub fn district(edit tx: Tx, id: Str) -> District {
  error.found(tx.find<District>(access.districts(), id))
}

// ## Stations

data NewStation is Json { id: Code, name: Name }
pub data Station is Json, Row { id: Id<Stations>, name: Text, district: Text }

fn add_station(
  commissioner: Commissioner,
  edit tx: Tx,
  id: Code,
  new: NewStation,
) -> Created<Station> {
  _ = district(edit tx, id)
  added = tx.execute_one<Station>("""
    insert into {commissioner.stations()} (id, name, district) values ({new.id}, {new.name}, {id})
    on conflict (id) do nothing returning *
    """)

  Created(added else fail id_taken())
}

fn remove_station(commissioner: Commissioner, edit tx: Tx, id: Code) {
  _ = station(edit tx, id)
  if has_count_begun(edit tx) {
    fail error.conflict("The count has begun, so annul this station instead.", code: "count_begun")
  }

  tx.must_change("delete from {commissioner.stations()} where id = {id}")
}

pub fn station(edit tx: Tx, id: Str) -> Station {
  error.found(tx.find<Station>(access.stations(), id))
}

// Other changes have no reason, but the database requires one of an annulment.
pub data Annulment is Row { reason: Text?, by: Text, at: Moment }
pub data AnnulledStation is Row { station: Text, annulment: Annulment }

// A station is annulled if that's the latest ruling on it. With a join to the later restorations,
// Postgres compared every pair of rulings, while its statistics lagged behind the count.
pub fn annulled_stations() -> sql.Rows<AnnulledStation> {
  """
    select subject as station, latest.*
    from (
      select distinct on (subject) * from {access.register_changes()}
      where action in ('annul', 'restore') order by subject desc, id desc) latest
    where action = 'annul'
    """
}

// These two fail with 404 if there's no such station.
pub fn is_annulled(edit tx: Tx, id: Str) -> Bool {
  error.found(tx.one<Bool>("""
    select exists (select 1 from {annulled_stations()} annulled where annulled.station = {id})
    from {access.stations()} where id = {id}
    """))
}

pub fn check_not_annulled(edit tx: Tx, id: Str) {
  if is_annulled(edit tx, id) {
    fail error.conflict("This station has been annulled.", code: "station_annulled")
  }
}
