// For tests that run the real server beside an empty database, on a simulated network and clock.
import json
import keys { FakeKeys }
import sql
import tasks
import server/db { Schema }
import server/scenarios { Reply, TestClient, as_user }
import server/test_db
import ./access { Role }
import ./database { Release }
import ./main

const admin_token: Str = "the admin's token for tests"

// The test database accepts any client, so its password is empty.
pub fn test_keys() -> FakeKeys {
  FakeKeys.with_keys([("DATABASE_URL", "".bytes), ("ADMIN_TOKEN", admin_token.bytes)])
}

pub fn with_server(scene: fn()) { test_db.run(main.main, database.Migrations.steps, scene) }

// The database starts as that release left it, with these rows. Each later step takes 0.2 s of the
// simulated clock, and `autostart` would only wait for 10 s.
pub fn after_upgrade(last: Release, inserts: [Sql], scene: fn()) {
  steps = Release.all[..=Int(last)].flat_map(release => release.new_steps())
  test_db.run(main.main, steps, autostart: false, inserts: inserts, () => {
    scenarios.main_host().start_service("PORT=8090")
    scene()
  })
}

// Sends these to the scene's database in one transaction. As a copy of the server would, it tries
// again after a conflict. With `held_for`, it tries once, and keeps its locks for that long.
pub fn run_sql(statements: [Sql], held_for: Duration? = none) {
  var patient = test_db.of_scene()
  patient.idle_transaction_timeout = none
  with db.Pool = db.new_pool(), db.Db = patient {
    span = held_for else return db.transaction(tx => send_each(edit tx, statements))
    db.transaction_no_retry(tx => {
      send_each(edit tx, statements)
      _ = tasks.sleep(span)
    })
  }
}

fn send_each(edit tx: db.Tx, statements: [Sql]) {
  for statement in statements { _ = tx.execute_and_count(db.unchecked(statement)) }
}

// Keeps a lock for this long, so that the server's statements have to wait.
pub fn hold_up(lock: Sql, span: Duration) { run_sql([lock], held_for: span) }

// The transaction's later changes to the register are recorded in this account's name.
pub fn act_as(account: Str) -> Sql { "select set_config('tally.commissioner', {account}, true)" }

// Every table but the accounts, the turn and the library's own, at one moment. It doesn't use
// `test_db.read_rows`, after which the scene's database refuses new connections.
pub fn election_rows() -> List<List<Text?>> {
  test_db.rows("""
    select query_to_xml(format('select * from %I t order by t::text', tablename), true, true, '')::text
    from pg_tables
    where schemaname = 'public' and tablename not in ('account', 'turn')
      and not starts_with(tablename, 'st_')
    order by tablename
    """)
}

pub fn after<R>(delay: Duration, step: fn() -> R) -> R {
  _ = tasks.sleep(delay)
  step()
}

// The status, and a conflict's code, as in "409 has_sheet".
pub fn outcome(reply: Reply) -> Text {
  if reply.status() == 409 { "409 {reply.text_at("code")}" } else { "{reply.status()}" }
}

fn with_token(name: Str, token: Str) -> TestClient {
  as_user(name).with_header("authorization", "Bearer {token}")
}

pub fn admin() -> TestClient { with_token("admin", admin_token) }

pub fn hire(id: Str, role: Role) -> TestClient {
  account = json.object().put("id", id).put("name", id).put("role", role).finish()
  expect admin().post("/accounts", account).status() == 201
  with_token(id, admin().post("/accounts/{id}/token", "").text_at("token"))
}

pub data Center {
  commissioner: TestClient,
  supervisor: TestClient,
  clerk: TestClient,
  observer: TestClient,
}

// The parties are red, blue and green. Each district is given by its id, seats and stations.
pub fn open_with(districts: List<(Text, Int, List<Text>)>) -> Center {
  center = Center {
    commissioner: hire("cora", :commissioner),
    supervisor: hire("sam", :supervisor),
    clerk: hire("kim", :clerk),
    observer: hire("otto", :observer),
  }

  for id in ["red", "blue", "green"] { expect center.add_party(id).status() == 201 }
  for (district, seats, stations) in districts {
    expect center.add_district(district, seats).status() == 201
    for id in stations { expect center.add_station(district, id).status() == 201 }
  }

  center
}

// This leaves the rules unset.
pub fn open_center() -> Center {
  open_with([("north", 3, ["n1", "n2"]), ("south", 2, ["s1"])])
}

// The stations of `open_center` and `open_nation`, for a test to generate.
pub table Place | district: Str {
  n1            | "north"
  n2            | "north"
  s1            | "south"
}

// North is the only district. The divisors are Sainte-Laguë's, and there are no balancing seats.
pub fn open_north(stations: List<Text> = ["n1", "n2"], seats: Int = 2) -> Center {
  center = open_with([("north", seats, stations)])
  center.set_rules(rules_json(step: 2, balancing_seats: 0))
  center
}

// The divisors are Sainte-Laguë's, and there's one balancing seat.
pub fn open_nation(threshold: Int = 0, applies_to: Str = "balancing_seats") -> Center {
  center = open_with([("north", 2, ["n1", "n2"]), ("south", 1, ["s1"])])
  center.set_rules(rules_json(threshold, applies_to, step: 2, balancing_seats: 1))
  center
}

// The same center, with a second commissioner in Cora's place. He may call a copy of the server,
// which this starts beside the first, on the same database.
pub fn Center.with_carl(self, calls_a_copy: Bool = false) -> Center {
  carl = hire("carl", :commissioner)
  if not calls_a_copy { return Center { ..self, commissioner: carl } }

  scenarios.main_host().start_service("PORT=9000")
  Center { ..self, commissioner: carl.with_port(9000) }
}

pub fn Center.add_party(self, id: Str) -> Reply {
  @commissioner.post("/parties", json.object().put("id", id).put("name", id).finish())
}

pub fn Center.add_district(self, id: Str, seats: Int) -> Reply {
  body = json.object().put("id", id).put("name", id).put("seats", seats).finish()
  @commissioner.post("/districts", body)
}

pub fn Center.add_station(self, district: Str, id: Str) -> Reply {
  body = json.object().put("id", id).put("name", id).finish()
  @commissioner.post("/districts/{district}/stations", body)
}

pub fn Center.annul(self, station: Str, reason: Str = "Flooded") -> Reply {
  @commissioner.post("/stations/{station}/annul", json.object().put("reason", reason).finish())
}

pub fn Center.restore(self, station: Str, reason: Str = "Box found") -> Reply {
  @commissioner.post("/stations/{station}/restore", json.object().put("reason", reason).finish())
}

pub fn rules_json(
  threshold: Int = 0,
  applies_to: Str = "balancing_seats",
  first: List<Int> = [1],
  step: Int = 1,
  balancing_seats: Int = 2,
) -> Text {
  json.object()
    .put("threshold_basis_points", threshold)
    .put("threshold_applies_to", applies_to)
    .object("divisors", json.object().put("first", first).put("step", step))
    .put("balancing_seats", balancing_seats)
    .finish()
}

pub fn Center.set_rules(self, rules: Str) {
  expect @commissioner.put("/rules", rules).status() == 200
}

// The first district's winners, as JSON.
pub fn Center.winners(self) -> Text { @observer.get("/results").json_at("districts.0.winners") }

// Each party's district and balancing seats, as in "red 4+1".
pub fn Center.seats(self) -> List<Text> {
  results = @observer.get("/results")
  List.filled_by(results.int_at("parties.size"), at => {
    district_seats = results.int_at("parties.{at}.district_seats")
    balancing_seats = results.int_at("parties.{at}.balancing_seats")
    "{results.text_at("parties.{at}.party")} {district_seats}+{balancing_seats}"
  })
}

pub fn Center.correct_north(self, seats: Int) -> Reply {
  body = json.object().put("name", "North").put("seats", seats).finish()
  @commissioner.put("/districts/north", body)
}

// The register's record, as in "cora: add party gold".
pub fn Center.changes(self) -> List<Text> {
  changes = @observer.get("/register/changes")
  expect changes.status() == 200
  List.filled_by(changes.int_at("items.size"), at => {
    what = ["action", "kind", "subject"].map(field => changes.text_at("items.{at}.{field}"))
    "{changes.text_at("items.{at}.by")}: {what.join(" ")}"
  })
}

// Postgres finds conflicts by the page, so in small tables it can catch a race by luck.
pub fn Center.reinstate_many_elsewhere(self) {
  expect @add_district("west", 1).status() == 201
  statements: List<Sql> = [
    act_as("cora"),
    "insert into station select 'w' || n, '', 'west' from generate_series(1, 1000) n",
    """
      insert into sheet (station, ballots_cast, spoiled, valid_votes, entered_by)
      select id, 0, 0, 0, 'kim' from station where district = 'west'
      """,
    "update sheet set status = 'rejected', rejected_by = 'sam' where station like 'w%'",
    """
      insert into reinstatement (sheet_id, reason, by)
      select id, '', 'sam' from sheet where station like 'w%'
      """,
    "analyze",
  ]

  run_sql(statements)
}

// ## Sheets

// A tally sheet, as a clerk is handed it. It adds up unless it has a discrepancy.
pub data Paper { station: Text, votes: Map<Text, Int>, spoiled: Int, discrepancy: Int }

// It names only the parties that are given, even if that's with 0.
pub fn Paper.new(
  station: Str,
  red: Int? = none,
  blue: Int? = none,
  green: Int? = none,
  spoiled: Int = 0,
  discrepancy: Int = 0,
) -> Paper {
  var votes = Map<Text, Int>()
  for (party, given) in [("red", red), ("blue", blue), ("green", green)] {
    if given is some(polled) { votes[party] = polled }
  }

  Paper { station, votes, spoiled, discrepancy }
}

pub const sheet_a = Paper("n1", red: 500, blue: 400)
pub const sheet_b = Paper("n2", red: 100, blue: 100)
pub const sheet_c = Paper("s1", red: 100, green: 300)

pub fn Paper.body(self) -> Text {
  json.object()
    .put("ballots_cast", @votes.values().sum() + @spoiled - @discrepancy)
    .put("spoiled", @spoiled)
    .put("votes", @votes)
    .finish()
}

// This one may be refused.
pub fn Center.send(self, paper: Paper) -> Reply {
  @clerk.post("/stations/{paper.station}/sheets", paper.body())
}

// Returns the pending sheet's id.
pub fn Center.enter(self, paper: Paper) -> Int { @send(paper).int_at("id") }

// Enters and verifies it, and returns the sheet's id.
pub fn Center.count(self, paper: Paper) -> Int {
  sheet = @enter(paper)
  expect @verify(sheet).status() == 200
  sheet
}

pub fn Center.verify(self, sheet: Int) -> Reply { @supervisor.post("/sheets/{sheet}/verify", "") }

pub fn Center.reject(self, sheet: Int, reason: Str = "Misread") -> Reply {
  @supervisor.post("/sheets/{sheet}/reject", json.object().put("reason", reason).finish())
}

pub fn Center.reinstate(self, sheet: Int, reason: Str = "Wrong id") -> Reply {
  @supervisor.post("/sheets/{sheet}/reinstate", json.object().put("reason", reason).finish())
}

// ## Results, drawings and declarations

pub const nation: Str = "/results"
pub const north: Str = "/results/districts/north"
pub const south: Str = "/results/districts/south"
pub const balancing: Str = "/results/balancing"

pub fn Center.draw(self, contest: Str, order: [Text]) -> Reply {
  @commissioner.post("{contest}/drawings", drawing_json(order))
}

pub fn drawing_json(order: [Text]) -> Text {
  json.object().put("order", order).put("minutes", "From an urn").finish()
}

pub const read_out: Str = `{"minutes":"Read out"}`

pub fn Center.declare(self, path: Str, minutes: Str = "Read out") -> Reply {
  @commissioner.post("{path}/declarations", json.object().put("minutes", minutes).finish())
}

// Counts A, B and C, in that order, and then declares these results.
pub fn Center.count_and_declare(self, paths: [Str]) {
  for paper in [sheet_a, sheet_b, sheet_c] { _ = @count(paper) }
  for path in paths { expect @declare(path).status() == 201 }
}

pub fn Center.recount(self, district: Str, stations: [Text], reason: Str = "Disputed") -> Reply {
  body = json.object().put("reason", reason).put("stations", stations).finish()
  @commissioner.post("/districts/{district}/recounts", body)
}
