// Who is calling, and which tables they may change. A statement takes each table from one of these
// functions, so a handler can only write what its caller's role allows.

import error
import json { Json }
import keys
import sql { Row }
import server/auth
import server/db { Tx }
import server/http
import server/row_ids
import server/tables
import server/verbs

// ## Callers

// The library knows a role by its position. These aren't ranks: no role may do another's job.
pub type Role = observer | clerk | supervisor | commissioner | admin
pub Role is Json, Row

// The first migration adds this account.
const admin_id: Str = "admin"

// Who sent a request, and by which token. The admin's isn't stored, so it has no hash.
pub type Bearer { account: Text, token_hash: [u8; 32]? }

data TokenOwner is Row { id: Text, role: Role }

// The admin's token is a setting. Every other is stored, as its hash.
pub fn sign_in(request: http.SignInRequest, admin_token: keys.Key) -> auth.SignIn<Bearer> {
  proof = auth.verify_key("ADMIN_TOKEN", request.bearer(), admin_token) catch e {
    return auth.key_unavailable(e)
  }

  if proof is not none {
    admin = Bearer { account: admin_id, token_hash: none }
    return auth.by_proof_lookup_with_id(proof, _ => :found(admin, Int(Role.admin)), account_of)
  }

  auth.by_hash_with_id(request.bearer(), find_bearer, account_of)
}

fn find_bearer(take token_hash: [u8; 32]) -> auth.LookupResult<Bearer> {
  owner = Accounts.whole().find_by_token<TokenOwner>("token_hash", token_hash) else return :unknown
  :found(Bearer { account: owner.id, token_hash }, Int(owner.role))
}

fn account_of(bearer: Bearer) -> Text { bearer.account }

// Every role may read the whole count.
pub type Reader = http.SignedIn<Bearer>

pub type Admin = http.Staff<Bearer>

pub check Clerk { pub readonly id: Text }

pub Clerk is verbs.Caller<Bearer> {
  checks = ["clerk"]

  fn admit(take by: Reader, _given: (), edit tx: Tx) -> Clerk {
    Clerk { id: admit_official(edit tx, by, :clerk) }
  }
}

pub check Supervisor { pub readonly id: Text }

pub Supervisor is verbs.Caller<Bearer> {
  checks = ["supervisor"]

  fn admit(take by: Reader, _given: (), edit tx: Tx) -> Supervisor {
    Supervisor { id: admit_official(edit tx, by, :supervisor) }
  }
}

pub check Commissioner { pub readonly id: Text }

pub Commissioner is verbs.Caller<Bearer> {
  checks = ["commissioner"]

  fn admit(take by: Reader, _given: (), edit tx: Tx) -> Commissioner {
    check_role(by, :commissioner)

    // The database records this transaction's changes to the register in this name.
    is_snapshot = tx.one<Bool>("""
      select current_setting('transaction_read_only') = 'on'
      from set_config('tally.commissioner', {by.id.account}, true)
      """)

    // Before it takes a large body, `router.change` also asks in a snapshot, which can neither lock
    // nor save.
    if is_snapshot == true { return Commissioner { id: by.id.account } }
    Commissioner { id: admit_official(edit tx, by, :commissioner) }
  }
}

pub fn check_role(caller: Reader, role: Role) {
  if caller.role != Int(role) { fail error.forbidden("Only a {role} may do this.") }
}

// A token can end between signing in and saving. So a write locks its account until it commits, and
// the admin's change to the token either comes first, or waits for it. The lock isn't shared, since
// Postgres lets new sharers go ahead of a waiting update, and a busy token could never be revoked.
fn admit_official(edit tx: Tx, caller: Reader, role: Role) -> Text {
  check_role(caller, role)
  tx.one<Text>("""
    select id from {Accounts.writable(caller.owner())}
    where token_hash = {caller.id.token_hash} for no key update
    """)
    else fail error.new(401, "This token has been revoked or replaced.", code: "token_ended")
}

// ## Tables

pub type Accounts {}

Accounts is tables.OfMember {
  name = "account"
  member_column = "id"
}

pub Accounts is row_ids.Table {
  fn column() -> row_ids.Column { Accounts.whole().ids_in("id") }
}

// The admin's own is left out, so that changing ADMIN_TOKEN shuts out whoever had the last one.
pub fn accounts_for(admin: Admin) -> sql.Writable<Accounts, sql.Everyone> {
  Accounts.whole().for_staff(admin).where("role <> 'admin'")
}

pub type Parties {}
Parties is tables.Shared { name = "party" }

pub Parties is row_ids.Table {
  fn column() -> row_ids.Column { Parties.whole().ids_in("id") }
}

pub fn parties() -> sql.Rows<Parties> { Parties.rows().read_only() }
pub fn Commissioner.parties(self) -> sql.Writable<Parties, sql.Everyone> { Parties.rows() }

pub type Districts {}
Districts is tables.Shared { name = "district" }

pub Districts is row_ids.Table {
  fn column() -> row_ids.Column { Districts.whole().ids_in("id") }
}

pub fn districts() -> sql.Rows<Districts> { Districts.rows().read_only() }
pub fn Commissioner.districts(self) -> sql.Writable<Districts, sql.Everyone> { Districts.rows() }

pub type Stations {}
Stations is tables.Shared { name = "station" }

pub Stations is row_ids.Table {
  fn column() -> row_ids.Column { Stations.whole().ids_in("id") }
}

pub fn stations() -> sql.Rows<Stations> { Stations.rows().read_only() }
pub fn Commissioner.stations(self) -> sql.Writable<Stations, sql.Everyone> { Stations.rows() }

// It has one row.
pub type Elections {}
Elections is tables.Shared { name = "election" }

pub fn election() -> sql.Rows<Elections> { Elections.rows().read_only() }

pub type RegisterChanges {}
RegisterChanges is tables.Shared { name = "register_change" }

pub fn register_changes() -> sql.Rows<RegisterChanges> { RegisterChanges.rows().read_only() }

// The database writes the other records itself.
pub fn Commissioner.rulings(self) -> sql.Writable<RegisterChanges, sql.Everyone> {
  RegisterChanges.rows().restrict_to("action in ('annul', 'restore')")
}

pub type Sheets {}
Sheets is tables.Shared { name = "sheet" }

pub Sheets is row_ids.Table {
  Key = Int
  fn column() -> row_ids.Column { Sheets.whole().ids_in("id") }
}

pub fn sheets() -> sql.Rows<Sheets> { Sheets.rows().read_only() }

// The database allows a station one of these at most, and only one that adds up.
pub fn counted_sheets() -> sql.Rows<Sheets> { sheets().where("status = 'verified'") }

pub data CountedSheet is Row { id: Int, station: Text }

pub fn counted_sheets_in(district: Str) -> sql.Rows<CountedSheet> {
  """
    select sheet.id, sheet.station from {counted_sheets()}
      join {stations()} on station.id = sheet.station
    where station.district = {district}
    """
}

// A station has one of these at most.
pub fn pending_sheets() -> sql.Rows<Sheets> { sheets().where("status = 'pending'") }

pub fn Clerk.sheets(self) -> sql.Writable<Sheets, sql.Everyone> {
  Sheets.rows().restrict_to("status = 'pending'")
}

pub fn Supervisor.sheets(self) -> sql.Writable<Sheets, sql.Everyone> { Sheets.rows() }

pub type SheetVotes {}
SheetVotes is tables.Shared { name = "sheet_vote" }

pub fn sheet_votes() -> sql.Rows<SheetVotes> { SheetVotes.rows().read_only() }
pub fn Clerk.sheet_votes(self) -> sql.Writable<SheetVotes, sql.Everyone> { SheetVotes.rows() }

pub type Reinstatements {}
Reinstatements is tables.Shared { name = "reinstatement" }

pub fn reinstatements() -> sql.Rows<Reinstatements> { Reinstatements.rows().read_only() }

pub fn Supervisor.reinstatements(self) -> sql.Writable<Reinstatements, sql.Everyone> {
  Reinstatements.rows()
}

pub type RuleVersions {}
RuleVersions is tables.Shared { name = "rule_version" }

pub RuleVersions is row_ids.Table {
  Key = Int
  fn column() -> row_ids.Column { RuleVersions.whole().ids_in("version") }
}

pub fn rule_versions() -> sql.Rows<RuleVersions> { RuleVersions.rows().read_only() }

pub fn Commissioner.rule_versions(self) -> sql.Writable<RuleVersions, sql.Everyone> {
  RuleVersions.rows()
}

pub type Drawings {}
Drawings is tables.Shared { name = "drawing" }

pub Drawings is row_ids.Table {
  Key = Int
  fn column() -> row_ids.Column { Drawings.whole().ids_in("id") }
}

pub fn drawings() -> sql.Rows<Drawings> { Drawings.rows().read_only() }
pub fn Commissioner.drawings(self) -> sql.Writable<Drawings, sql.Everyone> { Drawings.rows() }

pub type Declarations {}
Declarations is tables.Shared { name = "declaration" }

pub Declarations is row_ids.Table {
  Key = Int
  fn column() -> row_ids.Column { Declarations.whole().ids_in("id") }
}

pub fn declarations() -> sql.Rows<Declarations> { Declarations.rows().read_only() }

// The database allows each district one of these at most, and the nation one.
pub fn standing_declarations() -> sql.Rows<Declarations> {
  declarations().where("set_aside_by is null")
}

pub fn Commissioner.declarations(self) -> sql.Writable<Declarations, sql.Everyone> {
  Declarations.rows()
}

pub type Recounts {}
Recounts is tables.Shared { name = "recount" }

pub Recounts is row_ids.Table {
  Key = Int
  fn column() -> row_ids.Column { Recounts.whole().ids_in("id") }
}

pub fn recounts() -> sql.Rows<Recounts> { Recounts.rows().read_only() }
pub fn Commissioner.recounts(self) -> sql.Writable<Recounts, sql.Everyone> { Recounts.rows() }

pub type AwaitedRecounts {}
AwaitedRecounts is tables.Shared { name = "awaited_recount" }

// The database writes these itself. A station has one at most, and none while it's annulled.
pub fn awaited_recounts() -> sql.Rows<AwaitedRecounts> {
  AwaitedRecounts.rows().read_only().where("not is_suspended")
}

// It has one row, which is a lock that the copies of the server share.
pub type Turns {}
Turns is tables.Shared { name = "turn" }

pub fn Commissioner.turn(self) -> sql.Writable<Turns, sql.Everyone> { Turns.rows() }
